"""Reads a saved drawing as a crew would: what each label says, and where it is on the sheet."""
import re
from collections import defaultdict, namedtuple
from xml.etree import ElementTree

# A chain of dimensions. It runs "across" or "up" from `origin`, and `ends` says how far along it
# each label's span starts and ends. Both are in pixels.
Chain = namedtuple("Chain", "direction origin labels ends")

COORDINATES = dict(rect=["x", "y", "width", "height"], line=["x1", "y1", "x2", "y2"])


def tag(element):
    return element.tag.rpartition("}")[2]


def numbers_in(text):
    return [float(number) for number in re.findall(r"-?[\d.]+(?:e-?\d+)?", text)]


def centre(circle):
    return [int(circle.get(axis)) for axis in ("cx", "cy")]


def outline(element):
    """Returns an object's class and coordinates. A figure's are where it sits and the top of its head."""
    if tag(element) == "g":
        distance, level, _, stretch = numbers_in(element.get("transform"))
        head = element.find("{*}ellipse")
        coordinates = [distance, level, round(level + (int(head.get("cy")) + int(head.get("ry"))) * stretch)]
    elif tag(element) == "polygon":
        coordinates = numbers_in(element.get("points"))
    else:
        coordinates = [int(element.get(name)) for name in COORDINATES[tag(element)]]
    return (element.get("class"), *coordinates)


def read_chain(group):
    transform = group.get("transform")
    spans = [line for line in group if line.get("class") == "dimension" and line.get("y1") == line.get("y2")]
    return Chain("up" if transform.endswith(" rotate(-90)") else "across", numbers_in(transform)[:2],
                 [label.text for label in sorted(group.findall("{*}text"), key=lambda label: int(label.get("x")))],
                 [int(line.get(end)) for line in spans for end in ("x1", "x2")])


class View:
    """A group of objects that are drawn to scale, with the dimensions that follow it."""

    def __init__(self, group):
        self.left, self.base, self.scale, upward = numbers_in(group.get("transform"))
        assert upward == -self.scale < 0, "both axes have one scale, and heights run up the sheet"
        self.objects = [outline(element) for element in group]
        self.chains = []

    def pixel(self, distance, height):
        return [self.left + distance * self.scale, self.base - height * self.scale]


class Drawing:
    def __init__(self, path):
        self.root = ElementTree.parse(path).getroot()
        self.size = [int(self.root.get("width")), int(self.root.get("height"))]
        self.texts = [(int(text.get("x")), int(text.get("y")), text.text)
                      for text in self.root.findall("{*}text") if text.text]
        self.views = []
        for group in self.root.findall("{*}g"):
            if group.get("class") == "to-scale":
                self.views.append(View(group))
            else:
                self.views[-1].chains.append(read_chain(group))

    def only(self, name):
        [element] = [element for element in self.root if element.get("class") == name]
        return element

    def texts_of(self, name):
        return [(int(text.get("x")), int(text.get("y")), text.text)
                for text in self.root.findall("{*}text") if name in text.get("class").split()]

    def lines(self):
        """Returns the texts that share each baseline, from the top, as (x, words) from the left."""
        lines = defaultdict(list)
        for x, y, words in self.texts:
            lines[y].append((x, words))
        return [sorted(lines[y]) for y in sorted(lines)]
