#!/usr/bin/env python3
"""Draws venues with the built program, and checks that every label can be read."""
import itertools
import json
import random
import re
from collections import namedtuple

import program
from drawing import Drawing, centre, numbers_in

# In thousandths of the font's size, for Helvetica Bold, which is no narrower than the regular
# weight. Any other character counts as a whole square.
LETTER_WIDTHS = {letter: width for width, letters in {
    278: " ,.Iijl", 333: "():-ft", 389: "r", 500: "z", 556: "0123456789Jaceksvxy", 584: "=",
    611: "FLTZbdghnopqu", 667: "EPSVXY", 722: "ABCDHKNRU", 778: "GOQw", 833: "M", 889: "m", 944: "W",
}.items() for letter in letters}


class Box(namedtuple("Box", "left top right bottom")):
    """Part of a sheet, in pixels."""

    def overlaps(self, other):
        return (self.left < other.right and other.left < self.right
                and self.top < other.bottom and other.top < self.bottom)

    def contains(self, other):
        return (self.left <= other.left and other.right <= self.right
                and self.top <= other.top and other.bottom <= self.bottom)


def read_style(drawing):
    rules = re.findall(r"([\w-]+) \{(.*?)\}", "".join(style.text for style in drawing.root.findall("{*}style")))
    return {selector: dict(re.findall(r"([\w-]+): ([\w-]+)", body)) for selector, body in rules}


def box_around(text, style):
    look = dict(style["text"])
    for name in text.get("class").split():
        look.update(style.get(name, {}))
    [size] = numbers_in(look["font-size"])
    width = size * sum(LETTER_WIDTHS.get(letter, 1000) for letter in text.text) / 1000
    left = int(text.get("x")) - width * dict(start=0, middle=0.5, end=1)[look.get("text-anchor", "start")]
    baseline = int(text.get("y"))
    descent = 0.22 if re.search("[gjpqyQ,()]|[^ -~]", text.text) else 0
    return Box(left, baseline - 0.75 * size, left + width, baseline + descent * size)


def place(box, transform):
    x, y = numbers_in(transform)[:2]
    if transform.endswith(" rotate(-90)"):
        box = Box(box.top, -box.right, box.bottom, -box.left)
    return Box(x + box.left, y + box.top, x + box.right, y + box.bottom)


def read_labels(drawing):
    """Returns each text's words, and the part of the sheet that they cover."""
    style = read_style(drawing)
    return [(text.text, place(box_around(text, style), parent.get("transform", "translate(0 0)")))
            for parent in [drawing.root, *drawing.root.findall("{*}g")]
            for text in parent.findall("{*}text") if text.text]


def masked_parts(drawing):
    """Yields the parts of the sheet that are black, which are the strips around each picture."""
    for view in drawing.views:
        shapes = {name: numbers for name, *numbers in view.objects}
        if "masking" in shapes:
            screen, picture = (Box(*view.pixel(x, y + height), *view.pixel(x + width, y))
                               for x, y, width, height in (shapes["masking"], shapes["picture"]))
            strips = [screen._replace(right=picture.left), screen._replace(left=picture.right),
                      screen._replace(bottom=picture.top), screen._replace(top=picture.bottom)]
            yield from (strip for strip in strips if strip.left < strip.right and strip.top < strip.bottom)


def projector_symbols(drawing):
    for dot in drawing.root.findall("{*}circle[@class='projector']"):
        (x, y), radius = centre(dot), int(dot.get("r"))
        yield Box(x - radius, y - radius, x + radius, y + radius)
    for symbol in drawing.root.findall("{*}path[@class='projector']"):
        path = symbol.get("d")
        xs, ys = (list(itertools.accumulate(map(int, re.findall(rf"{step}(-?\d+)", path)), initial=start))
                  for step, start in zip("hv", numbers_in(path)))
        yield Box(min(xs), min(ys), max(xs), max(ys))


def bodies(drawing):
    """Yields the projector's body, and each seated person from their toes to their back."""
    for view in drawing.views:
        for name, *numbers in view.objects:
            if name == "projector-body":
                xs, ys = numbers[0::2], numbers[1::2]
                yield Box(*view.pixel(min(xs), max(ys)), *view.pixel(max(xs), min(ys)))
        for figure in drawing.root.findall("{*}g/{*}g[@class='person']"):
            x, y, wide, tall = numbers_in(figure.get("transform"))
            yield Box(*view.pixel(x - 470 * wide, y + 1270 * tall), *view.pixel(x + 205 * wide, y))


def faults(drawing):
    labels = read_labels(drawing)
    for words, box in labels:
        if not Box(0, 0, *drawing.size).contains(box):
            yield f"{words!r} runs off the sheet"
        if any(box.overlaps(part) for part in masked_parts(drawing)):
            yield f"{words!r} is on the masking"
        if any(box.overlaps(symbol) for symbol in projector_symbols(drawing)):
            yield f"{words!r} is on the projector"
        if words.startswith("Headroom ") and any(box.overlaps(body) for body in bodies(drawing)):
            yield f"{words!r} is on a person or the projector's body"
    for (words, box), (other_words, other_box) in itertools.combinations(labels, 2):
        if box.overlaps(other_box):
            yield f"{words!r} overlaps {other_words!r}"


def is_legible(venue):
    program.run(venue, out="labels")
    found = [f"{name}: {fault}" for name in ("section.svg", "masking.svg", "seating.svg")
             for fault in faults(Drawing(f"labels/{name}"))]
    if found:
        print(*found, f"in this venue: {json.dumps(venue)}", sep="\n")
    return not found


def hall(**changes):
    return dict(
        room=dict(length=20000, width=12000, height=6000), screen=dict(width=4000, height=2000, bottom=1200),
        projector=dict(distance=18000, height=4000), people=dict(eye_height=1150, head_height=1270),
        pictures=[dict(name="Flat", shape="1.85:1")],
        platforms=dict(stock=[dict(height=height, count=8) for height in range(200, 1600, 200)])) | changes


def long_hall(depth, projector):
    return hall(room=dict(length=80000, width=12000, height=2800), screen=dict(width=2000, height=1000, bottom=1800),
                rows=dict(first=8000, depth=depth, count=2), projector=projector)


def random_hall(rng):
    """Favours what crowds a drawing: few rows, small gaps, thin masking and long names."""
    def gap():
        return rng.choice([0, rng.randint(1, 300), rng.randint(1, 3000), rng.randint(1, 30000)])

    def name():
        return "".join(rng.choices(rng.choice(["Short films", "WOMEN", "W", "東京"]), k=rng.randint(1, 90)))

    shapes = ["4:1", "2.39:1", "1.85:1", "16:9", "1.375:1", "1:1", "9:16"]
    across, up = map(float, rng.choice(shapes).split(":"))
    width = rng.randint(2000, 12000)
    screen = dict(width=width, height=int(width * up / across) + rng.choice([0, rng.randint(1, 400)]),
                  bottom=gap() // 10)
    rows = dict(first=1 + gap(), depth=rng.choice([750, 1000, 2000]), count=rng.choice([1, 2, 3, 20]))
    room = dict(length=rows["first"] + rows["count"] * rows["depth"] + gap(), width=12000,
                height=max(2000, screen["bottom"] + screen["height"]) + gap() // 10)
    return hall(
        name=name(), room=room, screen=screen, rows=rows,
        projector=dict(distance=rng.randint(1, room["length"]), height=rng.randint(0, room["height"])),
        pictures=[dict(name=name(), shape=shape, subtitle_percent=rng.choice([0, 5, rng.randint(0, 100), 100]))
                  for shape in rng.sample(shapes, rng.randint(1, 4))],
        platforms=dict(hall()["platforms"], depth=rows["depth"]))


def hall_with_projector_in_the_way(rng):
    """Its projector may have a body, and is often near the screen or just over a standing head."""
    venue = random_hall(rng)
    room, rows = venue["room"], venue["rows"]
    deeper = rows["depth"] * rng.randint(0, 2)
    rows["depth"] += deeper
    room["length"] += deeper * rows["count"]
    height = min(room["height"], rng.choice([rng.randint(2100, 2800), rng.randint(0, room["height"])]))
    reach = rng.choice([2000, rows["first"] + rows["depth"], room["length"]])
    venue["projector"] = dict(
        distance=min(room["length"], rng.randint(1, reach)), height=height,
        length=rng.choice([0, 1, 600, rng.randint(1, room["length"])]), drop=rng.choice([0, height // 10, height]))
    return venue


def hall_of_any_shape(rng):
    """It may be very long or very wide, and its rows and screen may all but reach the walls."""
    venue = hall_with_projector_in_the_way(rng)
    room, rows = venue["room"], venue["rows"]
    room["width"] = venue["screen"]["width"] + rng.choice([0, 1, rng.randint(1, 900), rng.randint(1, 100_000)])
    room["length"] += rng.choice([0, 0, rng.randint(1, 800_000)])
    rows["first"] = rng.choice([rows["first"], room["length"] - rows["count"] * rows["depth"]])
    rows["width"] = rng.choice([2000, min(room["width"] // 2000 * 2000, 60_000)])
    return venue


def hall_with_seats(rng):
    """Its seats may be narrow, and its lens is often over one."""
    venue = rng.choice([random_hall, hall_of_any_shape])(rng)
    room, rows = venue["room"], venue["rows"]
    rows["width"] = min(rows.get("width", 4000), 12000)
    room["height"] += 2000
    over_row = rows["first"] + rows["depth"] // 2 + rng.choice([0, rng.randint(-300, 300)])
    venue["projector"] = dict(distance=rng.choice([over_row, room["length"]]), height=room["height"])
    venue["people"]["shoulder_height"] = 1000
    venue["seats"] = dict(width=rng.choice([100, 400, rng.randint(100, 700)]), aisle=rng.choice([0, 300]),
                          staggered=rng.random() < 0.5)
    return venue


def hall_with_spares(rng):
    """Its list has another column, and may have long numbers."""
    venue = hall_with_seats(rng)
    venue["platforms"]["spares"] = rng.choice([1, 100])
    for stock in venue["platforms"]["stock"]:
        stock["count"] = rng.choice([8, 1_000_000])
    return venue


venues = [
    # A single row's dimension is much shorter than its label.
    hall(rows=dict(first=1000, count=1)),
    hall(rows=dict(first=18000, count=1)),
    # Names in the widest letters.
    hall(name="W" * 70, pictures=[dict(name="W" * 48, shape="2.39:1")] * 2),
    # In a long room with deep rows, "Headroom" is longer than its dimension, and reaches what's above.
    long_hall(depth=2000, projector=dict(distance=9400, height=2500)),
    long_hall(depth=4000, projector=dict(distance=32000, height=2800)),
    # The projector is where "Subtitles" usually goes.
    hall(projector=dict(distance=500, height=1600)),
    # The longest kind of sentence: row 18 has every fault, under both the projector and the ceiling.
    hall(screen=dict(width=4000, height=2000, bottom=0), rows=dict(first=1000),
         projector=dict(distance=18500, height=4000, clearance=100)),
    # Both warnings about the view name hundreds of rows.
    hall(room=dict(length=400_000, width=12000, height=9000), screen=dict(width=4000, height=2000, bottom=1050),
         rows=dict(count=300), projector=dict(distance=3000, height=2000, drop=2000),
         people=dict(eye_height=1150, head_height=1151, shoulder_height=1000), seats=dict(width=2000, staggered=True),
         platforms=dict(stock=[dict(height=height, count=8) for height in range(10, 6000, 10)])),
    *(random_hall(random.Random(seed)) for seed in range(500)),
    *(hall_with_projector_in_the_way(random.Random(seed)) for seed in range(500, 1000)),
    *(hall_of_any_shape(random.Random(seed)) for seed in range(1000, 1400)),
    *(hall_with_seats(random.Random(seed)) for seed in range(1400, 1700)),
    *(hall_with_spares(random.Random(seed)) for seed in range(1700, 1800)),
]

illegible = [venue for venue in venues if not is_legible(venue)]
assert not illegible, f"{len(illegible)} of {len(venues)} venues have a label that can't be read"
