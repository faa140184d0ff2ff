#!/usr/bin/env python3
"""Plans random venues with the built program, and compares what it draws, lists and reports with a
slow model of the spec. The model works in fractions, and tries every height in turn."""
import csv
import json
import os
import random
import re
import subprocess
from collections import Counter
from fractions import Fraction
from xml.etree import ElementTree


def random_venue(rng):
    screen = dict(width=rng.randint(3000, 7000), height=rng.randint(1500, 3000),
                  bottom=rng.randint(700, 2400))
    rows = dict(first=rng.randint(2000, 7000), depth=rng.choice([1000, 1500]),
                width=rng.randint(2000, 8000), count=rng.randint(1, 16))
    room = dict(length=rows["first"] + rows["count"] * rows["depth"] + rng.randint(0, 3000),
                width=8000, height=screen["bottom"] + screen["height"] + rng.randint(0, 300))
    eye_height = rng.randint(1000, 1250)
    return dict(
        name="Q&A <hall>", room=room, screen=screen, rows=rows,
        projector=dict(distance=rng.randint(room["length"] // 2, room["length"]),
                       height=rng.randint(1500, room["height"]), clearance=rng.choice([0, 150])),
        people=dict(eye_height=eye_height, head_height=eye_height + rng.randint(0, 150),
                    headroom=rng.randint(2000, 2600)),
        pictures=[dict(name=shape, shape=shape, subtitle_percent=rng.randint(0, 12))
                  for shape in rng.sample(["2.39:1", "1.85:1", "16:9", "4:3"], rng.randint(1, 4))],
        platforms=dict(width=2000, depth=500, stock=[
            dict(height=height, count=rng.randint(0, 30))
            for height in rng.sample(range(100, 2100, 100), rng.randint(0, 20))]))


def picture_levels(screen, picture):
    """Returns the heights of a picture's lower edge and of its subtitles."""
    across, up = map(Fraction, picture["shape"].split(":"))
    height = min(screen["height"], int(screen["width"] * up / across))
    bottom = screen["bottom"] + (screen["height"] - height) // 2
    return bottom, bottom + height * picture["subtitle_percent"] // 100


def model(venue):
    """Returns the kept rows' distances and heights, the causes of each removal, and the order."""
    rows, people, lens = venue["rows"], venue["people"], venue["projector"]
    levels = [picture_levels(venue["screen"], picture) for picture in venue["pictures"]]
    per_row = len(range(0, rows["width"], 2000)) * len(range(0, rows["depth"], 500))
    kept, removed, order = [], {}, Counter()

    def sees(distance, height):
        return all(
            Fraction(height + people["eye_height"] - subtitles, distance)
            >= Fraction(their_height + people["head_height"] - subtitles, their_distance)
            for _, subtitles in levels for their_distance, their_height in kept)

    def breaks_beam(front, height):
        return front < lens["distance"] and any(
            height + people["head_height"] + lens["clearance"]
            > bottom + Fraction(lens["height"] - bottom, lens["distance"]) * edge
            for bottom, _ in levels
            for edge in (front, min(front + rows["depth"], lens["distance"])))

    for index in range(rows["count"]):
        front = rows["first"] + index * rows["depth"]
        distance = front + rows["depth"] // 2
        available = [0] + [stock["height"] for stock in venue["platforms"]["stock"]
                           if order[stock["height"]] + per_row <= stock["count"]]
        height = min((height for height in available if sees(distance, height)), default=None)
        if height is None:
            causes = ["platforms left"]
        else:
            causes = ["beam"] if breaks_beam(front, height) else []
            if height + people["headroom"] > venue["room"]["height"]:
                causes.append("headroom")

        if causes:
            removed[index + 1] = causes
        else:
            kept.append((distance, height))
            if height > 0:
                order[height] += per_row

    return kept, removed, order


def reported_causes(sentence):
    if "platforms left" in sentence:
        return ["platforms left"]
    return [cause for cause in ("beam", "headroom") if cause in sentence]


def of_class(svg, name):
    return [element for element in svg.iter() if name in element.get("class", "").split()]


def numbers(svg, name, *attributes):
    return [tuple(int(element.get(each)) for each in attributes) for element in of_class(svg, name)]


def check(venue):
    with open("venue.json", "w") as file:
        json.dump(venue, file)
    report = subprocess.check_output([os.environ["PROGRAM"], "venue.json", "-o", "plan"], text=True)
    kept, removed, order = model(venue)

    removals = re.findall(r"^Row (\d+) is removed: (.*)", report, re.MULTILINE)
    assert {int(row): reported_causes(sentence) for row, sentence in removals} == removed, venue

    section = ElementTree.parse("plan/section.svg")
    eye_height = venue["people"]["eye_height"]
    levels = [picture_levels(venue["screen"], picture) for picture in venue["pictures"]]
    lowest = min(subtitles for _, subtitles in levels)
    assert numbers(section, "sightline", "y1", "x2", "y2") == [
        (lowest, distance, height + eye_height) for distance, height in kept], venue
    drawn = numbers(section, "platform", "x", "width", "height")
    assert [(x + width // 2, height) for x, width, height in drawn] == [
        (distance, height) for distance, height in kept if height > 0], venue

    labelled = Counter()
    for height, count in zip(of_class(section, "row-height"), of_class(section, "row-count")):
        if count.text != "0":
            labelled[int(height.text)] += int(count.text)
    with open("plan/platforms.csv") as file:
        listed = [(int(line["height_mm"]), int(line["count"])) for line in csv.DictReader(file)]
    assert listed == sorted(labelled.items()) == sorted(order.items()), venue

    masking = ElementTree.parse("plan/masking.svg")
    assert numbers(masking, "picture", "y") == [
        (bottom - venue["screen"]["bottom"],) for bottom, _ in levels], venue

    return [cause for causes in removed.values() for cause in causes] + ["raised"] * len(drawn)


seen = Counter(outcome for seed in range(300) for outcome in check(random_venue(random.Random(seed))))

# The comparison shows little unless the venues reach every outcome.
assert all(seen[outcome] > 50 for outcome in ("raised", "beam", "headroom", "platforms left")), seen
