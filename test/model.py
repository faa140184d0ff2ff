#!/usr/bin/env python3
"""Plans random venues with the built program, and compares what it draws, lists and reports with a
slow model of the spec. The model works in fractions, and tries every height in turn."""
import csv
import json
import math
import os
import random
import re
import subprocess
from collections import Counter, namedtuple
from fractions import Fraction
from xml.etree import ElementTree


def random_venue(rng):
    screen = dict(width=rng.randint(3000, 7000), height=rng.randint(1500, 3000),
                  bottom=rng.randint(700, 2400))
    rows = dict(first=rng.randint(2000, 7000), depth=rng.choice([1000, 1500]),
                width=rng.randint(2000, 8000), count=rng.randint(1, 16))
    room = dict(length=rows["first"] + rows["count"] * rows["depth"] + rng.randint(0, 3000),
                width=8000, height=screen["bottom"] + screen["height"] + rng.randint(0, 300))
    eye_height = rng.randint(1000, 1250)
    return dict(
        name="Q&A <hall>", room=room, screen=screen, rows=rows,
        projector=dict(distance=rng.randint(room["length"] // 2, room["length"]),
                       height=rng.randint(1500, room["height"]), clearance=rng.choice([0, 150])),
        people=dict(eye_height=eye_height, head_height=eye_height + rng.randint(0, 150),
                    headroom=rng.randint(2000, 2600)),
        pictures=[dict(name=shape, shape=shape, subtitle_percent=rng.randint(0, 12))
                  for shape in rng.sample(["2.39:1", "1.85:1", "16:9", "4:3"], rng.randint(1, 4))],
        platforms=dict(width=2000, depth=500, stock=[
            dict(height=height, count=rng.randint(0, 30))
            for height in rng.sample(range(100, 2100, 100), rng.randint(0, 20))]))


def picture_levels(screen, picture):
    """Returns the heights of a picture's lower edge and of its subtitles."""
    across, up = map(Fraction, picture["shape"].split(":"))
    height = min(screen["height"], int(screen["width"] * up / across))
    bottom = screen["bottom"] + (screen["height"] - height) // 2
    return bottom, bottom + height * picture["subtitle_percent"] // 100


# `platform` is the lowest available height with a view, and `height` is the same if the row is kept.
# Either may be None. `level` is the height that the margins are for, and `count` is of platforms.
Row = namedtuple("Row", "number front distance needs platform level beam headroom height count")
OrderLine = namedtuple("OrderLine", "height count in_stock rows")


def plan_rows(venue):
    layout, people, lens = venue["rows"], venue["people"], venue["projector"]
    levels = [picture_levels(venue["screen"], picture) for picture in venue["pictures"]]
    per_row = len(range(0, layout["width"], 2000)) * len(range(0, layout["depth"], 500))
    rows, used = [], Counter()

    def sees(distance, height):
        return all(
            Fraction(height + people["eye_height"] - subtitles, distance)
            >= Fraction(row.height + people["head_height"] - subtitles, row.distance)
            for _, subtitles in levels for row in kept(rows))

    def least_height(distance):
        too_low, enough = -1, 2 ** 20
        while enough - too_low > 1:
            middle = (too_low + enough) // 2
            too_low, enough = (too_low, middle) if sees(distance, middle) else (middle, enough)
        return enough

    def beam_margin(front, height):
        if front >= lens["distance"]:
            return None
        underside = min(
            bottom + Fraction(lens["height"] - bottom, lens["distance"]) * edge
            for bottom, _ in levels
            for edge in (front, min(front + layout["depth"], lens["distance"])))
        return math.floor(underside - height - people["head_height"] - lens["clearance"])

    for index in range(layout["count"]):
        front = layout["first"] + index * layout["depth"]
        distance = front + layout["depth"] // 2
        available = [0] + [stock["height"] for stock in venue["platforms"]["stock"]
                           if used[stock["height"]] + per_row <= stock["count"]]
        platform = min((height for height in available if sees(distance, height)), default=None)
        needs = least_height(distance)
        level = needs if platform is None else platform
        beam = beam_margin(front, level)
        headroom = venue["room"]["height"] - level - people["headroom"]
        height = platform if (beam is None or beam >= 0) and headroom >= 0 else None
        count = per_row if height else 0
        used[height] += count
        rows.append(Row(index + 1, front, distance, needs, platform, level, beam, headroom, height, count))

    return rows


def kept(rows):
    return [row for row in rows if row.height is not None]


def order(venue, rows):
    stock = {each["height"]: each["count"] for each in venue["platforms"]["stock"]}
    return [OrderLine(height, sum(row.count for row in rows if row.height == height), stock[height],
                      [str(row.number) for row in rows if row.height == height])
            for height in sorted({row.height for row in rows if row.height})]


def causes(row):
    faults = {"platforms left": row.platform is None, "beam": row.beam is not None and row.beam < 0,
              "headroom": row.headroom < 0}
    return [cause for cause, is_at_fault in faults.items() if is_at_fault]


def removal(venue, row):
    faults = []
    if "beam" in causes(row):
        how = "too near" if venue["projector"]["clearance"] else "into"
        faults.append(f"heads would be {-row.beam} mm {how} the beam")
    if "headroom" in causes(row):
        faults.append(f"headroom would be {-row.headroom} mm short")

    if row.platform is not None:
        opening = f"on {row.platform} mm platforms, " if row.platform else "on the floor, "
    else:
        opening = f"no height of {row.needs} mm or more has enough platforms left"
        if faults:
            opening += ". Even with them, "
    return f"Row {row.number} is removed: {opening}{' and '.join(faults)}."


def notes(venue, rows):
    past_lens = [row for row in kept(rows)
                 if row.front + venue["rows"]["depth"] > venue["projector"]["distance"]]
    return [removal(venue, row) for row in rows if row.height is None] + [
        f"From row {row.number} on, seats are past the lens. "
        "Check that the projector is clear of their view and headroom." for row in past_lens[:1]]


def counted(count, noun):
    return f"{count} {noun}{'' if count == 1 else 's'}"


def summary(venue, rows):
    total, platforms = sum(row.count for row in rows), venue["platforms"]
    return (f"{len(kept(rows))} of {counted(len(rows), 'row')} kept, on {counted(total, 'platform')} "
            f"of {platforms['width']} x {platforms['depth']}. All lengths are in mm.")


def height_label(row):
    return {None: "removed", 0: "floor"}.get(row.height, row.height)


def order_table(venue, rows):
    lines = [[line.height, line.count, line.in_stock, ", ".join(line.rows)] for line in order(venue, rows)]
    return [["Height", "To rent", "In stock", "Rows"]] + lines if lines else []


def as_text(table):
    return [[str(cell) for cell in line] for line in table]


def expect(actual, expected):
    assert actual == expected, f"\n     got {actual}\nexpected {expected}"


def check_report(report, venue, rows):
    expect([re.split("  +", line.strip()) for line in report.splitlines() if line], as_text([
        [venue["name"]],
        [summary(venue, rows)],
        ["Row", "Distance", "Needs", "Height", "Platforms", "Beam margin", "Headroom margin"],
        *([row.number, row.distance, row.needs, height_label(row), row.count,
           "-" if row.beam is None else row.beam, row.headroom] for row in rows),
        *([note] for note in notes(venue, rows)),
        *order_table(venue, rows)]))


def check_list(path, venue, rows):
    platforms = venue["platforms"]
    with open(path) as file:
        expect(list(csv.reader(file)), as_text([
            ["height_mm", "width_mm", "depth_mm", "count", "in_stock", "rows"],
            *([line.height, platforms["width"], platforms["depth"], line.count, line.in_stock,
               " ".join(line.rows)] for line in order(venue, rows))]))


def of_class(svg, name):
    return [element for element in svg.iter() if name in element.get("class", "").split()]


def numbers(svg, name, *attributes):
    return [tuple(int(element.get(each)) for each in attributes) for element in of_class(svg, name)]


def check(venue):
    with open("venue.json", "w") as file:
        json.dump(venue, file)
    report = subprocess.check_output([os.environ["PROGRAM"], "venue.json", "-o", "plan"], text=True)
    rows = plan_rows(venue)
    check_report(report, venue, rows)
    check_list("plan/platforms.csv", venue, rows)

    section = ElementTree.parse("plan/section.svg")
    eye_height = venue["people"]["eye_height"]
    levels = [picture_levels(venue["screen"], picture) for picture in venue["pictures"]]
    lowest = min(subtitles for _, subtitles in levels)
    assert numbers(section, "sightline", "y1", "x2", "y2") == [
        (lowest, row.distance, row.height + eye_height) for row in kept(rows)], venue
    drawn = numbers(section, "platform", "x", "width", "height")
    assert [(x + width // 2, height) for x, width, height in drawn] == [
        (row.distance, row.height) for row in rows if row.height], venue

    labelled = Counter()
    for height, count in zip(of_class(section, "row-height"), of_class(section, "row-count")):
        if count.text != "0":
            labelled[int(height.text)] += int(count.text)
    assert sorted(labelled.items()) == [(line.height, line.count) for line in order(venue, rows)], venue

    masking = ElementTree.parse("plan/masking.svg")
    assert numbers(masking, "picture", "y") == [
        (bottom - venue["screen"]["bottom"],) for bottom, _ in levels], venue

    return [cause for row in rows for cause in causes(row)] + ["raised"] * len(drawn)


seen = Counter(outcome for seed in range(300) for outcome in check(random_venue(random.Random(seed))))

# The comparison shows little unless the venues reach every outcome.
assert all(seen[outcome] > 50 for outcome in ("raised", "beam", "headroom", "platforms left")), seen
