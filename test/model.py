#!/usr/bin/env python3
"""Plans random venues with the built program, and compares what it draws, lists and reports with a
slow model of the spec. The model works in fractions, and tries every height in turn."""
import csv
import itertools
import json
import math
import random
import re
from collections import Counter, namedtuple
from fractions import Fraction

import program
from drawing import Drawing, centre, numbers_in, outline

# The pixels from the middle of a label's digits down to its baseline.
HALF_DIGIT = 4


def random_venue(rng):
    screen = dict(width=rng.randint(3000, 7000), height=rng.randint(1500, 3000),
                  bottom=rng.randint(700, 2400))
    rows = dict(first=rng.randint(2000, 7000), depth=rng.choice([1000, 1500]),
                width=rng.randint(2000, 8000), count=rng.randint(1, 16))
    room = dict(length=rows["first"] + rows["count"] * rows["depth"] + rng.randint(0, 3000),
                width=8000, height=screen["bottom"] + screen["height"] + rng.randint(0, 300))
    eye_height = rng.randint(1000, 1250)
    return dict(
        name="Q&A <hall>", room=room, screen=screen, rows=rows,
        projector=dict(distance=rng.randint(room["length"] // 2, room["length"]),
                       height=rng.randint(1500, room["height"]), clearance=rng.choice([0, 150])),
        people=dict(eye_height=eye_height, head_height=eye_height + rng.randint(0, 150),
                    headroom=rng.randint(2000, 2600)),
        pictures=[dict(name=shape, shape=shape, subtitle_percent=rng.randint(0, 12))
                  for shape in rng.sample(["2.39:1", "1.85:1", "16:9", "4:3"], rng.randint(1, 4))],
        platforms=dict(width=2000, depth=500, stock=[
            dict(height=height, count=rng.randint(0, 30))
            for height in rng.sample(range(100, 2100, 100), rng.randint(0, 20))]))


def round_venue(rng):
    """Round numbers make ties, such as headroom that's exactly enough. Optional fields may be left out."""
    def some_of(**fields):
        return {name: value for name, value in fields.items() if rng.random() < 0.6}

    screen = dict(width=rng.choice([2000, 4000]), height=2000, bottom=rng.randrange(1000, 2100, 100))
    room = dict(length=rng.choice([14000, 16000]), width=9000,
                height=screen["bottom"] + screen["height"] + rng.choice([0, 500]))
    platforms = some_of(width=rng.choice([1000, 2440]), depth=rng.choice([500, 915]))
    platforms["stock"] = [dict(height=height, count=rng.choice([0, 2, 4, 8, 12, 24]))
                          for height in rng.sample(range(100, 1600, 100), rng.choice([1, 2, 8, 15]))]
    return dict(
        **some_of(name="Hall"), room=room, screen=screen, platforms=platforms,
        rows=some_of(first=rng.choice([1500, 3000]), depth=platforms.get("depth", 1000) * rng.randint(1, 2),
                     width=rng.choice([2000, 4001]), count=rng.randint(1, 5)),
        projector=dict(distance=rng.choice([5000, 10000, room["length"]]),
                       height=rng.choice([screen["bottom"], 2000, room["height"]]), **some_of(clearance=100)),
        people=dict(eye_height=1200, head_height=rng.choice([1300, 1400]), **some_of(headroom=2600)),
        pictures=[dict(name=f"Film {number}", shape=rng.choice(["2:1", "4:1", "1:1", "9:16"]),
                       **some_of(subtitle_percent=rng.choice([0, 0, 10, 50, 100])))
                  for number in range(rng.randint(1, 5))])


def venue_with_body(rng):
    """Either kind of venue, with a projector that has a size. Half hang high, so that rows fit under them."""
    venue = rng.choice([random_venue, round_venue])(rng)
    projector = venue["projector"]
    projector["height"] = rng.choice([projector["height"], venue["room"]["height"] - 300])
    projector["length"] = rng.choice([0, 1, 500, 1000, 2000, rng.randint(1, 8000)])
    projector["drop"] = rng.choice([0, 100, 400, rng.randint(0, projector["height"]), projector["height"]])
    return venue


def venue_with_seats(rng):
    """Any of those kinds, with seats of which at least two fit in a row."""
    venue = rng.choice([random_venue, round_venue, venue_with_body])(rng)
    people, across = venue["people"], row_width(with_defaults(venue))
    width = rng.choice([500, rng.randint(400, 700), across // 2])
    venue["seats"] = dict(width=width)
    if rng.random() < 0.7:
        widest = across // 2 - width
        venue["seats"]["aisle"] = rng.choice([min(500, widest), rng.randint(0, widest), widest])
    if rng.random() < 0.8:
        people["shoulder_height"] = people["head_height"] - rng.choice([0, 100, 300, rng.randint(0, 1000)])
        venue["seats"]["staggered"] = rng.random() < 0.8
    return venue


def venue_with_spares(rng):
    """Any of those kinds, with spares, often just as many as a height has left. Half then get ample stock."""
    venue = rng.choice([random_venue, round_venue, venue_with_body, venue_with_seats])(rng)
    plain = with_defaults(venue)
    left_over = [line.in_stock - line.count for line in order(plain, plan_rows(plain))]
    venue["platforms"]["spares"] = rng.choice([0, 1, 2, 4, rng.randint(1, 100), 100, *left_over])
    extra = rng.choice([0, 1000])
    for stock in venue["platforms"]["stock"]:
        stock["count"] += extra
    return venue


def venue_with_low_body(rng):
    """Its lens is in front of the rows, and its underside is on a sightline or within a millimetre of one."""
    venue = rng.choice([random_venue, round_venue, venue_with_seats])(rng)
    projector, first = venue["projector"], with_defaults(venue)["rows"]["first"]
    projector.update(distance=rng.randrange(500, first, 500), height=venue["room"]["height"], drop=0)
    projector["length"] = rng.choice([0, first - projector["distance"], 9000])
    plain = with_defaults(venue)
    gaps = [min(gaps_under_projector(plain, row)) for row in kept(plan_rows(plain))]
    if gaps:
        ties = [gap for gap in gaps if gap.denominator == 1]
        projector["drop"] = max(math.floor(rng.choice(ties or gaps)) + rng.choice([0, 0, 1]), 0)
    return venue


def venue_with_high_screen(rng):
    """Far enough back, its rows can look up over raised ones from the floor."""
    venue = random_venue(rng)
    venue["room"]["height"] += 2000
    venue["screen"]["bottom"] = rng.randint(1700, 2200)
    venue["projector"]["height"] = venue["room"]["height"]
    venue["people"]["head_height"] += 100
    venue["platforms"]["stock"] = [dict(height=100, count=12)]
    return venue


def with_defaults(given):
    """Fills in what a file leaves out, as README.md's table says."""
    screen = given["screen"]
    platforms = {"width": 2000, "depth": 1000, "spares": 0, **given["platforms"]}
    rows = {"first": screen["width"], "depth": platforms["depth"], **given["rows"]}
    rows.setdefault("width", max(screen["width"] - screen["width"] % platforms["width"], platforms["width"]))
    rows.setdefault("count", (given["room"]["length"] - rows["first"]) // rows["depth"])
    return {"name": "Screening room", **given, "rows": rows, "platforms": platforms,
            "projector": {"clearance": 0, "length": 0, "drop": 0, **given["projector"]},
            "people": {"headroom": 2100, **given["people"]},
            "pictures": [{"subtitle_percent": 5, **picture} for picture in given["pictures"]]}


# `bottom` and `subtitles` are heights above the floor.
Picture = namedtuple("Picture", "name shape width height bottom subtitles")


def fit(screen, picture):
    across, up = map(Fraction, picture["shape"].split(":"))
    scale = min(screen["width"] / across, screen["height"] / up)
    width, height = int(across * scale), int(up * scale)
    bottom = screen["bottom"] + (screen["height"] - height) // 2
    subtitles = bottom + height * picture["subtitle_percent"] // 100
    return Picture(picture["name"], picture["shape"], width, height, bottom, subtitles)


def pictures(venue):
    return [fit(venue["screen"], picture) for picture in venue["pictures"]]


def lowest_subtitles(venue):
    return min(pictures(venue), key=lambda picture: picture.subtitles)


# `platform` is the lowest available height with a view, and `height` is the same if the row is kept.
# Either may be None. `level` is the height that the margins are for, and `count` is of platforms.
# `lower_fits` has each listed height below `platform` that would suit the row, and how many are left.
Row = namedtuple("Row", "number front distance needs platform level beam headroom height count lower_fits")
OrderLine = namedtuple("OrderLine", "height count spare in_stock rows")


def is_under_projector(venue, front):
    lens, length = venue["projector"]["distance"], venue["projector"]["length"]
    back = front + venue["rows"]["depth"]
    if length == 0:
        return lens in range(front, back)
    return min(back, lens + length) - max(front, lens) > 0


def underside_height(venue):
    return venue["projector"]["height"] - venue["projector"]["drop"]


def overhead(venue, front):
    """The height of whatever limits a row's headroom."""
    return underside_height(venue) if is_under_projector(venue, front) else venue["room"]["height"]


def platforms_per_row(venue):
    return math.prod(len(range(0, venue["rows"][side], venue["platforms"][side])) for side in ("width", "depth"))


def plan_rows(venue):
    layout, people, projector = venue["rows"], venue["people"], venue["projector"]
    levels = [(picture.bottom, picture.subtitles) for picture in pictures(venue)]
    per_row = platforms_per_row(venue)
    listed = [(stock["height"], stock["count"]) for stock in venue["platforms"]["stock"]]
    rows, used = [], Counter()

    def in_the_way(row):
        is_just_before = row.number == len(rows)
        return people["shoulder_height" if is_staggered(venue) and is_just_before else "head_height"]

    def sees(distance, height):
        return all(
            Fraction(height + people["eye_height"] - subtitles, distance)
            >= Fraction(row.height + in_the_way(row) - subtitles, row.distance)
            for _, subtitles in levels for row in kept(rows))

    def least_height(distance):
        too_low, enough = -1, 2 ** 20
        while enough - too_low > 1:
            middle = (too_low + enough) // 2
            too_low, enough = (too_low, middle) if sees(distance, middle) else (middle, enough)
        return enough

    def beam_margin(front, height):
        if front >= projector["distance"]:
            return None
        lowest = min(
            bottom + Fraction(projector["height"] - bottom, projector["distance"]) * edge
            for bottom, _ in levels
            for edge in (front, min(front + layout["depth"], projector["distance"])))
        return math.floor(lowest - height - people["head_height"] - projector["clearance"])

    for index in range(layout["count"]):
        front = layout["first"] + index * layout["depth"]
        distance = front + layout["depth"] // 2
        available = [0] + [stock["height"] for stock in venue["platforms"]["stock"]
                           if used[stock["height"]] + per_row <= stock["count"]]
        platform = min((height for height in available if sees(distance, height)), default=None)
        needs = least_height(distance)
        level = needs if platform is None else platform
        beam = beam_margin(front, level)
        headroom = overhead(venue, front) - level - people["headroom"]
        height = platform if (beam is None or beam >= 0) and headroom >= 0 else None
        count = per_row if height else 0
        lower_fits = tuple(
            (lower, total - used[lower]) for lower, total in listed
            if platform is not None and lower < platform and sees(distance, lower)
            and (beam is None or beam_margin(front, lower) >= 0)
            and lower + people["headroom"] <= overhead(venue, front))
        used[height] += count
        rows.append(Row(index + 1, front, distance, needs, platform, level, beam, headroom, height, count, lower_fits))

    return rows


def kept(rows):
    return [row for row in rows if row.height is not None]


def tightest(venue, rows):
    """The kept rows that have the least headroom, from the front."""
    space = {row: overhead(venue, row.front) - row.height for row in kept(rows)}
    return [row for row in space if space[row] == min(space.values())]


def row_width(venue):
    one = venue["platforms"]["width"]
    return len(range(0, venue["rows"]["width"], one)) * one


def seat_edges(venue, number):
    """How far each seat would be from the left end of this row."""
    seats, across = venue["seats"], row_width(venue)
    count = 0
    while (count + 1) * seats["width"] + 2 * seats.get("aisle", 0) <= across:
        count += 1
    if is_staggered(venue) and number % 2 == 0:
        count -= 1
    return [math.floor(Fraction(across, 2) + (index - Fraction(count, 2)) * seats["width"]) for index in range(count)]


def seats_in(venue, row):
    return seat_edges(venue, row.number) if "seats" in venue and row.height is not None else []


def is_staggered(venue):
    return venue.get("seats", {}).get("staggered", False)


def if_seated(venue, item):
    return [item] if "seats" in venue else []


def if_spares(venue, item):
    return [item] if venue["platforms"]["spares"] else []


def order(venue, rows):
    stock = {each["height"]: each["count"] for each in venue["platforms"]["stock"]}
    lines = []
    for height in sorted({row.height for row in rows if row.height}):
        raised = [row for row in rows if row.height == height]
        drawn = sum(row.count for row in raised)
        spare = max(extra for extra in range(venue["platforms"]["spares"] + 1) if drawn + extra <= stock[height])
        lines.append(OrderLine(height, drawn + spare, spare, stock[height], [str(row.number) for row in raised]))
    return lines


def totals(venue, rows):
    """How many platforms to rent, and how many of them are spare."""
    lines = order(venue, rows)
    return sum(line.count for line in lines), sum(line.spare for line in lines)


def causes(row):
    faults = {"platforms left": row.platform is None, "beam": row.beam is not None and row.beam < 0,
              "headroom": row.headroom < 0}
    return [cause for cause, is_at_fault in faults.items() if is_at_fault]


def removal(venue, row):
    faults = []
    if "beam" in causes(row):
        how = "too near" if venue["projector"]["clearance"] else "into"
        faults.append(f"heads would be {-row.beam} mm {how} the beam")
    if "headroom" in causes(row):
        where = " under the projector" if is_under_projector(venue, row.front) else ""
        faults.append(f"headroom{where} would be {-row.headroom} mm short")
        through_ceiling = row.level + venue["people"]["headroom"] - venue["room"]["height"]
        if where and through_ceiling > 0:
            faults[-1] += f" ({through_ceiling} mm short under the ceiling)"

    if row.platform is not None:
        opening = f"on {row.platform} mm platforms, " if row.platform else "on the floor, "
    else:
        opening = f"no height of {row.needs} mm or more has enough platforms left"
        if faults:
            opening += ". Even with them, "
    sentence = f"Row {row.number} is removed: {opening}{' and '.join(faults)}."
    if row.lower_fits:
        height, left = min(row.lower_fits)
        sentence += (f" It would fit on {height} mm platforms, "
                     f"but the stock has {left} left and it takes {platforms_per_row(venue)}.")
    return sentence


def sightlines(venue, row, distance):
    """How high a kept row's sightline to each picture is, at this distance from the screen."""
    eyes = row.height + venue["people"]["eye_height"]
    return [picture.subtitles + Fraction(eyes - picture.subtitles, row.distance) * distance
            for picture in pictures(venue)]


def gap_over_heads(venue, rows, row):
    """The least that any of a kept row's sightlines has to spare over any head in front."""
    return min((sightline - other.height - venue["people"]["head_height"]
                for other in kept(rows[:row.number - 1]) for sightline in sightlines(venue, row, other.distance)),
               default=math.inf)


def gaps_under_projector(venue, row):
    """What a kept row's sightlines have to spare, at each end of the part of the body that they pass."""
    lens, length = venue["projector"]["distance"], venue["projector"]["length"]
    ends = [lens, min(lens + length, row.distance)] if row.distance > lens else []
    return [underside_height(venue) - max(sightlines(venue, row, end)) for end in ends]


def naming(rows, sentence):
    numbers = ", ".join(str(row.number) for row in rows)
    return [sentence.format(f"{'row' if len(rows) == 1 else 'rows'} {numbers}")] if rows else []


def view_warnings(venue, rows):
    hidden = [row for row in kept(rows) if any(gap < 0 for gap in gaps_under_projector(venue, row))]
    between = [row for row in kept(rows) if gap_over_heads(venue, rows, row) < 0]
    return (naming(hidden, "The projector may hide the subtitles from {}.")
            + naming(between, "The subtitles show only between heads from {}. Check the view from each seat."))


def notes(venue, rows):
    past_lens = [row for row in kept(rows)
                 if row.front + venue["rows"]["depth"] > venue["projector"]["distance"]]
    ending = "." if venue["projector"]["length"] else " and headroom."
    return [removal(venue, row) for row in rows if row.height is None] + [
        f"From row {row.number} on, seats are past the lens. "
        f"Check that the projector is clear of their view{ending}" for row in past_lens[:1]
    ] + view_warnings(venue, rows)


def rail_warning(rows):
    highest = sorted(row.height for row in rows if row.height)[-1:]
    return [f"Steps and guard rails aren't planned. The highest row is {height} mm up." for height in highest]


def counted(count, noun):
    return f"{count:,} {noun}{'' if count == 1 else 's'}"


def summary(venue, rows):
    total, platforms = sum(row.count for row in rows), venue["platforms"]
    return (f"{len(kept(rows))} of {counted(len(rows), 'row')} kept, on {counted(total, 'platform')} "
            f"of {platforms['width']} x {platforms['depth']}. All lengths are in mm.")


def captions(venue, rows):
    """The lines below the title."""
    lines = [[summary(venue, rows)]]
    if "seats" in venue:
        total = counted(sum(len(seats_in(venue, row)) for row in rows), "seat")
        lines.append([f"{total}, {venue['seats']['width']} wide{', staggered' if is_staggered(venue) else ''}."])
    return lines


def height_label(row):
    return {None: "removed", 0: "floor"}.get(row.height, row.height)


def order_table(venue, rows):
    lines = [[line.height, line.count, *if_spares(venue, line.spare), line.in_stock, ", ".join(line.rows)]
             for line in order(venue, rows)]
    return [["Height", "To rent", *if_spares(venue, "Spare"), "In stock", "Rows"]] + lines if lines else []


def below_order(venue, rows):
    to_rent, spare = totals(venue, rows)
    return if_spares(venue, [f"Rent {counted(to_rent, 'platform')}, {spare:,} of them spare."]) if to_rent else []


def as_text(table):
    return [[str(cell) for cell in line] for line in table]


def expect(actual, expected):
    assert actual == expected, f"\n     got {actual}\nexpected {expected}"


def check_report(report, venue, rows):
    expect([re.split("  +", line.strip()) for line in report.splitlines() if line], as_text([
        [venue["name"]],
        *captions(venue, rows),
        ["Row", "Distance", "Needs", "Height", "Platforms", *if_seated(venue, "Seats"),
         "Beam margin", "Headroom margin"],
        *([row.number, row.distance, row.needs, height_label(row), row.count,
           *if_seated(venue, len(seats_in(venue, row))),
           "-" if row.beam is None else row.beam, row.headroom] for row in rows),
        *([note] for note in notes(venue, rows)),
        *order_table(venue, rows),
        *below_order(venue, rows)]))


def check_list(path, venue, rows):
    platforms = venue["platforms"]
    with open(path) as file:
        expect(list(csv.reader(file)), as_text([
            ["height_mm", "width_mm", "depth_mm", "count", "in_stock", "rows", *if_spares(venue, "spare")],
            *([line.height, platforms["width"], platforms["depth"], line.count, line.in_stock,
               " ".join(line.rows), *if_spares(venue, line.spare)] for line in order(venue, rows))]))


def expect_pixels(actual, exact):
    """A position on the sheet is rounded to the nearest pixel."""
    assert len(actual) == len(exact) and all(abs(a - b) < 0.501 for a, b in zip(actual, exact)), (actual, exact)


def check_dimensions(view, chains):
    """Each of `chains` has a direction, the point that it starts at, and each span's prefix and length."""
    expect(len(view.chains), len(chains))
    for drawn, (direction, start, spans) in zip(view.chains, chains):
        labels, ends, covered = [], [], 0
        for prefix, length in spans:
            if length or prefix.endswith(("Underside", "seat 1 =")):
                labels.append(f"{prefix} {length}".strip())
                ends += [covered * view.scale, (covered + length) * view.scale]
                covered += length
        expect((drawn.direction, drawn.labels), (direction, labels))
        expect_pixels(drawn.origin, view.pixel(*start))
        expect_pixels(drawn.ends, ends)


def check_on_sheet(drawing):
    width, height = drawing.size
    expect([words for x, y, words in drawing.texts if not (0 < x < width and 0 < y < height)], [])


def check_section(drawing, venue, rows):
    room, screen, projector, layout = venue["room"], venue["screen"], venue["projector"], venue["rows"]
    eye, head = venue["people"]["eye_height"], venue["people"]["head_height"]
    subtitles = lowest_subtitles(venue).subtitles
    [view] = drawing.views
    has_body, underside = projector["length"] > 0, underside_height(venue)
    body_end = min(projector["distance"] + projector["length"], room["length"])
    body = ("projector-body", projector["distance"], underside, body_end, underside,
            body_end, projector["height"], projector["distance"], projector["height"])

    expect(sorted(view.objects), sorted([
        ("screen", 0, screen["bottom"], 0, screen["bottom"] + screen["height"]),
        ("beam", 0, min(picture.bottom for picture in pictures(venue)), projector["distance"], projector["height"],
         0, max(picture.bottom + picture.height for picture in pictures(venue))),
        *([body] if has_body else []),
        *(("platform", row.front, 0, layout["depth"], row.height) for row in rows if row.height),
        *(("person", row.distance, row.height, row.height + head) for row in kept(rows)),
        *(("sightline", 0, subtitles, row.distance, row.height + eye) for row in kept(rows)),
        *(("removed", row.distance, row.level, row.level + head)
          for row in rows if row.height is None and row.level + head <= room["height"])]))

    _, left, top, width, height = outline(drawing.only("room"))
    expect_pixels([left, top], view.pixel(0, room["height"]))
    expect_pixels([left + width, top + height], view.pixel(room["length"], 0))
    symbol = drawing.only("projector")
    expect_pixels(centre(symbol) if has_body else numbers_in(symbol.get("d"))[:2],
                  view.pixel(projector["distance"], projector["height"]))
    expect_pixels(centre(drawing.only("subtitle-mark")), view.pixel(0, subtitles))

    back = rows[-1].front + layout["depth"]
    check_dimensions(view, [
        ("across", (0, room["height"]), [("Room", room["length"])]),
        ("across", (0, room["height"]), [("Throw", projector["distance"])]),
        ("across", (0, 0), [("", rows[0].front),
                            (f"{counted(len(rows), 'row')} of {layout['depth']} =", back - rows[0].front),
                            ("", room["length"] - back)]),
        ("up", (0, 0), [("Subtitles", subtitles)]),
        ("up", (0, 0), [("", screen["bottom"]), ("Screen", screen["height"])]),
        *([("up", (room["length"], 0), [("Underside", underside)])] if has_body else []),
        ("up", (room["length"], 0), [("Lens", projector["height"])]),
        ("up", (room["length"], 0), [("Ceiling", room["height"])]),
        *(("up", (row.front + layout["depth"], row.height), [("Headroom", overhead(venue, row.front) - row.height)])
          for row in tightest(venue, rows)[-1:])])

    check_section_words(drawing, venue, rows)
    check_on_sheet(drawing)


def check_section_words(drawing, venue, rows):
    row_table = [
        ["Row", *(row.number for row in rows)],
        ["Front edge", *(row.front for row in rows)],
        ["Needs", *(row.needs for row in rows)],
        ["Height", *(height_label(row) for row in rows)],
        ["Platforms", *(row.count for row in rows)],
        *if_seated(venue, ["Seats", *(len(seats_in(venue, row)) for row in rows)])]
    header = [[f"{venue['name']}: sightline section"], *captions(venue, rows), ["Subtitles"]]
    expected = header + row_table
    if order(venue, rows):
        to_rent, spare = totals(venue, rows)
        expected += order_table(venue, rows) + [["Total", to_rent, *if_spares(venue, spare)]]
    expected += [[note] for note in notes(venue, rows) + rail_warning(rows)]
    if kept(rows) != rows:
        expected.append(["A dashed figure shows where a removed row would have sat."])
    expected.append(["Sightlines run to the lower edge of the lowest subtitles, "
                     f"which are in the {lowest_subtitles(venue).shape} picture."])
    if is_staggered(venue):
        expected.append(["Seats are staggered, so sightlines pass between the heads of the row directly ahead."])
    lines = drawing.lines()
    expect([[words for _, words in line] for line in lines], as_text(expected))

    # Each row's numbers are directly below it.
    for _heading, *cells in lines[len(header):][:len(row_table)]:
        expect_pixels([x for x, _ in cells], [drawing.views[0].pixel(row.distance, 0)[0] for row in rows])

    # Each of the list's numbers and totals is under its heading.
    if order(venue, rows):
        headings, *entries = lines[len(header + row_table):][:len(order(venue, rows)) + 2]
        for entry in entries:
            expect([x for x, _ in entry], [x for x, _ in headings[:len(entry)]])


def check_masking(drawing, venue):
    screen = venue["screen"]
    expect(len(drawing.views), len(venue["pictures"]))
    expect(len(drawing.texts), 2 + 4 * len(venue["pictures"]))
    expect([words for _, _, words in drawing.texts[:2]], [
        f"{venue['name']}: screen masking",
        f"The screen is {screen['width']} x {screen['height']}, and {screen['bottom']} above the floor. "
        "Masking is black. All lengths are in mm."])
    for index, picture in enumerate(pictures(venue)):
        check_panel(drawing.views[index], drawing.texts[2 + 4 * index:][:4], screen, picture)

    for earlier, later in itertools.combinations(drawing.views, 2):
        is_beside = later.left > earlier.pixel(screen["width"], 0)[0]
        is_below = later.pixel(0, screen["height"])[1] > earlier.base
        assert is_beside or is_below, "one panel covers another"
    check_on_sheet(drawing)


def check_panel(view, texts, screen, picture):
    left, bottom = (screen["width"] - picture.width) // 2, picture.bottom - screen["bottom"]
    right, top = screen["width"] - picture.width - left, screen["height"] - picture.height - bottom
    subtitles = picture.subtitles - screen["bottom"]
    expect(view.objects, [
        ("masking", 0, 0, screen["width"], screen["height"]),
        ("picture", left, bottom, picture.width, picture.height),
        ("subtitle-line", left, subtitles, left + picture.width, subtitles)])
    check_dimensions(view, [
        ("across", (0, screen["height"]), [("", left), ("", picture.width), ("", right)]),
        ("up", (screen["width"], 0), [("", bottom), ("", picture.height), ("", top)])])

    edges = dict(left=left, right=right, top=top, bottom=bottom)
    masks = " and ".join(f"{size} at the {edge}" for edge, size in edges.items() if size)
    expect([words for _, _, words in texts], [
        f"{picture.name} ({picture.shape})",
        "Subtitles",
        f"Mask {masks}." if masks else "No masking is needed.",
        f"Above the floor: picture {picture.bottom} to {picture.bottom + picture.height}, "
        f"subtitles from {picture.subtitles}."])

    # The words are with the panel that they describe. "Subtitles" sits just above its line, or
    # just below if there are no more than 13 pixels of the picture above it.
    heading, label, instruction, heights = texts
    expect([x for x, _, _ in (heading, instruction, heights)], [view.left] * 3)
    assert heading[1] < view.pixel(0, screen["height"])[1] and view.base < instruction[1] < heights[1]
    line_at, top_at = (math.floor(height * view.scale + 0.5) for height in (subtitles, bottom + picture.height))
    above_line = 3 if top_at - line_at > 13 else -13
    expect_pixels([label[0], label[1] + above_line], view.pixel(screen["width"] // 2, subtitles))


def seat_places(venue, rows):
    """Each seat's number and its rectangle, from the left wall and the back wall."""
    room, depth, places = venue["room"], venue["rows"]["depth"], []
    for row in rows:
        for number, edge in enumerate(seats_in(venue, row), 1):
            wide = venue["seats"]["width"]
            deep = min(wide, math.ceil(Fraction(3, 5) * depth))
            places.append((number, ((room["width"] - row_width(venue)) // 2 + edge,
                                    room["length"] - row.front - depth + (depth - deep) // 2, wide, deep)))
    return places


def middle_pixel(view, x, y, width, height):
    """The pixel that's halfway between those of a rectangle's edges."""
    left, right, bottom, top = (math.floor(edge * view.scale + 0.5) for edge in (x, x + width, y, y + height))
    return (2 * view.left + left + right) // 2, (2 * view.base - bottom - top) // 2


def check_seat_numbers(drawing, places):
    """Each is in the middle of its seat, unless that's by the lens. Then it's 10 pixels from the lens."""
    numbers = drawing.texts_of("seat-number")
    lens_x, lens_y = centre(drawing.only("projector"))
    expect(len(numbers), len(places))
    for drawn, (number, place) in zip(numbers, places):
        x, y = middle_pixel(drawing.views[0], *place)
        if abs(x - lens_x) <= 7 * len(str(number)) // 2 + 6 and abs(y - lens_y) <= 8:
            y = lens_y - 10 if y < lens_y else lens_y + 10
        expect(drawn, (x, y + HALF_DIGIT, str(number)))


def check_seating(drawing, venue, rows):
    room, screen, layout, one = venue["room"], venue["screen"], venue["rows"], venue["platforms"]
    length, width, across, depth = room["length"], room["width"], row_width(venue), layout["depth"]
    throw = venue["projector"]["distance"]
    rows_left, screen_left = (width - across) // 2, (width - screen["width"]) // 2
    [view] = drawing.views

    expect(sorted(view.objects), sorted([
        ("center-line", width // 2, 0, width // 2, length),
        ("screen", screen_left, length, screen_left + screen["width"], length),
        *(("floor-row" if row.height == 0 else "removed-row", rows_left, length - row.front - depth, across, depth)
          for row in rows if not row.height),
        *(("platform", x, y, one["width"], one["depth"]) for row in rows if row.height
          for x in range(rows_left, rows_left + across, one["width"])
          for y in range(length - row.front - depth, length - row.front, one["depth"])),
        *(("seat", *place) for _, place in seat_places(venue, rows))]))
    expect(sum(name == "platform" for name, *_ in view.objects), sum(row.count for row in rows))

    _, left, top, wide, tall = outline(drawing.only("room"))
    expect_pixels([left, top, left + wide, top + tall], view.pixel(0, length) + view.pixel(width, 0))
    expect_pixels(centre(drawing.only("projector")), view.pixel(width // 2, length - throw))

    back = rows[-1].front + depth
    kinds_of_row = ["Odd rows", "Even rows"] if is_staggered(venue) else if_seated(venue, "Each row")
    check_dimensions(view, [
        ("across", (0, length), [("Room", width)]),
        ("across", (0, length), [("", screen_left), ("Screen", screen["width"]),
                                 ("", width - screen_left - screen["width"])]),
        ("up", (width, 0), [("", length - back), (f"{counted(len(rows), 'row')} of {depth} =", len(rows) * depth),
                            ("", rows[0].front)]),
        ("up", (width, length - throw), [("Throw", throw)]),
        ("up", (width, 0), [("Room", length)]),
        ("across", (0, 0), [("", rows_left), ("Rows", across), ("", width - rows_left - across)]),
        *(("across", (rows_left, length - (kept(rows) or rows)[-1].front - depth),
           [(f"{kind}: end to seat 1 =", seat_edges(venue, number)[0])])
          for number, kind in enumerate(kinds_of_row, 1))])

    labels = drawing.texts_of("row-label")
    expect([words for _, _, words in labels], [f"Row {row.number}: {height_label(row)}" for row in rows])
    expect([y - HALF_DIGIT for _, y, _ in labels],
           [middle_pixel(view, 0, length - row.front - depth, across, depth)[1] for row in rows])
    check_seat_numbers(drawing, seat_places(venue, rows))
    expect([text[2] for text in drawing.texts_of("alert") if text not in labels], rail_warning(rows))
    expect([[words] for _, _, words in drawing.texts_of("title") + drawing.texts_of("quiet")], [
        [f"{venue['name']}: seating"],
        *captions(venue, rows),
        ["The room is seen from above, with the screen at the top. The black dot is the lens."],
        ["A row's label gives its height. Each brown rectangle is one platform."],
        *([["A dashed outline is a removed row."]] if kept(rows) != rows else []),
        *if_seated(venue, ["Seats are numbered in each row from 1, at the left as you face the screen."])])
    check_on_sheet(drawing)


def outcomes(venue, rows):
    """Names the cases that a plan reaches."""
    lens, length = venue["projector"]["distance"], venue["projector"]["length"]
    for row in rows:
        yield from ["platforms left"] if row.platform is None else causes(row)
        if len(causes(row)) == 3:
            yield "every cause"
        if row.lower_fits:
            yield "fits one lower height" if len(row.lower_fits) == 1 else "fits several lower heights"
            if any(other.height == min(row.lower_fits)[0] for other in rows):
                yield "rows in front took its height"
        if is_under_projector(venue, row.front):
            yield "hits the projector" if row.headroom < 0 else "stands under the projector"
        if length and row.front + venue["rows"]["depth"] == lens:
            yield "touches the body's front"
        if length and row.front == lens + length:
            yield "touches the body's back"
    for row in kept(rows):
        over_heads = gap_over_heads(venue, rows, row)
        if is_staggered(venue) and over_heads < math.inf:
            yield "between heads" if over_heads < 0 else "touches a head" if over_heads == 0 else "over heads"
        if gaps := gaps_under_projector(venue, row):
            yield "over the underside" if min(gaps) < 0 else "on the underside" if min(gaps) == 0 else "under the body"
            if min(gaps) < 0 <= max(gaps):
                yield "over only at the lens" if gaps[0] < 0 else "over only at the back"
        cases = {"raised": row.height > 0, "just sees": row.height == row.needs > 0,
                 "touches the beam": row.beam == 0, "just has headroom": row.headroom == 0,
                 "starts at the lens": row.front == lens, "one seat": len(seats_in(venue, row)) == 1,
                 "staggered behind a gap": is_staggered(venue) and row != kept(rows)[0]
                 and rows[row.number - 2].height is None}
        yield from (case for case, is_reached in cases.items() if is_reached)
    for line in order(venue, rows):
        if line.count == line.in_stock:
            yield "last of the stock"
        if len(line.rows) > 1:
            yield "rows share a height"
        if wanted := venue["platforms"]["spares"]:
            yield {0: "no spare left", wanted: "all the spares"}.get(line.spare, "some of the spares")
            if line.spare == wanted and line.count == line.in_stock:
                yield "just enough spares"
    if venue["platforms"]["spares"] and not order(venue, rows):
        yield "spares but no list"
    if any(row.height < other.height for row in tightest(venue, rows) for other in kept(rows)):
        yield "least headroom on a lower row"
    if lens < venue["room"]["length"] < lens + length:
        yield "body through the wall"
    if not kept(rows):
        yield "no row is kept"
    elif not order(venue, rows):
        yield "all on the floor"
    if any(row.height > kept(rows)[-1].height for row in kept(rows)):
        yield "last row isn't highest"
    if lowest_subtitles(venue).bottom > min(picture.bottom for picture in pictures(venue)):
        yield "beam and subtitles of different pictures"


def check(given):
    """Returns the outcomes that this venue reached."""
    venue = with_defaults(given)
    rows = plan_rows(venue)
    try:
        report = program.run(given, out="plan")
        check_report(report, venue, rows)
        check_list("plan/platforms.csv", venue, rows)
        check_section(Drawing("plan/section.svg"), venue, rows)
        check_masking(Drawing("plan/masking.svg"), venue)
        check_seating(Drawing("plan/seating.svg"), venue, rows)
    except Exception:
        print(f"This venue failed: {json.dumps(given)}")
        raise

    return outcomes(venue, rows)


# The comparison shows little unless the venues reach every outcome. So each kind of venue has the
# outcomes that it's meant for, and has to reach them by itself: each `often` one over 50 times, and
# each `sometimes` one at least 5 times.
Kind = namedtuple("Kind", "make count sometimes often", defaults=[()])

KINDS = [
    Kind(random_venue, 300, sometimes=["least headroom on a lower row"], often=[
        "raised", "beam", "headroom", "platforms left", "hits the projector", "stands under the projector"]),
    Kind(round_venue, 300, sometimes=[
        "every cause", "just sees", "touches the beam", "just has headroom", "starts at the lens",
        "last of the stock", "rows share a height", "no row is kept", "beam and subtitles of different pictures",
        "fits one lower height", "fits several lower heights", "rows in front took its height"]),
    Kind(venue_with_body, 300, sometimes=[
        "hits the projector", "stands under the projector", "touches the body's front", "touches the body's back",
        "body through the wall", "least headroom on a lower row"]),
    Kind(venue_with_seats, 400, sometimes=[
        "raised", "just sees", "no row is kept", "one seat", "staggered behind a gap",
        "between heads", "touches a head", "over heads"]),
    Kind(venue_with_spares, 400, sometimes=[
        "all the spares", "just enough spares", "some of the spares", "no spare left", "spares but no list",
        "rows share a height"]),
    Kind(venue_with_low_body, 300, sometimes=[
        "over the underside", "on the underside", "under the body", "over only at the lens", "over only at the back"]),
    Kind(venue_with_high_screen, 100, sometimes=["all on the floor", "last row isn't highest"]),
]

for kind in KINDS:
    seen = Counter(outcome for seed in range(kind.count) for outcome in check(kind.make(random.Random(seed))))
    too_rare = ([outcome for outcome in kind.often if seen[outcome] <= 50]
                + [outcome for outcome in kind.sometimes if seen[outcome] < 5])
    assert not too_rare, f"{kind.make.__name__} seldom reaches {too_rare}: {seen}"
