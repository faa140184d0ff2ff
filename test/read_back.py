"""Reads back the report, the list and the drawings, and checks that each shows the model's plan."""
import csv
import itertools
import math
import re
from fractions import Fraction

from drawing import centre, numbers_in, outline
from model import (
    below_order, captions, counted, height_label, if_seated, if_spares, is_staggered, kept, lowest_subtitles, notes,
    order, order_table, overhead, pictures, rail_warning, row_width, seat_edges, seats_in, tightest, totals,
    underside_height)

# The pixels from the middle of a label's digits down to its baseline.
HALF_DIGIT = 4


def as_text(table):
    return [[str(cell) for cell in line] for line in table]


def expect(actual, expected):
    assert actual == expected, f"\n     got {actual}\nexpected {expected}"


def check_report(report, venue, rows):
    expect([re.split("  +", line.strip()) for line in report.splitlines() if line], as_text([
        [venue["name"]],
        *captions(venue, rows),
        ["Row", "Distance", "Needs", "Height", "Platforms", *if_seated(venue, "Seats"),
         "Beam margin", "Headroom margin"],
        *([row.number, row.distance, row.needs, height_label(row), row.count,
           *if_seated(venue, len(seats_in(venue, row))),
           "-" if row.beam is None else row.beam, row.headroom] for row in rows),
        *([note] for note in notes(venue, rows)),
        *order_table(venue, rows),
        *below_order(venue, rows)]))


def check_list(path, venue, rows):
    platforms = venue["platforms"]
    with open(path) as file:
        expect(list(csv.reader(file)), as_text([
            ["height_mm", "width_mm", "depth_mm", "count", "in_stock", "rows", *if_spares(venue, "spare")],
            *([line.height, platforms["width"], platforms["depth"], line.count, line.in_stock,
               " ".join(line.rows), *if_spares(venue, line.spare)] for line in order(venue, rows))]))


def expect_pixels(actual, exact):
    """A position on the sheet is rounded to the nearest pixel."""
    assert len(actual) == len(exact) and all(abs(a - b) < 0.501 for a, b in zip(actual, exact)), (actual, exact)


def check_dimensions(view, chains):
    """Each of `chains` has a direction, the point that it starts at, and each span's prefix and length."""
    expect(len(view.chains), len(chains))
    for drawn, (direction, start, spans) in zip(view.chains, chains):
        labels, ends, covered = [], [], 0
        for prefix, length in spans:
            if length or prefix.endswith(("Underside", "seat 1 =")):
                labels.append(f"{prefix} {length}".strip())
                ends += [covered * view.scale, (covered + length) * view.scale]
                covered += length
        expect((drawn.direction, drawn.labels), (direction, labels))
        expect_pixels(drawn.origin, view.pixel(*start))
        expect_pixels(drawn.ends, ends)


def check_on_sheet(drawing):
    width, height = drawing.size
    expect([words for x, y, words in drawing.texts if not (0 < x < width and 0 < y < height)], [])


def check_section(drawing, venue, rows):
    room, screen, projector, layout = venue["room"], venue["screen"], venue["projector"], venue["rows"]
    eye, head = venue["people"]["eye_height"], venue["people"]["head_height"]
    subtitles = lowest_subtitles(venue).subtitles
    [view] = drawing.views
    has_body, underside = projector["length"] > 0, underside_height(venue)
    body_end = min(projector["distance"] + projector["length"], room["length"])
    body = ("projector-body", projector["distance"], underside, body_end, underside,
            body_end, projector["height"], projector["distance"], projector["height"])

    expect(sorted(view.objects), sorted([
        ("screen", 0, screen["bottom"], 0, screen["bottom"] + screen["height"]),
        ("beam", 0, min(picture.bottom for picture in pictures(venue)), projector["distance"], projector["height"],
         0, max(picture.bottom + picture.height for picture in pictures(venue))),
        *([body] if has_body else []),
        *(("platform", row.front, 0, layout["depth"], row.height) for row in rows if row.height),
        *(("person", row.distance, row.height, row.height + head) for row in kept(rows)),
        *(("sightline", 0, subtitles, row.distance, row.height + eye) for row in kept(rows)),
        *(("removed", row.distance, row.level, row.level + head)
          for row in rows if row.height is None and row.level + head <= room["height"])]))

    _, left, top, width, height = outline(drawing.only("room"))
    expect_pixels([left, top], view.pixel(0, room["height"]))
    expect_pixels([left + width, top + height], view.pixel(room["length"], 0))
    symbol = drawing.only("projector")
    expect_pixels(centre(symbol) if has_body else numbers_in(symbol.get("d"))[:2],
                  view.pixel(projector["distance"], projector["height"]))
    expect_pixels(centre(drawing.only("subtitle-mark")), view.pixel(0, subtitles))

    back = rows[-1].front + layout["depth"]
    check_dimensions(view, [
        ("across", (0, room["height"]), [("Room", room["length"])]),
        ("across", (0, room["height"]), [("Throw", projector["distance"])]),
        ("across", (0, 0), [("", rows[0].front),
                            (f"{counted(len(rows), 'row')} of {layout['depth']} =", back - rows[0].front),
                            ("", room["length"] - back)]),
        ("up", (0, 0), [("Subtitles", subtitles)]),
        ("up", (0, 0), [("", screen["bottom"]), ("Screen", screen["height"])]),
        *([("up", (room["length"], 0), [("Underside", underside)])] if has_body else []),
        ("up", (room["length"], 0), [("Lens", projector["height"])]),
        ("up", (room["length"], 0), [("Ceiling", room["height"])]),
        *(("up", (row.front + layout["depth"], row.height), [("Headroom", overhead(venue, row.front) - row.height)])
          for row in tightest(venue, rows)[-1:])])

    check_section_words(drawing, venue, rows)
    check_on_sheet(drawing)


def check_section_words(drawing, venue, rows):
    row_table = [
        ["Row", *(row.number for row in rows)],
        ["Front edge", *(row.front for row in rows)],
        ["Needs", *(row.needs for row in rows)],
        ["Height", *(height_label(row) for row in rows)],
        ["Platforms", *(row.count for row in rows)],
        *if_seated(venue, ["Seats", *(len(seats_in(venue, row)) for row in rows)])]
    header = [[f"{venue['name']}: sightline section"], *captions(venue, rows), ["Subtitles"]]
    expected = header + row_table
    if order(venue, rows):
        to_rent, spare = totals(venue, rows)
        expected += order_table(venue, rows) + [["Total", to_rent, *if_spares(venue, spare)]]
    expected += [[note] for note in notes(venue, rows) + rail_warning(rows)]
    if kept(rows) != rows:
        expected.append(["A dashed figure shows where a removed row would have sat."])
    expected.append(["Sightlines run to the lower edge of the lowest subtitles, "
                     f"which are in the {lowest_subtitles(venue).shape} picture."])
    if is_staggered(venue):
        expected.append(["Seats are staggered, so sightlines pass between the heads of the row directly ahead."])
    lines = drawing.lines()
    expect([[words for _, words in line] for line in lines], as_text(expected))

    # Each row's numbers are directly below it.
    for _heading, *cells in lines[len(header):][:len(row_table)]:
        expect_pixels([x for x, _ in cells], [drawing.views[0].pixel(row.distance, 0)[0] for row in rows])

    # Each of the list's numbers and totals is under its heading.
    if order(venue, rows):
        headings, *entries = lines[len(header + row_table):][:len(order(venue, rows)) + 2]
        for entry in entries:
            expect([x for x, _ in entry], [x for x, _ in headings[:len(entry)]])


def check_masking(drawing, venue):
    screen = venue["screen"]
    expect(len(drawing.views), len(venue["pictures"]))
    expect(len(drawing.texts), 2 + 4 * len(venue["pictures"]))
    expect([words for _, _, words in drawing.texts[:2]], [
        f"{venue['name']}: screen masking",
        f"The screen is {screen['width']} x {screen['height']}, and {screen['bottom']} above the floor. "
        "Masking is black. All lengths are in mm."])
    for index, picture in enumerate(pictures(venue)):
        check_panel(drawing.views[index], drawing.texts[2 + 4 * index:][:4], screen, picture)

    for earlier, later in itertools.combinations(drawing.views, 2):
        is_beside = later.left > earlier.pixel(screen["width"], 0)[0]
        is_below = later.pixel(0, screen["height"])[1] > earlier.base
        assert is_beside or is_below, "one panel covers another"
    check_on_sheet(drawing)


def check_panel(view, texts, screen, picture):
    left, bottom = (screen["width"] - picture.width) // 2, picture.bottom - screen["bottom"]
    right, top = screen["width"] - picture.width - left, screen["height"] - picture.height - bottom
    subtitles = picture.subtitles - screen["bottom"]
    expect(view.objects, [
        ("masking", 0, 0, screen["width"], screen["height"]),
        ("picture", left, bottom, picture.width, picture.height),
        ("subtitle-line", left, subtitles, left + picture.width, subtitles)])
    check_dimensions(view, [
        ("across", (0, screen["height"]), [("", left), ("", picture.width), ("", right)]),
        ("up", (screen["width"], 0), [("", bottom), ("", picture.height), ("", top)])])

    edges = dict(left=left, right=right, top=top, bottom=bottom)
    masks = " and ".join(f"{size} at the {edge}" for edge, size in edges.items() if size)
    expect([words for _, _, words in texts], [
        f"{picture.name} ({picture.shape})",
        "Subtitles",
        f"Mask {masks}." if masks else "No masking is needed.",
        f"Above the floor: picture {picture.bottom} to {picture.bottom + picture.height}, "
        f"subtitles from {picture.subtitles}."])

    # The words are with the panel that they describe. "Subtitles" sits just above its line, or
    # just below if there are no more than 13 pixels of the picture above it.
    heading, label, instruction, heights = texts
    expect([x for x, _, _ in (heading, instruction, heights)], [view.left] * 3)
    assert heading[1] < view.pixel(0, screen["height"])[1] and view.base < instruction[1] < heights[1]
    line_at, top_at = (math.floor(height * view.scale + 0.5) for height in (subtitles, bottom + picture.height))
    above_line = 3 if top_at - line_at > 13 else -13
    expect_pixels([label[0], label[1] + above_line], view.pixel(screen["width"] // 2, subtitles))


def seat_places(venue, rows):
    """Each seat's number and its rectangle, from the left wall and the back wall."""
    room, depth, places = venue["room"], venue["rows"]["depth"], []
    for row in rows:
        for number, edge in enumerate(seats_in(venue, row), 1):
            wide = venue["seats"]["width"]
            deep = min(wide, math.ceil(Fraction(3, 5) * depth))
            places.append((number, ((room["width"] - row_width(venue)) // 2 + edge,
                                    room["length"] - row.front - depth + (depth - deep) // 2, wide, deep)))
    return places


def middle_pixel(view, x, y, width, height):
    """The pixel that's halfway between those of a rectangle's edges."""
    left, right, bottom, top = (math.floor(edge * view.scale + 0.5) for edge in (x, x + width, y, y + height))
    return (2 * view.left + left + right) // 2, (2 * view.base - bottom - top) // 2


def check_seat_numbers(drawing, places):
    """Each is in the middle of its seat, unless that's by the lens. Then it's 10 pixels from the lens."""
    numbers = drawing.texts_of("seat-number")
    lens_x, lens_y = centre(drawing.only("projector"))
    expect(len(numbers), len(places))
    for drawn, (number, place) in zip(numbers, places):
        x, y = middle_pixel(drawing.views[0], *place)
        if abs(x - lens_x) <= 7 * len(str(number)) // 2 + 6 and abs(y - lens_y) <= 8:
            y = lens_y - 10 if y < lens_y else lens_y + 10
        expect(drawn, (x, y + HALF_DIGIT, str(number)))


def check_seating(drawing, venue, rows):
    room, screen, layout, one = venue["room"], venue["screen"], venue["rows"], venue["platforms"]
    length, width, across, depth = room["length"], room["width"], row_width(venue), layout["depth"]
    throw = venue["projector"]["distance"]
    rows_left, screen_left = (width - across) // 2, (width - screen["width"]) // 2
    [view] = drawing.views

    expect(sorted(view.objects), sorted([
        ("center-line", width // 2, 0, width // 2, length),
        ("screen", screen_left, length, screen_left + screen["width"], length),
        *(("floor-row" if row.height == 0 else "removed-row", rows_left, length - row.front - depth, across, depth)
          for row in rows if not row.height),
        *(("platform", x, y, one["width"], one["depth"]) for row in rows if row.height
          for x in range(rows_left, rows_left + across, one["width"])
          for y in range(length - row.front - depth, length - row.front, one["depth"])),
        *(("seat", *place) for _, place in seat_places(venue, rows))]))
    expect(sum(name == "platform" for name, *_ in view.objects), sum(row.count for row in rows))

    _, left, top, wide, tall = outline(drawing.only("room"))
    expect_pixels([left, top, left + wide, top + tall], view.pixel(0, length) + view.pixel(width, 0))
    expect_pixels(centre(drawing.only("projector")), view.pixel(width // 2, length - throw))

    back = rows[-1].front + depth
    kinds_of_row = ["Odd rows", "Even rows"] if is_staggered(venue) else if_seated(venue, "Each row")
    check_dimensions(view, [
        ("across", (0, length), [("Room", width)]),
        ("across", (0, length), [("", screen_left), ("Screen", screen["width"]),
                                 ("", width - screen_left - screen["width"])]),
        ("up", (width, 0), [("", length - back), (f"{counted(len(rows), 'row')} of {depth} =", len(rows) * depth),
                            ("", rows[0].front)]),
        ("up", (width, length - throw), [("Throw", throw)]),
        ("up", (width, 0), [("Room", length)]),
        ("across", (0, 0), [("", rows_left), ("Rows", across), ("", width - rows_left - across)]),
        *(("across", (rows_left, length - (kept(rows) or rows)[-1].front - depth),
           [(f"{kind}: end to seat 1 =", seat_edges(venue, number)[0])])
          for number, kind in enumerate(kinds_of_row, 1))])

    labels = drawing.texts_of("row-label")
    expect([words for _, _, words in labels], [f"Row {row.number}: {height_label(row)}" for row in rows])
    expect([y - HALF_DIGIT for _, y, _ in labels],
           [middle_pixel(view, 0, length - row.front - depth, across, depth)[1] for row in rows])
    check_seat_numbers(drawing, seat_places(venue, rows))
    expect([text[2] for text in drawing.texts_of("alert") if text not in labels], rail_warning(rows))
    expect([[words] for _, _, words in drawing.texts_of("title") + drawing.texts_of("quiet")], [
        [f"{venue['name']}: seating"],
        *captions(venue, rows),
        ["The room is seen from above, with the screen at the top. The black dot is the lens."],
        ["A row's label gives its height. Each brown rectangle is one platform."],
        *([["A dashed outline is a removed row."]] if kept(rows) != rows else []),
        *if_seated(venue, ["Seats are numbered in each row from 1, at the left as you face the screen."])])
    check_on_sheet(drawing)
