"""A slow model of the spec: a venue's plan, and then the words for it. It works in fractions, and
tries every height in turn. It checks the program, so it has to stay separate from it."""
import math
from collections import Counter, namedtuple
from fractions import Fraction


def with_defaults(given):
    """Fills in what a file leaves out, as README.md's table says."""
    screen = given["screen"]
    platforms = {"width": 2000, "depth": 1000, "spares": 0, **given["platforms"]}
    rows = {"first": screen["width"], "depth": platforms["depth"], **given["rows"]}
    rows.setdefault("width", max(screen["width"] - screen["width"] % platforms["width"], platforms["width"]))
    rows.setdefault("count", (given["room"]["length"] - rows["first"]) // rows["depth"])
    return {"name": "Screening room", **given, "rows": rows, "platforms": platforms,
            "projector": {"clearance": 0, "length": 0, "drop": 0, **given["projector"]},
            "people": {"headroom": 2100, **given["people"]},
            "pictures": [{"subtitle_percent": 5, **picture} for picture in given["pictures"]]}


# `bottom` and `subtitles` are heights above the floor.
Picture = namedtuple("Picture", "name shape width height bottom subtitles")


def fit(screen, picture):
    across, up = map(Fraction, picture["shape"].split(":"))
    scale = min(screen["width"] / across, screen["height"] / up)
    width, height = int(across * scale), int(up * scale)
    bottom = screen["bottom"] + (screen["height"] - height) // 2
    subtitles = bottom + height * picture["subtitle_percent"] // 100
    return Picture(picture["name"], picture["shape"], width, height, bottom, subtitles)


def pictures(venue):
    return [fit(venue["screen"], picture) for picture in venue["pictures"]]


def lowest_subtitles(venue):
    return min(pictures(venue), key=lambda picture: picture.subtitles)


# `platform` is the lowest available height with a view, and `height` is the same if the row is kept.
# Either may be None. `level` is the height that the margins are for, and `count` is of platforms.
# `lower_fits` has each listed height below `platform` that would suit the row, and how many are left.
Row = namedtuple("Row", "number front distance needs platform level beam headroom height count lower_fits")
OrderLine = namedtuple("OrderLine", "height count spare in_stock rows")


def is_under_projector(venue, front):
    lens, length = venue["projector"]["distance"], venue["projector"]["length"]
    back = front + venue["rows"]["depth"]
    if length == 0:
        return lens in range(front, back)
    return min(back, lens + length) - max(front, lens) > 0


def underside_height(venue):
    return venue["projector"]["height"] - venue["projector"]["drop"]


def overhead(venue, front):
    """The height of whatever limits a row's headroom."""
    return underside_height(venue) if is_under_projector(venue, front) else venue["room"]["height"]


def platforms_per_row(venue):
    return math.prod(len(range(0, venue["rows"][side], venue["platforms"][side])) for side in ("width", "depth"))


def plan_rows(venue):
    layout, people, projector = venue["rows"], venue["people"], venue["projector"]
    levels = [(picture.bottom, picture.subtitles) for picture in pictures(venue)]
    per_row = platforms_per_row(venue)
    listed = [(stock["height"], stock["count"]) for stock in venue["platforms"]["stock"]]
    rows, used = [], Counter()

    def in_the_way(row):
        is_just_before = row.number == len(rows)
        return people["shoulder_height" if is_staggered(venue) and is_just_before else "head_height"]

    def sees(distance, height):
        return all(
            Fraction(height + people["eye_height"] - subtitles, distance)
            >= Fraction(row.height + in_the_way(row) - subtitles, row.distance)
            for _, subtitles in levels for row in kept(rows))

    def least_height(distance):
        too_low, enough = -1, 2 ** 20
        while enough - too_low > 1:
            middle = (too_low + enough) // 2
            too_low, enough = (too_low, middle) if sees(distance, middle) else (middle, enough)
        return enough

    def beam_margin(front, height):
        if front >= projector["distance"]:
            return None
        lowest = min(
            bottom + Fraction(projector["height"] - bottom, projector["distance"]) * edge
            for bottom, _ in levels
            for edge in (front, min(front + layout["depth"], projector["distance"])))
        return math.floor(lowest - height - people["head_height"] - projector["clearance"])

    for index in range(layout["count"]):
        front = layout["first"] + index * layout["depth"]
        distance = front + layout["depth"] // 2
        available = [0] + [stock["height"] for stock in venue["platforms"]["stock"]
                           if used[stock["height"]] + per_row <= stock["count"]]
        platform = min((height for height in available if sees(distance, height)), default=None)
        needs = least_height(distance)
        level = needs if platform is None else platform
        beam = beam_margin(front, level)
        headroom = overhead(venue, front) - level - people["headroom"]
        height = platform if (beam is None or beam >= 0) and headroom >= 0 else None
        count = per_row if height else 0
        lower_fits = tuple(
            (lower, total - used[lower]) for lower, total in listed
            if platform is not None and lower < platform and sees(distance, lower)
            and (beam is None or beam_margin(front, lower) >= 0)
            and lower + people["headroom"] <= overhead(venue, front))
        used[height] += count
        rows.append(Row(index + 1, front, distance, needs, platform, level, beam, headroom, height, count, lower_fits))

    return rows


def kept(rows):
    return [row for row in rows if row.height is not None]


def tightest(venue, rows):
    """The kept rows that have the least headroom, from the front."""
    space = {row: overhead(venue, row.front) - row.height for row in kept(rows)}
    return [row for row in space if space[row] == min(space.values())]


def row_width(venue):
    one = venue["platforms"]["width"]
    return len(range(0, venue["rows"]["width"], one)) * one


def seat_edges(venue, number):
    """How far each seat would be from the left end of this row."""
    seats, across = venue["seats"], row_width(venue)
    count = 0
    while (count + 1) * seats["width"] + 2 * seats.get("aisle", 0) <= across:
        count += 1
    if is_staggered(venue) and number % 2 == 0:
        count -= 1
    return [math.floor(Fraction(across, 2) + (index - Fraction(count, 2)) * seats["width"]) for index in range(count)]


def seats_in(venue, row):
    return seat_edges(venue, row.number) if "seats" in venue and row.height is not None else []


def is_staggered(venue):
    return venue.get("seats", {}).get("staggered", False)


def if_seated(venue, item):
    return [item] if "seats" in venue else []


def if_spares(venue, item):
    return [item] if venue["platforms"]["spares"] else []


def order(venue, rows):
    stock = {each["height"]: each["count"] for each in venue["platforms"]["stock"]}
    lines = []
    for height in sorted({row.height for row in rows if row.height}):
        raised = [row for row in rows if row.height == height]
        drawn = sum(row.count for row in raised)
        spare = max(extra for extra in range(venue["platforms"]["spares"] + 1) if drawn + extra <= stock[height])
        lines.append(OrderLine(height, drawn + spare, spare, stock[height], [str(row.number) for row in raised]))
    return lines


def totals(venue, rows):
    """How many platforms to rent, and how many of them are spare."""
    lines = order(venue, rows)
    return sum(line.count for line in lines), sum(line.spare for line in lines)


def causes(row):
    faults = {"platforms left": row.platform is None, "beam": row.beam is not None and row.beam < 0,
              "headroom": row.headroom < 0}
    return [cause for cause, is_at_fault in faults.items() if is_at_fault]


def removal(venue, row):
    faults = []
    if "beam" in causes(row):
        how = "too near" if venue["projector"]["clearance"] else "into"
        faults.append(f"heads would be {-row.beam} mm {how} the beam")
    if "headroom" in causes(row):
        where = " under the projector" if is_under_projector(venue, row.front) else ""
        faults.append(f"headroom{where} would be {-row.headroom} mm short")
        through_ceiling = row.level + venue["people"]["headroom"] - venue["room"]["height"]
        if where and through_ceiling > 0:
            faults[-1] += f" ({through_ceiling} mm short under the ceiling)"

    if row.platform is not None:
        opening = f"on {row.platform} mm platforms, " if row.platform else "on the floor, "
    else:
        opening = f"no height of {row.needs} mm or more has enough platforms left"
        if faults:
            opening += ". Even with them, "
    sentence = f"Row {row.number} is removed: {opening}{' and '.join(faults)}."
    if row.lower_fits:
        height, left = min(row.lower_fits)
        sentence += (f" It would fit on {height} mm platforms, "
                     f"but the stock has {left} left and it takes {platforms_per_row(venue)}.")
    return sentence


def sightlines(venue, row, distance):
    """How high a kept row's sightline to each picture is, at this distance from the screen."""
    eyes = row.height + venue["people"]["eye_height"]
    return [picture.subtitles + Fraction(eyes - picture.subtitles, row.distance) * distance
            for picture in pictures(venue)]


def gap_over_heads(venue, rows, row):
    """The least that any of a kept row's sightlines has to spare over any head in front."""
    return min((sightline - other.height - venue["people"]["head_height"]
                for other in kept(rows[:row.number - 1]) for sightline in sightlines(venue, row, other.distance)),
               default=math.inf)


def gaps_under_projector(venue, row):
    """What a kept row's sightlines have to spare, at each end of the part of the body that they pass."""
    lens, length = venue["projector"]["distance"], venue["projector"]["length"]
    ends = [lens, min(lens + length, row.distance)] if row.distance > lens else []
    return [underside_height(venue) - max(sightlines(venue, row, end)) for end in ends]


def naming(rows, sentence):
    numbers = ", ".join(str(row.number) for row in rows)
    return [sentence.format(f"{'row' if len(rows) == 1 else 'rows'} {numbers}")] if rows else []


def view_warnings(venue, rows):
    hidden = [row for row in kept(rows) if any(gap < 0 for gap in gaps_under_projector(venue, row))]
    between = [row for row in kept(rows) if gap_over_heads(venue, rows, row) < 0]
    return (naming(hidden, "The projector may hide the subtitles from {}.")
            + naming(between, "The subtitles show only between heads from {}. Check the view from each seat."))


def notes(venue, rows):
    past_lens = [row for row in kept(rows)
                 if row.front + venue["rows"]["depth"] > venue["projector"]["distance"]]
    ending = "." if venue["projector"]["length"] else " and headroom."
    return [removal(venue, row) for row in rows if row.height is None] + [
        f"From row {row.number} on, seats are past the lens. "
        f"Check that the projector is clear of their view{ending}" for row in past_lens[:1]
    ] + view_warnings(venue, rows)


def rail_warning(rows):
    highest = sorted(row.height for row in rows if row.height)[-1:]
    return [f"Steps and guard rails aren't planned. The highest row is {height} mm up." for height in highest]


def counted(count, noun):
    return f"{count:,} {noun}{'' if count == 1 else 's'}"


def summary(venue, rows):
    total, platforms = sum(row.count for row in rows), venue["platforms"]
    return (f"{len(kept(rows))} of {counted(len(rows), 'row')} kept, on {counted(total, 'platform')} "
            f"of {platforms['width']} x {platforms['depth']}. All lengths are in mm.")


def captions(venue, rows):
    """The lines below the title."""
    lines = [[summary(venue, rows)]]
    if "seats" in venue:
        total = counted(sum(len(seats_in(venue, row)) for row in rows), "seat")
        lines.append([f"{total}, {venue['seats']['width']} wide{', staggered' if is_staggered(venue) else ''}."])
    return lines


def height_label(row):
    return {None: "removed", 0: "floor"}.get(row.height, row.height)


def order_table(venue, rows):
    lines = [[line.height, line.count, *if_spares(venue, line.spare), line.in_stock, ", ".join(line.rows)]
             for line in order(venue, rows)]
    return [["Height", "To rent", *if_spares(venue, "Spare"), "In stock", "Rows"]] + lines if lines else []


def below_order(venue, rows):
    to_rent, spare = totals(venue, rows)
    return if_spares(venue, [f"Rent {counted(to_rent, 'platform')}, {spare:,} of them spare."]) if to_rent else []
