"""Makes the venue files that are compared with the model."""
import math

from model import gaps_under_projector, kept, order, plan_rows, row_width, with_defaults


def random_venue(rng):
    screen = dict(width=rng.randint(3000, 7000), height=rng.randint(1500, 3000),
                  bottom=rng.randint(700, 2400))
    rows = dict(first=rng.randint(2000, 7000), depth=rng.choice([1000, 1500]),
                width=rng.randint(2000, 8000), count=rng.randint(1, 16))
    room = dict(length=rows["first"] + rows["count"] * rows["depth"] + rng.randint(0, 3000),
                width=8000, height=screen["bottom"] + screen["height"] + rng.randint(0, 300))
    eye_height = rng.randint(1000, 1250)
    return dict(
        name="Q&A <hall>", room=room, screen=screen, rows=rows,
        projector=dict(distance=rng.randint(room["length"] // 2, room["length"]),
                       height=rng.randint(1500, room["height"]), clearance=rng.choice([0, 150])),
        people=dict(eye_height=eye_height, head_height=eye_height + rng.randint(0, 150),
                    headroom=rng.randint(2000, 2600)),
        pictures=[dict(name=shape, shape=shape, subtitle_percent=rng.randint(0, 12))
                  for shape in rng.sample(["2.39:1", "1.85:1", "16:9", "4:3"], rng.randint(1, 4))],
        platforms=dict(width=2000, depth=500, stock=[
            dict(height=height, count=rng.randint(0, 30))
            for height in rng.sample(range(100, 2100, 100), rng.randint(0, 20))]))


def round_venue(rng):
    """Round numbers make ties, such as headroom that's exactly enough. Optional fields may be left out."""
    def some_of(**fields):
        return {name: value for name, value in fields.items() if rng.random() < 0.6}

    screen = dict(width=rng.choice([2000, 4000]), height=2000, bottom=rng.randrange(1000, 2100, 100))
    room = dict(length=rng.choice([14000, 16000]), width=9000,
                height=screen["bottom"] + screen["height"] + rng.choice([0, 500]))
    platforms = some_of(width=rng.choice([1000, 2440]), depth=rng.choice([500, 915]))
    platforms["stock"] = [dict(height=height, count=rng.choice([0, 2, 4, 8, 12, 24]))
                          for height in rng.sample(range(100, 1600, 100), rng.choice([1, 2, 8, 15]))]
    return dict(
        **some_of(name="Hall"), room=room, screen=screen, platforms=platforms,
        rows=some_of(first=rng.choice([1500, 3000]), depth=platforms.get("depth", 1000) * rng.randint(1, 2),
                     width=rng.choice([2000, 4001]), count=rng.randint(1, 5)),
        projector=dict(distance=rng.choice([5000, 10000, room["length"]]),
                       height=rng.choice([screen["bottom"], 2000, room["height"]]), **some_of(clearance=100)),
        people=dict(eye_height=1200, head_height=rng.choice([1300, 1400]), **some_of(headroom=2600)),
        pictures=[dict(name=f"Film {number}", shape=rng.choice(["2:1", "4:1", "1:1", "9:16"]),
                       **some_of(subtitle_percent=rng.choice([0, 0, 10, 50, 100])))
                  for number in range(rng.randint(1, 5))])


def venue_with_body(rng):
    """Either kind of venue, with a projector that has a size. Half hang high, so that rows fit under them."""
    venue = rng.choice([random_venue, round_venue])(rng)
    projector = venue["projector"]
    projector["height"] = rng.choice([projector["height"], venue["room"]["height"] - 300])
    projector["length"] = rng.choice([0, 1, 500, 1000, 2000, rng.randint(1, 8000)])
    projector["drop"] = rng.choice([0, 100, 400, rng.randint(0, projector["height"]), projector["height"]])
    return venue


def venue_with_seats(rng):
    """Any of those kinds, with seats of which at least two fit in a row."""
    venue = rng.choice([random_venue, round_venue, venue_with_body])(rng)
    people, across = venue["people"], row_width(with_defaults(venue))
    width = rng.choice([500, rng.randint(400, 700), across // 2])
    venue["seats"] = dict(width=width)
    if rng.random() < 0.7:
        widest = across // 2 - width
        venue["seats"]["aisle"] = rng.choice([min(500, widest), rng.randint(0, widest), widest])
    if rng.random() < 0.8:
        people["shoulder_height"] = people["head_height"] - rng.choice([0, 100, 300, rng.randint(0, 1000)])
        venue["seats"]["staggered"] = rng.random() < 0.8
    return venue


def venue_with_spares(rng):
    """Any of those kinds, with spares, often just as many as a height has left. Half then get ample stock."""
    venue = rng.choice([random_venue, round_venue, venue_with_body, venue_with_seats])(rng)
    plain = with_defaults(venue)
    left_over = [line.in_stock - line.count for line in order(plain, plan_rows(plain))]
    venue["platforms"]["spares"] = rng.choice([0, 1, 2, 4, rng.randint(1, 100), 100, *left_over])
    extra = rng.choice([0, 1000])
    for stock in venue["platforms"]["stock"]:
        stock["count"] += extra
    return venue


def venue_with_low_body(rng):
    """Its lens is in front of the rows, and its underside is on a sightline or within a millimetre of one."""
    venue = rng.choice([random_venue, round_venue, venue_with_seats])(rng)
    projector, first = venue["projector"], with_defaults(venue)["rows"]["first"]
    projector.update(distance=rng.randrange(500, first, 500), height=venue["room"]["height"], drop=0)
    projector["length"] = rng.choice([0, first - projector["distance"], 9000])
    plain = with_defaults(venue)
    gaps = [min(gaps_under_projector(plain, row)) for row in kept(plan_rows(plain))]
    if gaps:
        ties = [gap for gap in gaps if gap.denominator == 1]
        projector["drop"] = max(math.floor(rng.choice(ties or gaps)) + rng.choice([0, 0, 1]), 0)
    return venue


def venue_with_high_screen(rng):
    """Far enough back, its rows can look up over raised ones from the floor."""
    venue = random_venue(rng)
    venue["room"]["height"] += 2000
    venue["screen"]["bottom"] = rng.randint(1700, 2200)
    venue["projector"]["height"] = venue["room"]["height"]
    venue["people"]["head_height"] += 100
    venue["platforms"]["stock"] = [dict(height=100, count=12)]
    return venue
