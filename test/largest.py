#!/usr/bin/env python3
"""Plans rooms with a great many rows, whatever becomes of those rows. Each takes about a second,
and would take minutes if a row cost more for every row in front of it. Then draws the most
seats that are allowed, on billions of platforms, with the most spares."""
import json
import os
import subprocess

ROWS = 300_000
KILOMETRE = 1_000_000


def check(expected, screen_bottom, stock, **projector):
    with open("largest.json", "w") as file:
        json.dump(dict(
            room=dict(length=KILOMETRE, width=2000, height=KILOMETRE),
            screen=dict(width=2000, height=1000, bottom=screen_bottom),
            projector=dict(distance=KILOMETRE, height=KILOMETRE) | projector,
            people=dict(eye_height=1150, head_height=1150),
            pictures=[dict(name="Wide", shape="2:1", subtitle_percent=0)],
            rows=dict(first=500_000, count=ROWS),
            platforms=dict(depth=1, stock=[dict(height=height, count=count) for height, count in stock])), file)
    report = subprocess.check_output([os.environ["PROGRAM"], "largest.json"], text=True, timeout=20)
    summary = report.split("\n", 2)[1]
    assert summary.startswith(expected), summary
    return report


# Every row sees from the floor.
check("300,000 of 300,000 rows kept, on 0 platforms", screen_bottom=2000, stock=[])
# Every row is in the beam.
check("0 of 300,000 rows kept, on 0 platforms", screen_bottom=0, stock=[], height=0)
# A third of the rows are where the projector stands, and another third look through it.
report = check("200,000 of 300,000 rows kept, on 0 platforms", screen_bottom=2000, stock=[],
               distance=600_000, length=100_000, drop=KILOMETRE)
assert f"may hide the subtitles from rows {', '.join(map(str, range(200_001, ROWS + 1)))}.\n" in report
# Every row but the first needs a platform, and there are none.
check("1 of 300,000 rows kept, on 0 platforms", screen_bottom=0, stock=[(height, 0) for height in range(1, 101)])
# Each height is used up by one row, and the rest of the rows find them all gone.
check("101 of 300,000 rows kept, on 100 platforms", screen_bottom=0,
      stock=[(height, 1) for height in range(10, 1010, 10)])
# Every row but the first would fit on a height that's sold out.
report = check("1 of 300,000 rows kept, on 0 platforms", screen_bottom=0,
               stock=[(height, 0) for height in range(10, 1010, 10)] + [(KILOMETRE, 1)])
assert report.count(" It would fit on ") == ROWS - 1


def check_most_seats():
    """Rows of 3 seats and 2 in turn make 10,000 in 4,000 rows."""
    with open("largest.json", "w") as file:
        json.dump(dict(
            room=dict(length=KILOMETRE, width=KILOMETRE, height=KILOMETRE),
            screen=dict(width=2000, height=1000, bottom=0), projector=dict(distance=KILOMETRE, height=KILOMETRE),
            people=dict(eye_height=1150, head_height=1150, shoulder_height=1000),
            pictures=[dict(name="Wide", shape="2:1")],
            rows=dict(first=300_000, depth=100, width=KILOMETRE, count=4000),
            seats=dict(width=300_000, staggered=True),
            platforms=dict(width=1, depth=1, spares=100,
                           stock=[dict(height=height, count=10 ** 12) for height in range(10, 90_000, 10)])), file)
    report = subprocess.check_output([os.environ["PROGRAM"], "largest.json", "-o", "largest"], text=True, timeout=20)
    assert report.split("\n")[2] == "10,000 seats, 300000 wide, staggered.", report[:200]
    with open("largest/platforms.csv") as file:
        spares = 100 * len(file.readlines()[1:])
    last_line = f"\nRent {3998 * 100 * KILOMETRE + spares:,} platforms, {spares:,} of them spare.\n"
    assert spares >= 1000 and report.endswith(last_line), report[-200:]
    with open("largest/seating.svg") as file:
        drawing = file.read()
    assert (drawing.count("class='seat'"), drawing.count("class='tiled-row'")) == (10_000, 3998)


check_most_seats()
