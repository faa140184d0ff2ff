#!/usr/bin/env python3
"""Plans rooms with a great many rows, whatever becomes of those rows. Each takes about a second,
and would take minutes if a row cost more for every row in front of it."""
import json
import os
import subprocess

ROWS = 300_000
KILOMETRE = 1_000_000


def check(expected, screen_bottom, stock, **projector):
    with open("largest.json", "w") as file:
        json.dump(dict(
            room=dict(length=KILOMETRE, width=2000, height=KILOMETRE),
            screen=dict(width=2000, height=1000, bottom=screen_bottom),
            projector=dict(distance=KILOMETRE, height=KILOMETRE) | projector,
            people=dict(eye_height=1150, head_height=1150),
            pictures=[dict(name="Wide", shape="2:1", subtitle_percent=0)],
            rows=dict(first=500_000, count=ROWS),
            platforms=dict(depth=1, stock=[dict(height=height, count=count) for height, count in stock])), file)
    report = subprocess.check_output([os.environ["PROGRAM"], "largest.json"], text=True, timeout=20)
    summary = report.split("\n", 2)[1]
    assert summary.startswith(expected), summary


# Every row sees from the floor.
check("300,000 of 300,000 rows kept, on 0 platforms", screen_bottom=2000, stock=[])
# Every row is in the beam.
check("0 of 300,000 rows kept, on 0 platforms", screen_bottom=0, stock=[], height=0)
# A third of the rows are where the projector stands.
check("200,000 of 300,000 rows kept, on 0 platforms", screen_bottom=2000, stock=[],
      distance=600_000, length=100_000, drop=KILOMETRE)
# Every row but the first needs a platform, and there are none.
check("1 of 300,000 rows kept, on 0 platforms", screen_bottom=0, stock=[(height, 0) for height in range(1, 101)])
# Each height is used up by one row, and the rest of the rows find them all gone.
check("101 of 300,000 rows kept, on 100 platforms", screen_bottom=0,
      stock=[(height, 1) for height in range(10, 1010, 10)])
