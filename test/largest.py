#!/usr/bin/env python3
"""Plans and draws the largest rooms with the built program."""
import program

ROWS = 300_000
KILOMETRE = 1_000_000


def check_thin_rows(expected, screen_bottom, stock, **projector):
    venue = dict(
        room=dict(length=KILOMETRE, width=2000, height=KILOMETRE),
        screen=dict(width=2000, height=1000, bottom=screen_bottom),
        projector=dict(distance=KILOMETRE, height=KILOMETRE) | projector,
        people=dict(eye_height=1150, head_height=1150),
        pictures=[dict(name="Wide", shape="2:1", subtitle_percent=0)],
        rows=dict(first=500_000, count=ROWS),
        platforms=dict(depth=1, stock=[dict(height=height, count=count) for height, count in stock]))
    report = program.run(venue, timeout=20)
    summary = report.split("\n", 2)[1]
    assert summary.startswith(expected), summary
    return report


def check_most_rows():
    """Each takes about a second, and would take minutes if a row cost more for every row in front of it."""
    # Every row sees from the floor.
    check_thin_rows("300,000 of 300,000 rows kept, on 0 platforms", screen_bottom=2000, stock=[])
    # Every row is in the beam.
    check_thin_rows("0 of 300,000 rows kept, on 0 platforms", screen_bottom=0, stock=[], height=0)
    # A third of the rows are where the projector stands, and another third look through it.
    report = check_thin_rows("200,000 of 300,000 rows kept, on 0 platforms", screen_bottom=2000, stock=[],
                             distance=600_000, length=100_000, drop=KILOMETRE)
    assert f"may hide the subtitles from rows {', '.join(map(str, range(200_001, ROWS + 1)))}.\n" in report
    # Every row but the first needs a platform, and there are none.
    check_thin_rows("1 of 300,000 rows kept, on 0 platforms", screen_bottom=0,
                    stock=[(height, 0) for height in range(1, 101)])
    # Each height is used up by one row, and the rest of the rows find them all gone.
    check_thin_rows("101 of 300,000 rows kept, on 100 platforms", screen_bottom=0,
                    stock=[(height, 1) for height in range(10, 1010, 10)])
    # Every row but the first would fit on a height that's sold out.
    report = check_thin_rows("1 of 300,000 rows kept, on 0 platforms", screen_bottom=0,
                             stock=[(height, 0) for height in range(10, 1010, 10)] + [(KILOMETRE, 1)])
    assert report.count(" It would fit on ") == ROWS - 1


def hangar(screen_bottom, row_depth, of_each_height):
    """The longest room, filled with rows that take four platforms, and a thousand heights to choose from."""
    return dict(
        room=dict(length=KILOMETRE, width=KILOMETRE, height=KILOMETRE),
        screen=dict(width=8000, height=4000, bottom=screen_bottom),
        projector=dict(distance=KILOMETRE, height=KILOMETRE),
        people=dict(eye_height=1150, head_height=1151),
        pictures=[dict(name="Flat", shape="1.85:1")],
        platforms=dict(depth=row_depth,
                       stock=[dict(height=height, count=of_each_height) for height in range(500, 500_001, 500)]))


def check_many_heights():
    report = program.run(hangar(screen_bottom=2000, row_depth=200, of_each_height=8), out="hangar")
    assert "of 4,960 rows kept" in report, report[:200]
    # No height has enough for a row.
    report = program.run(hangar(screen_bottom=500, row_depth=100, of_each_height=3), timeout=10)
    assert "1 of 9,920 rows kept" in report, report[:200]


def check_most_seats():
    """Rows of 3 seats and 2 in turn make 10,000 in 4,000 rows, on billions of platforms with the most spares."""
    venue = dict(
        room=dict(length=KILOMETRE, width=KILOMETRE, height=KILOMETRE),
        screen=dict(width=2000, height=1000, bottom=0), projector=dict(distance=KILOMETRE, height=KILOMETRE),
        people=dict(eye_height=1150, head_height=1150, shoulder_height=1000),
        pictures=[dict(name="Wide", shape="2:1")],
        rows=dict(first=300_000, depth=100, width=KILOMETRE, count=4000),
        seats=dict(width=300_000, staggered=True),
        platforms=dict(width=1, depth=1, spares=100,
                       stock=[dict(height=height, count=10 ** 12) for height in range(10, 90_000, 10)]))
    report = program.run(venue, out="largest", timeout=20)
    assert report.split("\n")[2] == "10,000 seats, 300000 wide, staggered.", report[:200]
    with open("largest/platforms.csv") as file:
        spares = 100 * len(file.readlines()[1:])
    last_line = f"\nRent {3998 * 100 * KILOMETRE + spares:,} platforms, {spares:,} of them spare.\n"
    assert spares >= 1000 and report.endswith(last_line), report[-200:]
    with open("largest/seating.svg") as file:
        drawing = file.read()
    assert (drawing.count("class='seat'"), drawing.count("class='tiled-row'")) == (10_000, 3998)


check_most_rows()
check_many_heights()
check_most_seats()
