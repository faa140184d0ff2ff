#!/usr/bin/env python3
"""Plans random venues with the built program, and compares what it draws, lists and reports with model.py."""
import json
import os
import random
from collections import Counter, namedtuple
from concurrent.futures import ProcessPoolExecutor
from contextlib import chdir

import program
from drawing import Drawing
from model import plan_rows, with_defaults
from outcomes import outcomes
from random_venues import (
    random_venue, round_venue, venue_with_body, venue_with_high_screen, venue_with_low_body, venue_with_seats,
    venue_with_spares)
from read_back import check_list, check_masking, check_report, check_seating, check_section


def check(given):
    """Returns the outcomes that this venue reached."""
    venue = with_defaults(given)
    rows = plan_rows(venue)
    try:
        report = program.run(given, out="plan")
        check_report(report, venue, rows)
        check_list("plan/platforms.csv", venue, rows)
        check_section(Drawing("plan/section.svg"), venue, rows)
        check_masking(Drawing("plan/masking.svg"), venue)
        check_seating(Drawing("plan/seating.svg"), venue, rows)
    except Exception:
        print(f"This venue failed: {json.dumps(given)}")
        raise

    return outcomes(venue, rows)


# The comparison shows little unless the venues reach every outcome. So each kind of venue has the
# outcomes that it's meant for, and has to reach them by itself: each `often` one over 50 times, and
# each `sometimes` one at least 5 times.
Kind = namedtuple("Kind", "make count sometimes often", defaults=[()])

KINDS = [
    Kind(random_venue, 300, sometimes=["least headroom on a lower row"], often=[
        "raised", "beam", "headroom", "platforms left", "hits the projector", "stands under the projector"]),
    Kind(round_venue, 300, sometimes=[
        "every cause", "just sees", "touches the beam", "just has headroom", "starts at the lens",
        "last of the stock", "rows share a height", "no row is kept", "beam and subtitles of different pictures",
        "fits one lower height", "fits several lower heights", "rows in front took its height"]),
    Kind(venue_with_body, 300, sometimes=[
        "hits the projector", "stands under the projector", "touches the body's front", "touches the body's back",
        "body through the wall", "least headroom on a lower row"]),
    Kind(venue_with_seats, 400, sometimes=[
        "raised", "just sees", "no row is kept", "one seat", "staggered behind a gap",
        "between heads", "touches a head", "over heads"]),
    Kind(venue_with_spares, 400, sometimes=[
        "all the spares", "just enough spares", "some of the spares", "no spare left", "spares but no list",
        "rows share a height"]),
    Kind(venue_with_low_body, 300, sometimes=[
        "over the underside", "on the underside", "under the body", "over only at the lens", "over only at the back"]),
    Kind(venue_with_high_screen, 100, sometimes=["all on the floor", "last row isn't highest"]),
]


def check_kind(kind):
    # The kinds run side by side, so each needs a folder of its own.
    name = kind.make.__name__
    os.mkdir(name)
    with chdir(name):
        seen = Counter(outcome for seed in range(kind.count) for outcome in check(kind.make(random.Random(seed))))
    too_rare = ([outcome for outcome in kind.often if seen[outcome] <= 50]
                + [outcome for outcome in kind.sometimes if seen[outcome] < 5])
    assert not too_rare, f"{name} seldom reaches {too_rare}: {seen}"


if __name__ == "__main__":
    with ProcessPoolExecutor() as pool:
        for job in [pool.submit(check_kind, kind) for kind in KINDS]:
            job.result()
