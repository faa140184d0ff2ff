"""Names the cases that a plan reaches, to show that the random venues try them all."""
import math

from model import (
    causes, gap_over_heads, gaps_under_projector, is_staggered, is_under_projector, kept, lowest_subtitles, order,
    pictures, seats_in, tightest)


def outcomes(venue, rows):
    lens, length = venue["projector"]["distance"], venue["projector"]["length"]
    for row in rows:
        yield from ["platforms left"] if row.platform is None else causes(row)
        if len(causes(row)) == 3:
            yield "every cause"
        if row.lower_fits:
            yield "fits one lower height" if len(row.lower_fits) == 1 else "fits several lower heights"
            if any(other.height == min(row.lower_fits)[0] for other in rows):
                yield "rows in front took its height"
        if is_under_projector(venue, row.front):
            yield "hits the projector" if row.headroom < 0 else "stands under the projector"
        if length and row.front + venue["rows"]["depth"] == lens:
            yield "touches the body's front"
        if length and row.front == lens + length:
            yield "touches the body's back"
    for row in kept(rows):
        over_heads = gap_over_heads(venue, rows, row)
        if is_staggered(venue) and over_heads < math.inf:
            yield "between heads" if over_heads < 0 else "touches a head" if over_heads == 0 else "over heads"
        if gaps := gaps_under_projector(venue, row):
            yield "over the underside" if min(gaps) < 0 else "on the underside" if min(gaps) == 0 else "under the body"
            if min(gaps) < 0 <= max(gaps):
                yield "over only at the lens" if gaps[0] < 0 else "over only at the back"
        cases = {"raised": row.height > 0, "just sees": row.height == row.needs > 0,
                 "touches the beam": row.beam == 0, "just has headroom": row.headroom == 0,
                 "starts at the lens": row.front == lens, "one seat": len(seats_in(venue, row)) == 1,
                 "staggered behind a gap": is_staggered(venue) and row != kept(rows)[0]
                 and rows[row.number - 2].height is None}
        yield from (case for case, is_reached in cases.items() if is_reached)
    for line in order(venue, rows):
        if line.count == line.in_stock:
            yield "last of the stock"
        if len(line.rows) > 1:
            yield "rows share a height"
        if wanted := venue["platforms"]["spares"]:
            yield {0: "no spare left", wanted: "all the spares"}.get(line.spare, "some of the spares")
            if line.spare == wanted and line.count == line.in_stock:
                yield "just enough spares"
    if venue["platforms"]["spares"] and not order(venue, rows):
        yield "spares but no list"
    if any(row.height < other.height for row in tightest(venue, rows) for other in kept(rows)):
        yield "least headroom on a lower row"
    if lens < venue["room"]["length"] < lens + length:
        yield "body through the wall"
    if not kept(rows):
        yield "no row is kept"
    elif not order(venue, rows):
        yield "all on the floor"
    if any(row.height > kept(rows)[-1].height for row in kept(rows)):
        yield "last row isn't highest"
    if lowest_subtitles(venue).bottom > min(picture.bottom for picture in pictures(venue)):
        yield "beam and subtitles of different pictures"
