# Reviews

## 2027-01-08, of 2bf259b (spare platforms)
**No bug found.**

### What I tried
- 6,000 random venues, a third with extreme sizes. None crashed. For the 4,450 that were accepted, the rows, margins, seats, spares, lists and drawn platforms matched a model of my own in exact fractions, and every drawing was well-formed XML.
- About 65 odd files: spares at and past their limits or of the wrong type, markup and other scripts in names, odd ratios, misspelled and repeated fields, other encodings, and a file cut short or given twice.
- Saving over the venue file, directly and through links, a piped venue, a full standard output, three runs at once (40 times) and 300 runs killed at random. The venue file survived, and no list was left beside another plan's drawings.
- A million stock heights took 3 s. 999,000 rows with `--out` took 11 s and 3.7 GB.
- I looked at all three drawings in a browser, and tried the gaps that README.md and NOTES.md name. The masking hides some or all of the word "Subtitles" at shapes such as 1:6 and 20:1, which no film has.

### For the owner to decide
These follow the written rules, but could hurt. Each starts from a file in examples/.

1. **A row that's lost for want of one platform may be reported only as lacking headroom.** In school-hall.json, lower the count of 1200 mm platforms from 2 to 1. Row 7, which was kept, now gets "Row 7 is removed: on 1400 mm platforms, headroom would be 100 mm short." That's true, but it doesn't say that one more 1200 mm platform would save the row. Should it name the shortage too?
2. **You may get fewer spares than you asked for, with no warning.** In school-hall.json, set `platforms.spares` to 2. The 800, 1000 and 1200 mm heights get none, and the report ends "Rent 18 platforms, 6 of them spare." Only the *Spare* column shows which heights have no cover for a bent leg. This is the open question in NOTES.md.
3. **Seats are counted even if the projector hides their subtitles.** In gym.json, stand the projector at `distance` 9200, with `height` and `drop` 2600 and `length` 700. Rows 6 to 12 are kept with all 80 of their seats, and the section draws all their sightlines through the stand. The warning to check their view is the same as for a projector that's well clear. You settled that only people block a view. Should the warning name the rows whose sightlines cross the body?
4. **Without `projector.length`, a headroom margin can be far too large.** In school-hall.json, put the lens at `distance` 5900 and `height` 2400. Row 3 starts 100 mm behind it, and is kept with a margin of 900. With a `length` of 500, it's 100 mm short and removed. The general warning about headroom does appear. Should the length be required when seats are past the lens?
5. **Staggered seats are assumed to leave a gap between heads.** In gym.json, mistype `seats.width` as 50. The same 11 rows are kept, with 1,359 seats and no warning. At any width, nothing checks that a whole subtitle shows between two heads, and only README.md says so. Should the report say it?
