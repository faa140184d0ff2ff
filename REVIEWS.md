# Reviews

The owner has settled items 1 to 8 below, and the bug in `--out` is fixed. README.md and NOTES.md say what holds now.

## 2027-01-08, of 2bf259b (spare platforms)
**No bug found.**

### What I tried
- 6,000 random venues, a third with extreme sizes. None crashed. For the 4,450 that were accepted, the rows, margins, seats, spares, lists and drawn platforms matched a model of my own in exact fractions, and every drawing was well-formed XML.
- About 65 odd files: spares at and past their limits or of the wrong type, markup and other scripts in names, odd ratios, misspelled and repeated fields, other encodings, and a file cut short or given twice.
- Saving over the venue file, directly and through links, a piped venue, a full standard output, three runs at once (40 times) and 300 runs killed at random. The venue file survived, and no list was left beside another plan's drawings.
- A million stock heights took 3 s. 999,000 rows with `--out` took 11 s and 3.7 GB.
- I looked at all three drawings in a browser, and tried the gaps that README.md and NOTES.md name. The masking hides some or all of the word "Subtitles" at shapes such as 1:6 and 20:1, which no film has.

### For the owner to decide
These follow the written rules, but could hurt. Each starts from a file in examples/.

1. **A row that's lost for want of one platform may be reported only as lacking headroom.** In school-hall.json, lower the count of 1200 mm platforms from 2 to 1. Row 7, which was kept, now gets "Row 7 is removed: on 1400 mm platforms, headroom would be 100 mm short." That's true, but it doesn't say that one more 1200 mm platform would save the row. Should it name the shortage too?
2. **You may get fewer spares than you asked for, with no warning.** In school-hall.json, set `platforms.spares` to 2. The 800, 1000 and 1200 mm heights get none, and the report ends "Rent 18 platforms, 6 of them spare." Only the *Spare* column shows which heights have no cover for a bent leg. This is the open question in NOTES.md.
3. **Seats are counted even if the projector hides their subtitles.** In gym.json, stand the projector at `distance` 9200, with `height` and `drop` 2600 and `length` 700. Rows 6 to 12 are kept with all 80 of their seats, and the section draws all their sightlines through the stand. The warning to check their view is the same as for a projector that's well clear. You settled that only people block a view. Should the warning name the rows whose sightlines cross the body?
4. **Without `projector.length`, a headroom margin can be far too large.** In school-hall.json, put the lens at `distance` 5900 and `height` 2400. Row 3 starts 100 mm behind it, and is kept with a margin of 900. With a `length` of 500, it's 100 mm short and removed. The general warning about headroom does appear. Should the length be required when seats are past the lens?
5. **Staggered seats are assumed to leave a gap between heads.** In gym.json, mistype `seats.width` as 50. The same 11 rows are kept, with 1,359 seats and no warning. At any width, nothing checks that a whole subtitle shows between two heads, and only README.md says so. Should the report say it?

## 2027-01-08, second review, of 2cafec7
**One small bug, in the command line.** I found no wrong row, seat or platform count.

### The bug
**`--out` refuses a folder whose path ends in `/.`**
- Input: `mkdir plans`, and then `sightline examples/gym.json --out plans/.`. A script gets such a path from `"$PWD/$(dirname gym.json)"`.
- Right answer: the report, the four files in plans, and exit code 0, as with `plans`, `plans/`, `plans/./` and `.`. README.md says that it saves in that folder, and exits with 3 if the output can't be written. This folder can be.
- What it did: it printed no report, saved nothing and exited with 3. Its message doesn't name the folder: `sightline: "(an invalid path, such as one with a name that's empty, . or .., or contains a slash)": the path or the operation is invalid`. An earlier plan in the folder was left whole.

### What I tried
I looked where the first review didn't.
- About 40 command lines and ways to spell a path. `--out new/../plans` is refused too if new is missing, though that path doesn't lead anywhere yet.
- Output folders with a link, a folder, a pipe or a private or read-only file in an output's place. Nothing outside the folder changed, and no list was left beside another plan's drawings. A private platforms.csv comes back with the usual permissions, while the drawings keep theirs.
- The drawings of 579 random halls, measured in Chromium with real fonts, which test/labels.py doesn't do. No label covered another or left its sheet, and no person, seat or platform left the room. The masking hid part of the word "Subtitles" in 19, such as a 9:16 picture on a screen of 6500 x 1100. I had no other viewer to try.
- The same halls with the pictures and stock shuffled, each picture given twice and a sold-out height added, which changed no report. Fewer rows left the front ones alone, and a stock of just what the list says to rent gave the same heights.
- Names with joiners, soft hyphens and direction marks, and numbers and ratios as other countries write them, such as `22.000` and `1,850:1`. None was misread. A name with an invisible right-to-left mark is refused as having control characters.
- 99,600 rows with 10,000 sold-out heights and 100 pictures, all at once, took 5 s.
- The 22 given cases all print what they should, with the right exit codes.

### For the owner to decide
These follow the written rules, but could hurt. They carry on from the list above.

6. **Renting platforms can keep fewer rows than renting none.** In warehouse.json, an empty stock keeps 6 of 13 rows, all on the floor. A stock of just four 600 mm platforms keeps 2. Row 2 needs 13 mm, gets 600 and hides the subtitles from every row behind it. The report says to rent the four, and blames the stock for the rest. Should it warn when leaving out one row would save several?
7. **In the gym as it's given, some staggered seats look straight at a head.** This is item 5 with no typing mistake. A seat to one side looks at the screen at an angle, and not through the gap ahead of it. I took a head as an oval 150 mm wide and 230 high. It then hides the middle of the lowest subtitles' lower edge from 16 of the 127 seats, such as seats 1 to 3 and 9 to 11 of row 4. Should the report mark such seats, or say that it hasn't checked them?
8. **Only README.md says that steps and guard rails aren't planned.** In warehouse.json, row 9 is 1400 mm up, and the rows behind it are removed, so there's an open drop behind its chairs. The report and the drawings don't mention it, and the crew may see only those. Should they carry a warning?
