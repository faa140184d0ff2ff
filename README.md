# sightline

sightline helps a festival's organizer turn a hall into a temporary cinema. You describe the room and the platforms that you can rent. It works out how high each row must be for everyone to read the subtitles, counts the seats, lists the platforms to rent, and draws the room for the crew.

## A small example
This venue is in examples/film-club.json. All lengths are in millimetres.

```json
{
  "name": "Film Club",
  "room": { "length": 9000, "width": 6000, "height": 2800 },
  "screen": { "width": 3000, "height": 1700, "bottom": 1050 },
  "projector": { "distance": 8500, "height": 2700 },
  "people": { "eye_height": 1150, "head_height": 1270 },
  "pictures": [{ "name": "HD", "shape": "16:9" }],
  "rows": { "first": 3500, "width": 4000, "count": 4 },
  "seats": { "width": 500 },
  "platforms": {
    "stock": [
      { "height": 200, "count": 4 },
      { "height": 450, "count": 4 },
      { "height": 800, "count": 4 }
    ]
  }
}
```

From the top of the project, build the program and give it the venue:

```sh
stet build -o tmp/sightline
tmp/sightline examples/film-club.json --out tmp/film-club
```

It prints this report:

```text
Film Club
3 of 4 rows kept, on 4 platforms of 2000 x 1000. All lengths are in mm.
24 seats, 500 wide.

Row  Distance  Needs   Height  Platforms  Seats  Beam margin  Headroom margin
  1      4000      0    floor          0      8          462              700
  2      5000    153      200          2      8          456              500
  3      6000    386      450          2      8          399              250
  4      7000    667  removed          0      0          243             -100

Row 4 is removed: on 800 mm platforms, headroom would be 100 mm short.

Height  To rent  In stock  Rows
   200        2         4  2
   450        2         4  3
```

Row 2 has to be 153 mm up to see over row 1, so it gets the lowest platforms that are high enough, which are 200 mm. Row 4 would have to go on those of 800 mm, where there's no room to stand up, so it's removed.

With `--out`, the program also saves four files in that folder. They replace any earlier ones, but never the venue file.

- `section.svg` shows the room from the side, with its dimensions, the projector, the beam, the sightlines and the platform list.
- `masking.svg` shows the screen's masking for each picture shape.
- `seating.svg` shows the room from above, with its dimensions, the screen, the lens, each row and its platforms, and any seats with their numbers.
- `platforms.csv` says how many platforms of each height to rent, and for which rows. If you ask for spares, `count` includes them, and a last column, `spare`, gives them.

It exits with 0 for a plan, even if rows were removed, 1 for an invalid venue, 2 for a wrong command line or a file that can't be read, and 3 if the output can't be written.

The examples folder also has a warehouse, a school hall and a gym with staggered seats.

## What you must still check on the spot
The plan is worked out from the side, for a level floor, and from your numbers alone.

**Safety**
- **Center aisles, steps and guard rails aren't planned.** If any kept row is raised, the section and the seating drawing warn the crew about the steps and rails, and give the highest kept row's height.
- Check that the rows are deep enough to sit in, since there's no least depth.
- Check the headroom near the projector, which is only as big as you say it is. If you give it no length, only the row under its lens is measured to it.

**The view**
- **Check the view from any seats past the lens.** Rows are raised only to see over people, so the projector may hide the subtitles. The report names the rows from which it might. The projector's top and width aren't known, so a row that's named may be able to see over it or round it.
- Check that no platform's edge hides the subtitles, since that isn't counted either.
- **If seats are staggered, check the view from each seat of the rows that look between heads,** which the report names. A seat to the side may face a head, and nothing works out how much of the screen's width shows between two heads.
- The beam is checked only against seated heads, so someone who stands up may still cast a shadow.

**Whether more rows would fit**
- **Planning from the front may not keep the most rows.** A front row on platforms that are much higher than it needs can hide the subtitles from every row behind it, so renting fewer may keep more.
- When the report says that a removed row would fit on a lower height, it judges that row alone. Saving it may raise or remove those behind it.
- The projector has no width here, so one that's too low removes the whole row.

**The list and the drawings**
- **You may get fewer spares than you asked for, or none.** The only warning is the number in the *Spare* column.
- In the masking drawing, the masking may cover part of the word "Subtitles", as it does for a 9:16 picture on a screen of 6500 x 1100.

## The venue file
A venue is a JSON file. Lengths are whole millimetres, up to a kilometre. Distances are from the screen, and heights are from the floor. A field with no default is required.

| Field | Meaning | Default |
|-|-|-|
| `name` | The title of the report and the drawings | Screening room |
| `room.length`, `.width`, `.height` | From the screen to the back wall, across, and up to the ceiling or its lowest truss | |
| `screen.width`, `.height`, `.bottom` | Its size, and the height of its lower edge | |
| `projector.distance`, `.height` | Where the lens is | |
| `projector.length` | How far its body runs from the lens towards the back wall. It may run past that wall, as in a booth | 0 |
| `projector.drop` | How far its underside is below the lens. For one on a stand this is `projector.height`, which it can't exceed | 0 |
| `projector.clearance` | The gap to keep between a seated head and the beam | 0 |
| `people.eye_height`, `.head_height` | A seated person's eyes and the top of their head, above their platform | |
| `people.shoulder_height` | A seated person's shoulders, above their platform. It can't exceed `people.head_height`, and only staggered seats use it | none, but staggered seats need it |
| `people.headroom` | The space needed to stand up, from a platform to the ceiling or the projector | 2100 |
| `pictures[].name`, `.shape` | A picture shape, such as `"2.39:1"` or `"16:9"` | |
| `pictures[].subtitle_percent` | How far up the picture the subtitles' lower edge is, as a whole percentage | 5 |
| `platforms.stock[].height`, `.count` | A height that can be rented, and how many there are | |
| `platforms.width`, `.depth` | The footprint of one platform | 2000, 1000 |
| `platforms.spares` | How many extra platforms to rent of each height that a kept row stands on, from 0 to 100 | 0 |
| `rows.first` | The distance to the front edge of row 1 | the screen's width |
| `rows.depth` | From one row to the next, which has to be a multiple of `platforms.depth` | one platform |
| `rows.width` | Across a row. It's rounded up to whole platforms | the platforms that fit in the screen's width, at least one |
| `rows.count` | How many rows to try | as many as fit |
| `seats` | Give this to have seats counted and drawn | none |
| `seats.width` | One seat's width | |
| `seats.aisle` | The width to keep clear at each end of every row | 0 |
| `seats.staggered` | Whether even-numbered rows sit between the seats of odd ones | false |

## How rows are planned
From the front, each row gets the lowest available height from which it sees the lowest subtitles over every head in front. The floor is always available, and a platform height is while enough are left for a whole row. People sit halfway along a row's depth, directly behind one another.

If seats are staggered, a row has only to see over the shoulders of the row numbered just before it, and over the heads of every other kept row in front.

A row is removed if no available height is enough, if it lacks headroom, or if a seated head would reach the beam anywhere in the row's depth. It then uses no platforms and blocks nobody, and the rows behind it stay where they are.

A row is under the projector if any of its depth is under the body. Merely touching either end doesn't count. With a length of 0, it's under the projector if the lens is over its depth or its front edge, but not its back edge. Such a row's headroom is measured to the underside, and any other row's to the ceiling.

## How seats are counted
A row is as wide as its whole platforms, even on the floor. It holds as many whole seats as fit between its aisles, side by side and centered. If they're staggered, even-numbered rows hold one fewer. Row numbers count removed rows, which have no seats.

A venue is refused if no seat fits in a row, or fewer than two when they're staggered, or if keeping every row would give more than 10,000.

## Spare platforms
With `platforms.spares` above 0, *To rent* includes the spares, and a *Spare* column says how many they are. The report and the section total both. Spares aren't drawn, and aren't counted in the summary or in a row's *Platforms*.

Spares never change a row or exceed the stock. So if the rows leave too few of a height, it gets only the spares that are left, which may be none. Its *To rent* then equals its *In stock*.

## Reading the report
In the table of rows, *Distance* is from the screen to the eyes, and *Needs* is the exact height that would do. *Beam margin* is what's to spare under the beam, after the clearance. *Headroom margin* is what's to spare after `people.headroom`, under the projector if the row is under it, and otherwise under the ceiling. They're for the lowest available height that gives the view, or for *Needs* if there's none. A row that's wholly behind the lens has no beam margin.

Each removed row has a sentence that says why. If the ceiling is too low as well as the projector, it gives both shortfalls.

If a row is removed from an available height, and a lower one in your stock list would give it the view, clear the beam and leave headroom, its line names the lowest such height, even if its count is 0. It says how many of those the kept rows in front leave, ignoring spares, and how many a row takes.

Up to three warnings follow, in both the report and the section. A row's *sightlines* run from its eyes to the lower edge of each picture's subtitles, and one that just touches something is clear.

1. If any seats are past the lens, you're asked to check their view, and their headroom too if the projector has no length.
2. The projector may hide the subtitles from each kept row whose eyes are behind the lens, and that has a sightline above the underside anywhere along the body, or at the lens if the length is 0. A sightline over the lens counts too.
3. The subtitles show only between heads from each kept row that has a sightline below the top of a kept row's heads in front.

## What's proved
The plan's numbers are proved to follow the rules below, for every venue that's accepted. Reading the file, and putting those numbers into words and drawings, are only tested.

The limits under "What you must still check on the spot" apply to all these rules. In particular, a view is worked out from the side, and only people block it, apart from the warning about the projector.

**Rows**
- Every kept row sees every picture's subtitles over every head in front. If seats are staggered, shoulders take the place of heads for the row numbered just before it, and for no other.
- No lower available height would give it that view. The front rows have first pick of the stock.
- Its seated heads stay under every picture's beam. Someone who stands up may still cast a shadow.
- It has room to stand up all along its depth, under the projector as well as the ceiling.
- A row is removed only if no available height gives it the view, or the lowest that does would break the beam or lack headroom.
- A row is said to have no height with enough platforms left exactly when no available height gives the view.
- A row that's removed from an available height is said to fit on a lower one exactly when one in the stock list would give it the view, clear the beam and leave headroom. It's the lowest that would. What's left of it is your count less the kept rows in front, and is too few for a row. No other row is said to fit.
- The beam and the headroom are each blamed exactly when their margin is negative. The projector is blamed exactly when someone standing up would hit it, even if the ceiling is too low as well.
- *Needs* is the least height that gives the view. Each margin or shortfall is exactly how far the row could rise, or would have to drop, in whole millimetres.

**Warnings about the view**
- The rows that see only between heads are exactly the kept ones with any picture's sightline below any kept row's heads in front. There are none unless seats are staggered.
- The rows from which the projector may hide the subtitles are exactly the kept ones with their eyes behind the lens, and any picture's sightline above the underside at the lens or along the body. So every kept row behind a projector's stand is named.

**Platforms**
- Every raised row is on the list, and each line names just the kept rows on its height.
- Less the spares, each line and the total count exactly the platforms that the rows stand on.
- *In stock* is your number, and *To rent* never exceeds it, even with spares.
- Only a height that a kept row stands on has spares. It has as many as you asked for, or fewer only if all its stock is rented.
- Spares change no row: the same ones are kept, with the same heights, *Needs*, margins, platforms and seats.

**Seats**
- A kept row has as many seats as fit between its aisles, or one fewer if seats are staggered and its number is even. A removed row has none, and the total adds up.
- Seats are side by side, centered to a millimetre, and clear of the aisles and of each other.
- If they're staggered, each seat of an even row is midway between two of an odd row, to a millimetre.
- Unless they're staggered, seats and shoulders change no row's height, *Needs* or margins, and so no platform count.

**Pictures**
- Each picture is as large as the screen allows and centered, to a millimetre, and its masking covers exactly the rest.
- Its subtitles start `subtitle_percent` of the way up it, rounded down to a millimetre.

**The whole plan**
- It's for the room, screen, projector, people, pictures, seats, stock and spares that were read.
- Its rows are laid out as the table above says, on just enough whole platforms to cover them, and fit between the walls.
- Working out the rows and the list always finishes. Given enough memory, it can't overflow or crash, and nor can checking the fields or adding up the totals.

It's also proved that, once its fields have been read, a venue is accepted if all of these hold:
- The screen, the lens and the rows fit in the room, and the projector's drop is no more than its height.
- Rows are a whole number of platforms deep, and no stock height is listed twice.
- Eyes and shoulders are no higher than heads, and heads are no higher than the headroom.
- There's at least one picture, and each has a ratio and is at least a millimetre each way.
- If there are seats, at least one fits in a row, and all the rows hold at most 10,000. Staggered seats need room for two, and a shoulder height. It's proved that any other seats are refused.

## What's only tested
The proofs begin with the file's decoded fields, and end with the plan's numbers. Tests cover the rest.

- Tests check the decoding of the JSON and the ratios, the range of `platforms.spares`, the defaults outside `rows`, and the wording of a refusal.
- They check which row is the first with seats past the lens.
- They check that the report, the drawings and the CSV show the plan faithfully, with a sentence for each removed row that gives its causes, and the line about rails. test/compare_with_model.py reads them back for 2,100 random venues. About half are in round numbers that make ties, about 850 give the projector's length and drop, about 600 have seats, and 400 give `platforms.spares`. It compares every word and number, each object that's drawn to scale and the ends of each dimension with a separate model. That includes each seat in the seating drawing, its place along the row's depth and its number.
- They check that labels can be read. For 1,800 crowded venues, test/labels.py checks that none covers another, leaves the sheet, or lies on the masking or the projector's black symbol, and that "Headroom" is clear of its body and of seated people. It works from Helvetica's letter widths and doesn't render the drawings. It allows a label to cross a line or a wall, and tries shapes only from 9:16 to 4:1. None of its venues has the masking over "Subtitles", though yours may.
- They check that planning takes no longer for a row because there are many in front of it. test/largest.py plans 300,000 rows, and draws 10,000 seats.
- They check that a saved `platforms.csv` belongs to the drawings beside it, even after a crash, a full disk or two runs at once, and that the venue file is never replaced.
- They look for input that makes reading or drawing crash. There, arithmetic that isn't proved to fit is checked at run time.

## Working on the program
`stet test --fix` runs the quick tests. Before a change lands, run `stet prove --thorough` and `stet test --thorough --scripts`. NOTES.md has the rules that must always hold.

In src/, venue_file.stet reads a venue, rows.stet raises its rows, and plan.stet adds up the platforms. The report and the drawings are all made from that plan. To see what's promised of a row, read row_rules.stet. Each module's tests are beside it, and take their venues from sample_venues.tests. The scripts in test/ run the built program.
