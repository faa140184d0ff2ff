# Notes

## Open questions about the spec
- **What happens to a row that no platform in stock is high enough for?** The spec removes rows only for the beam and for headroom. This one is removed and reported too, with the height that it needs, since its seats couldn't read the subtitles. Platforms are never stacked.
- **Who gets a height that runs short?** Rows are served from the front. A height is available while enough of it is left for a whole row, and after that a row gets the next height up.
- **Is the beam checked against seated or standing people?** Seated. To keep standing people out of it too, set `projector.clearance`.
- **Where do the rows go?** The spec doesn't list them among the inputs. So they fill the room unless the organizer says otherwise.
- **May rows sit under or behind the projector?** Yes, with a warning. The spec gives the projector a position but no size, so whether it takes from their view or headroom isn't checked. Move the school hall's lens to 5900 from the screen and 1700 up, and row 2 is kept with a headroom margin of 1100, though the lens is only 1500 above its platform. The alternative is to remove such a row, or to ask for the projector's size.
- **Can a platform block the view?** Only heads are checked, as the spec says. A row could lose the subtitles behind its own front edge, but only on a platform that's more than two eye heights above them. The alternative is to remove it.
- **Is there a least row depth?** No. A `platforms.depth` of 1, meant as a metre, gives thousands of rows 1 mm deep. The alternative is to refuse rows too shallow for a chair.

## Rules that must always hold
1. Everyone who has a seat can read the subtitles of every picture shape, over every head in front.
2. No row is higher than it has to be: it gets the lowest available height that gives it that view.
3. Nobody's head is in the projector beam, and everybody has room to stand up under the ceiling.
4. No row is removed without cause, and each one that's removed is reported with its cause.
5. I'm never told to rent more platforms than are in stock.
6. The platform list is exactly what the drawing shows.
7. Each picture is as large as the screen allows, and its masking covers all the rest.

## Other rules
- A sightline that just touches a head is clear. So is a head that just touches the beam, and headroom that's exactly enough.
- A picture's size and its subtitle line are rounded down to a millimetre. An odd millimetre of masking goes to the top or the right.
- A venue is refused if it has an unknown field, lists a stock height twice, has a screen, lens or row outside the room, or has eyes above heads or heads above the headroom. Nothing is saved then.
- A name with control characters is refused, and so is a picture that would be less than a millimetre wide or high.
- A ratio's terms have at most three decimals.
- If saving is cut off, the folder may be left without platforms.csv until the next run. The venue file is never replaced.
- The masking drawing shortens a picture's name to 48 characters. It writes "Subtitles" above their line, or below it if the picture has no room above.
- The section's dimension along the rows, as in "13 rows of 1000", spans the removed rows too.
- The section dimensions the headroom at the back of the highest kept row, or the rearmost if several tie. It leaves out a removed row's dashed figure if that would go through the ceiling.
