# Notes

## Open questions about the spec
None.

## Rules that must always hold
1. Everyone who has a seat can read the subtitles of every picture shape, over every head in front. If seats are staggered, it's over the shoulders of the row numbered just before, and the heads of all the others.
2. No row is higher than it has to be: it gets the lowest available height that gives it that view.
3. Nobody's head is in the projector beam, and everybody who has a seat has room to stand up, under the projector as well as the ceiling.
4. No row is removed without cause, and each one that's removed is reported with its cause. The projector is blamed exactly when it's at fault.
5. I'm never told to rent more platforms than are in stock. So a height gets only the spares that its rows leave, which may be none.
6. Less its spares, the platform list is exactly the platforms drawn under the rows. The report, the section and the saved list give the same numbers.
7. Each picture is as large as the screen allows, and its masking covers all the rest.
8. The same rows are kept, with the same heights, margins and platforms under them, with or without spares, seats that aren't staggered, or a projector's body that no row is under. Spares change no seats either.
9. The seats counted are exactly those drawn. Each is wholly on a kept row, clear of its aisles and of other seats.
10. A kept row is said to see the subtitles only between heads exactly when one of its sightlines is below the top of a kept row's heads in front.
11. I'm told that the projector may hide the subtitles from a kept row exactly when its eyes are behind the lens, and one of its sightlines is above the underside anywhere along the body, or at the lens if the length is 0.
12. A removed row is said to fit on a lower height exactly when it's removed from an available one, and a lower one in my stock list would give it the view, clear the beam and leave headroom.

## Other rules

### The venue file
- A venue is refused if it has an unknown field, lists a stock height twice, has a screen, lens or row outside the room, or has eyes above heads or heads above the headroom. So is a name with control characters, a ratio with more than three decimals in a term, or a picture that would be less than a millimetre wide or high. Nothing is saved then.
- `people.shoulder_height` may be 0, or above the eyes.

### The plan
- Platforms are never stacked.
- A head that just touches the beam is clear, and headroom that's exactly enough will do.
- A sightline ends at the eyes, so the part of the projector's body that's behind them hides nothing from that row.
- Spares that one height lacks aren't made up from another, and the *Spare* column is the only warning. That column and the line under the list are there even if the stock leaves no spares at all.
- A picture's size is rounded down to a millimetre.
- When a picture is centered on the screen, seats in a row, or the rows and the screen in the room, an odd millimetre of what's left over goes to the top, or to the right as you face the screen.

### The section
- The dimension along the rows, as in "13 rows of 1000", spans the removed rows too.
- With a `projector.length` above 0, the body is drawn from its underside up to the lens, and no further than the back wall. The underside's height is dimensioned, even if that's 0. With no length, the projector is a symbol that isn't to scale.
- The headroom is dimensioned for the kept row that has least, or the rearmost if several tie, up to the underside or the ceiling, whichever limits it. That's drawn at the row's back edge. If its label wouldn't be clear there, it moves to the front edge or else further back, with thin lines leading to the back edge.
- "Subtitles" is written above their mark, or below it if the projector's symbol or lens is in the way.
- A removed row's dashed figure is left out if it would go through the ceiling.

### The masking drawing
- A picture's name is shortened to 48 characters.
- "Subtitles" is written above their line, or below it if the picture has no room above.

### The seating drawing
- The screen is at the top. A seat's depth isn't given, so it's drawn square, or three fifths of its row's depth if that's less.
- The drawing grows until its row labels and seat numbers fit. In a room that's over 30 m either way, it grows only if the room then takes at most 8,000 pixels, and otherwise leaves out the labels and numbers that don't fit.
- A seat's number moves forward or back if the lens would cover it.
- The distance to seat 1 is from the row's left end to the seat's left edge. If seats are staggered, it's given for odd and even rows even if none of one kind is kept.
- More than 100,000 platforms are shown as a repeating pattern, which may be too fine to see.

### Saving
- If saving is cut off, the folder may be left without platforms.csv until the next run.
