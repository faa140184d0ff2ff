// Guesses how many pixels wide some text will be, since only the viewer knows its font. The guesses
// differ because each kind of text has its own characters, and its own cost of guessing too high.
import unicode

// An organizer's name may be all of the widest letters, or in any script, and too high a guess only
// widens the sheet. So this allows for a W in each place, which is about as wide as it's high.
pub fn of_name(name: Str, font_size: Int) -> Int { unicode.display_width(name) * font_size }

// The program's own sentences are ASCII, and so long that `of_name` would leave much of the sheet
// empty. On average, their letters are about half as wide as they're high.
pub fn of_sentence(sentence: Str, font_size: Int) -> Int { sentence.size * font_size / 2 }

// A dimension's label is in the `measure` style. Too high a guess would push it away from its span,
// so this takes an average character, and adds a gap on each side.
pub fn of_dimension(label: Str) -> Int {
  (per_character, gap) = (6, 4)
  label.size * per_character + 2 * gap
}

// A seat's number is in the `seat-number` style. It has to fit on its seat, and has no narrow
// characters to even it out. So this takes a whole digit, and adds a gap on each side.
pub fn of_seat_number(number: Int) -> Int {
  (per_digit, gap) = (7, 2)
  "{number}".size * per_digit + 2 * gap
}
