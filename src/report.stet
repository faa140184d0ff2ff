// Puts a plan into words.
import unicode
import ./plan { OrderLine, Plan }
import ./rows { Row }
import ./seats { Seats }
import ./sightlines

pub fn text(plan: Plan) -> Text {
  var sections: List<Text> = ["{plan.venue.name}\n{summary(plan).join("\n")}\n", row_table(plan)]
  remarks = notes(plan)
  if not remarks.is_empty() { sections.push(remarks.join("\n") + "\n") }
  if not plan.order.is_empty() { sections.push(order_table(plan)) }
  sections.join("\n")
}

// The lines below the title.
pub fn summary(plan: Plan) -> List<Text> {
  layout = plan.venue.seat_layout else return [rows_line(plan)]
  [rows_line(plan), seats_line(plan, layout.seats)]
}

fn rows_line(plan: Plan) -> Text {
  rows = plan.rows.size.with_noun("row", "rows")
  platforms = plan.platforms_under_rows().with_noun("platform", "platforms")
  footprint = "{plan.venue.platforms.width} x {plan.venue.platforms.depth}"
  "{plan.kept_count().with_commas()} of {rows} kept, on {platforms} of {footprint}. All lengths are in mm."
}

fn seats_line(plan: Plan, seats: Seats) -> Text {
  staggered = if seats.staggered { ", staggered" } else { "" }
  "{plan.seat_count().with_noun("seat", "seats")}, {seats.width} wide{staggered}."
}

// A sentence for each removed row, and then any warnings.
pub fn notes(plan: Plan) -> List<Text> {
  var sentences = plan.rows.filter(row => not row.is_kept()).map(row => removal(plan, row))

  // The organizer has to judge whether the projector blocks a view, and if its length isn't given,
  // whether it's over more rows than its lens is.
  if sightlines.first_past_lens(plan) is some(number) {
    unchecked = if plan.venue.projector.has_body() { "view" } else { "view and headroom" }
    sentences.push(
      "From row {number} on, seats are past the lens. Check that the projector is clear of their {unchecked}."
    )
  }

  if named_rows(sightlines.through_projector(plan)) is some(named) {
    sentences.push("The projector may hide the subtitles from {named}.")
  }

  if named_rows(sightlines.between_heads(plan)) is some(named) {
    sentences.push(
      "The subtitles show only between heads from {named}. Check the view from each seat."
    )
  }

  sentences
}

fn named_rows(numbers: [Int]) -> Text? {
  match numbers {
    [] => none
    [number] => "row {number}"
    else => "rows {number_list(numbers)}"
  }
}

// This is for the crew, so it goes on the section and the seating drawing, and not in the report.
pub fn rail_warning(plan: Plan) -> Text? {
  highest = try plan.order.last()
  "Steps and guard rails aren't planned. The highest row is {highest.height} mm up."
}

fn removal(plan: Plan, row: Row) -> Text {
  var faults = List<Text>()
  if row.beam_margin is some(margin) and row.breaks_beam() {
    how = if plan.venue.projector.clearance == 0 { "into" } else { "too near" }
    faults.push("heads would be {-margin} mm {how} the beam")
  }

  if row.lacks_headroom() { faults.push(headroom_fault(row)) }

  cause = match row.platform {
    some(0) => "on the floor, {faults.join(" and ")}"
    some(height) => "on {height} mm platforms, {faults.join(" and ")}"
    none if faults.is_empty() => shortage(row)
    none => "{shortage(row)}. Even with them, {faults.join(" and ")}"
  }

  sentence = "Row {row.number} is removed: {cause}."
  fit = row.lower_fit else return sentence
  per_row = plan.venue.row_layout.platforms_per_row()
  "{sentence} It would fit on {fit.height} mm platforms, but the stock has {fit.left} left and it takes {per_row}."
}

fn headroom_fault(row: Row) -> Text {
  if not row.blames_projector() { return "headroom would be {-row.headroom_margin} mm short" }

  var fault = "headroom under the projector would be {-row.headroom_margin} mm short"
  if row.ceiling_margin < 0 {
    fault.add(" ({-row.ceiling_margin} mm short under the ceiling)")
  }

  fault
}

fn shortage(row: Row) -> Text {
  "no height of {row.needed} mm or more has enough platforms left"
}

table RowColumn   | heading: Str {
  number          | "Row"
  distance        | "Distance"
  needed          | "Needs"
  height          | "Height"
  platforms       | "Platforms"
  seats           | "Seats"
  beam_margin     | "Beam margin"
  headroom_margin | "Headroom margin"
}

fn RowColumn.cell(self, plan: Plan, row: Row) -> Text {
  match self {
    :number => "{row.number}"
    :distance => "{row.distance}"
    :needed => "{row.needed}"
    :height => height_label(row)
    :platforms => "{plan.platforms_under(row)}"
    :seats => "{plan.seats_in(row)}"
    :beam_margin => if row.beam_margin is some(margin) { "{margin}" } else { "-" }
    :headroom_margin => "{row.headroom_margin}"
  }
}

fn row_table(plan: Plan) -> Text {
  columns = RowColumn.all.filter(column => column != :seats or plan.venue.has_seats())
  var lines: List<List<Text>> = [columns.map(column => column.heading)]
  for row in plan.rows { lines.push(columns.map(column => column.cell(plan, row))) }
  unicode.format_table(lines, List.filled(columns.size, unicode.Align.right))
}

pub fn height_label(row: Row) -> Text {
  match row.height() {
    some(0) => "floor"
    some(height) => "{height}"
    none => "removed"
  }
}

// The platform list has these columns in both the report and the section.
pub table OrderColumn | heading: Str | align: unicode.Align {
  height              | "Height"     | :right
  to_rent             | "To rent"    | :right
  spare               | "Spare"      | :right
  in_stock            | "In stock"   | :right
  rows                | "Rows"       | :left
}

pub fn order_columns(plan: Plan) -> List<OrderColumn> {
  OrderColumn.all.filter(column => column != :spare or plan.venue.wants_spares())
}

pub fn OrderColumn.cell(self, line: OrderLine) -> Text {
  match self {
    :height => "{line.height}"
    :to_rent => "{line.rental_count()}"
    :spare => "{line.spares}"
    :in_stock => "{line.in_stock}"
    :rows => number_list(line.row_numbers)
  }
}

fn order_table(plan: Plan) -> Text {
  columns = order_columns(plan)
  var lines: List<List<Text>> = [columns.map(column => column.heading)]
  for line in plan.order { lines.push(columns.map(column => column.cell(line))) }

  list = unicode.format_table(lines, columns.map(column => column.align))
  if columns.has(:spare) { "{list}{rental_line(plan)}\n" } else { list }
}

fn rental_line(plan: Plan) -> Text {
  platforms = plan.rental_count().with_noun("platform", "platforms")
  "Rent {platforms}, {plan.spare_count().with_commas()} of them spare."
}

fn number_list(numbers: [Int]) -> Text { numbers.map(number => "{number}").join(", ") }
