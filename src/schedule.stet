// The tables under the section: a column below each row, and then the platform list and the notes.
import markup
import ./plan { Plan }
import ./report { OrderColumn }
import ./rows { Row }
import ./sheet { View, line, line_height, margin, text }
import ./text_width

// `bottom` is how far down the sheet its parts reach, and `right` how far across its sentences do.
pub type Schedule {
  pub readonly parts: List<Html>,
  pub readonly bottom: Int,
  pub readonly right: Int,
}

pub fn Schedule.new(view: View, plan: Plan, top: Int) -> Schedule {
  var schedule = Schedule { parts: [], bottom: top, right: margin }
  schedule.add_rows(view, plan)
  schedule.add_order(plan)
  schedule.add_notes(plan)
  schedule
}

// Starts another line of text, and returns its baseline.
fn Schedule.next_line(edit self) -> Int {
  @bottom += line_height
  @bottom - 6
}

fn Schedule.add_rule(edit self, right: Int) {
  @parts.push(line("rule", margin, @bottom, right, @bottom))
}

// The lines of the table that has a column below each row.
table RowFact | heading: Str | class: Str {
  number      | "Row"        | "strong"
  front_edge  | "Front edge" | "quiet"
  needed      | "Needs"      | "quiet"
  height      | "Height"     | "row-height strong"
  platforms   | "Platforms"  | "row-count"
  seats       | "Seats"      | "row-seats"
}

fn RowFact.cell(self, plan: Plan, row: Row) -> Text {
  match self {
    :number => "{row.number}"
    :front_edge => "{plan.venue.row_layout.front_of(row.number)}"
    :needed => "{row.needed}"
    :height => report.height_label(row)
    :platforms => "{plan.platforms_under(row)}"
    :seats => "{plan.seats_in(row)}"
  }
}

fn Schedule.add_rows(edit self, view: View, plan: Plan) {
  facts = RowFact.all.filter(fact => fact != :seats or plan.venue.has_seats())
  var baselines = List<(RowFact, Int)>()
  for fact in facts {
    y = @next_line()
    baselines.push((fact, y))
    @parts.push(text("quiet", margin, y, fact.heading))
    @add_rule(view.x(plan.venue.room.length))
  }

  for row in plan.rows {
    x = view.x(row.distance)
    color = if row.is_kept() { "" } else { " alert" }
    for (fact, y) in baselines {
      @parts.push(text("{fact.class} middle{color}", x, y, fact.cell(plan, row)))
    }
  }
}

fn Schedule.add_order(edit self, plan: Plan) {
  if plan.order.is_empty() { return }

  columns = report.order_columns(plan)
  @bottom += line_height
  @add_order_line("quiet", columns, column => column.heading)
  for item in plan.order {
    @add_order_line("order", columns, column => column.cell(item))
  }

  @add_order_line("strong", columns, column => total(plan, column))
}

fn total(plan: Plan, column: OrderColumn) -> Text? {
  match column {
    :height => "Total"
    :to_rent => "{plan.rental_count()}"
    :spare => "{plan.spare_count()}"
    :in_stock => none
    :rows => ""
  }
}

const order_column_width = 80

fn Schedule.add_order_line(
  edit self,
  class: Str,
  columns: [OrderColumn],
  cell: fn(OrderColumn) -> Text?,
) {
  y = @next_line()
  for index, column in columns {
    words = cell(column) else continue
    left = margin + index * order_column_width
    if column.align is :right {
      @parts.push(text("{class} end", left + order_column_width / 2, y, words))
    } else {
      @parts.push(text(class, left, y, words))
    }
  }

  @add_rule(margin + columns.size * order_column_width)
}

fn Schedule.add_notes(edit self, plan: Plan) {
  @bottom += line_height
  for note in report.notes(plan) { @add_sentence("alert", note) }
  if report.rail_warning(plan) is some(warning) { @add_sentence("alert", warning) }
  if plan.kept_count() < plan.rows.size {
    @add_sentence("quiet", "A dashed figure shows where a removed row would have sat.")
  }

  ratio = plan.venue.lowest_subtitles().shape.ratio
  @add_sentence(
    "quiet",
    "Sightlines run to the lower edge of the lowest subtitles, which are in the {ratio.label()} picture.",
  )
  if plan.venue.is_staggered() {
    @add_sentence(
      "quiet",
      "Seats are staggered, so sightlines pass between the heads of the row directly ahead.",
    )
  }
}

fn Schedule.add_sentence(edit self, class: Str, sentence: Str) {
  y = @next_line()
  @parts.push(text(class, margin, y, sentence))
  @right = max(@right, margin + text_width.of_sentence(sentence, sheet.font_size))
}
