// Saves a plan's files.
import csv
import error
import io
import ./masking
import ./plan { OrderLine, Plan }
import ./seating
import ./section

const section_name = "section.svg"
const masking_name = "masking.svg"
const seating_name = "seating.svg"
const list_name = "platforms.csv"

pub fn save(plan: Plan, folder: Path, input: Path) {
  for name in [section_name, masking_name, seating_name, list_name] {
    if io.is_same_file("{folder}/{name}", input) {
      fail error.other("the output would replace the venue file")
    }
  }

  section_svg = section.draw(plan)
  masking_svg = masking.draw(plan.venue)
  seating_svg = seating.draw(plan)
  _lock = io.Folder.open_or_create(folder).lock()

  // The old list goes first and the new one comes last. So wherever this is cut off, it doesn't
  // leave one plan's list beside another's drawings.
  io.remove("{folder}/{list_name}")
  io.save("{folder}/{section_name}", section_svg)
  io.save("{folder}/{masking_name}", masking_svg)
  io.save("{folder}/{seating_name}", seating_svg)
  io.save("{folder}/{list_name}", platform_list(plan))
}

// Each column's heading is its name.
type ListColumn = height_mm | width_mm | depth_mm | count | in_stock | rows | spare

fn ListColumn.cell(self, plan: Plan, line: OrderLine) -> Text {
  match self {
    :height_mm => "{line.height}"
    :width_mm => "{plan.venue.platforms.width}"
    :depth_mm => "{plan.venue.platforms.depth}"
    :count => "{line.rental_count()}"
    :in_stock => "{line.in_stock}"
    :rows => line.row_numbers.map(number => "{number}").join(" ")
    :spare => "{line.spares}"
  }
}

fn platform_list(plan: Plan) -> Text {
  columns = ListColumn.all.filter(column => column != :spare or plan.venue.wants_spares())
  var writer = csv.Writer.for_programs(',', :lf)
  writer.write_row(columns.map(column => column.name))
  for line in plan.order {
    writer.write_row(columns.map(column => column.cell(plan, line)))
  }

  writer.take_text()
}
