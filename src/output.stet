// Saves a plan's files.
import csv
import error
import io
import ./floor_plan
import ./masking
import ./plan { Plan }
import ./section

const section_name = "section.svg"
const masking_name = "masking.svg"
const seating_name = "seating.svg"
const list_name = "platforms.csv"

pub fn save(plan: Plan, folder: Path, input: Path) {
  for name in [section_name, masking_name, seating_name, list_name] {
    if io.is_same_file("{folder}/{name}", input) {
      fail error.other("the output would replace the venue file")
    }
  }

  section_svg = section.draw(plan)
  masking_svg = masking.draw(plan.venue)
  seating_svg = floor_plan.draw(plan)
  _lock = io.Folder.open_or_create(folder).lock()

  // The old list goes first and the new one comes last. So wherever this is cut off, it doesn't
  // leave one plan's list beside another's drawings.
  io.remove("{folder}/{list_name}")
  io.save("{folder}/{section_name}", section_svg)
  io.save("{folder}/{masking_name}", masking_svg)
  io.save("{folder}/{seating_name}", seating_svg)
  io.save("{folder}/{list_name}", platform_list(plan))
}

fn platform_list(plan: Plan) -> Text {
  platforms = plan.venue.platforms
  var writer = csv.Writer.for_programs(',', :lf)
  var headings: List<Text> = ["height_mm", "width_mm", "depth_mm", "count", "in_stock", "rows"]
  if plan.venue.wants_spares() { headings.push("spare") }
  writer.write_row(headings)
  for line in plan.order {
    numbers = [line.height, platforms.width, platforms.depth, line.count, line.in_stock]
    rows = line.row_numbers.map(number => "{number}").join(" ")
    var cells = numbers.map(number => "{number}") + [rows]
    if plan.venue.wants_spares() { cells.push("{line.spares}") }
    writer.write_row(cells)
  }

  writer.take_text()
}
