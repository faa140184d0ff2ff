// Saves a plan's files.
import io
import ./masking
import ./plan { Plan }
import ./section

pub fn save(plan: Plan, folder: Path) {
  io.make_folders(folder)
  io.save("{folder}/section.svg", section.draw(plan))
  io.save("{folder}/masking.svg", masking.draw(plan.venue))
}
