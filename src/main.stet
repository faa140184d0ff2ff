import cli
import io
import system
import ./output
import ./plan { Plan }
import ./report
import ./venue_file

// Works out how high each row of a temporary cinema must be for everyone to read the subtitles.
data Options {
  venue: cli.File,  // a JSON file that describes the room
  out: cli.File?,   // save the drawings and the platform list in this folder
}

Options is cli.Cli { venue as "VENUE", out as "-o --out FOLDER" }

table Failure   | exit_code: u8 {
  invalid_venue | 1
  read_failed   | 2
  write_failed  | 3
}

fn Failure.report(self, message: Str) -> u8 {
  io.report(@exit_code, "sightline: {system.unquoted_line(message)}")
}

fn main() -> u8 {
  options = cli.read<Options>("sightline") catch e { return cli.report(e) }
  source = io.read(options.venue.path()) catch e { return Failure.read_failed.report("{e}") }
  venue = venue_file.parse(source) catch e {
    return Failure.invalid_venue.report("{options.venue.text()}: {e.message}")
  }

  plan = Plan(venue)
  if options.out is some(folder) {
    output.save(plan, folder.path(), options.venue.path()) catch e {
      return Failure.write_failed.report("{e}")
    }
  }

  io.with_stdout(print => print(report.text(plan))) catch e {
    return Failure.write_failed.report("{e}")
  }

  0
}
