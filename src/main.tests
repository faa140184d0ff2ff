// These tests run the real main on a simulated machine.
import server/scenarios { CommandResult, check_concurrent, read_file, run_command, write_file }
import ./sample_venues { cramped_studio, one_picture_hall, studio }
import ./venue { Projector }

fn with_tool(scene: fn()) {
  usual = studio().file()
  tall = studio().set("screen.bottom", 2001).file()
  cramped = cramped_studio().set("name", "Cellar").file()
  files: [(Str, [u8])] = [
    ("studio.json", usual.bytes),
    ("tall.json", tall.bytes),
    ("cramped.json", cramped.bytes),
  ]
  scenarios.run(main, autostart: false, files: files, scene)
}

const studio_report = """
  Studio
  4 of 4 rows kept, on 6 platforms of 2000 x 1000. All lengths are in mm.

  Row  Distance  Needs  Height  Platforms  Beam margin  Headroom margin
    1      4000      0   floor          0          620             1900
    2      5000    150     150          2          710             1750
    3      6000    324     400          2          700             1500
    4      7000    607     900          2          440             1000

  Height  To rent  In stock  Rows
     150        2         2  2
     400        2         5  3
     900        2         2  4

  """

test "the report is printed" with scenarios {
  with_tool(() => {
    expect run_command("studio.json") == CommandResult { stdout: studio_report }
  })
}

const readme: Str = embed "../README.md"
const film_club: Str = embed "../examples/film-club.json"

test "the example in README.md runs as shown" with scenarios {
  with_tool(() => {
    write_file("examples/film-club.json", film_club)
    outcome = run_command("examples/film-club.json --out tmp/film-club")
    expect readme.contains("```json\n{film_club}```")
    expect outcome.exit_code == 0 and readme.contains("```text\n{outcome.stdout}```")
  })
}

test "a venue that's invalid or missing is refused" with scenarios {
  with_tool(() => {
    expect run_command("tall.json") == CommandResult {
      exit_code: 1,
      stderr: "sightline: tall.json: the top of the screen (4001) exceeds room.height (4000)\n",
    }

    expect run_command("missing.json") == CommandResult {
      exit_code: 2,
      stderr: "sightline: \"missing.json\": no such file or folder\n",
    }
  })
}

test "a projector that reaches below the floor is refused" with scenarios {
  with_tool(() => {
    projector = Projector { distance: 5900, height: 1700, drop: 1701 }
    write_file("sunk.json", studio().set("projector", projector).file())
    expect run_command("sunk.json") == CommandResult {
      exit_code: 1,
      stderr: "sightline: sunk.json: projector.drop (1701) exceeds projector.height (1700)\n",
    }
  })
}

test "rows that aren't a whole number of platforms deep are refused" with scenarios {
  with_tool(() => {
    write_file("venue.json", one_picture_hall(rows: 3).set("rows.depth", 900).file())
    expect run_command("venue.json") == CommandResult {
      exit_code: 1,
      stderr: "sightline: venue.json: rows.depth (900) must be a multiple of platforms.depth (1000)\n",
    }
  })
}

fn files_in(folder: Str) -> List<Text?> {
  ["section.svg", "masking.svg", "seating.svg", "platforms.csv"].map(
    name => read_file("{folder}/{name}")
  )
}

test "the drawings and the list are saved in a new folder" with scenarios {
  with_tool(() => {
    expect run_command("studio.json --out plans") == CommandResult { stdout: studio_report }
    expect read_file("plans/section.svg")?.contains("Studio: sightline section") == true
    expect read_file("plans/masking.svg")?.contains("Studio: screen masking") == true
    expect read_file("plans/seating.svg")?.contains("Studio: seating") == true
    expect read_file("plans/platforms.csv") == """
      height_mm,width_mm,depth_mm,count,in_stock,rows
      150,2000,1000,2,2,2
      400,2000,1000,2,5,3
      900,2000,1000,2,2,4

      """
  })
}

test "a folder is the same however its path ends" with scenarios {
  folder = each("plans", "new", "new/hall", ".")
  ending = each("/", "/.", "/./", "/./.", "//.")
  with_tool(() => {
    expect run_command("studio.json -o usual").exit_code == 0
    expect run_command("cramped.json -o plans").exit_code == 0
    write_file("plans/crew.txt", "Load in at 8.\n")

    expect run_command("studio.json --out {folder}{ending}")
      == CommandResult { stdout: studio_report }
    expect files_in(folder) == files_in("usual")
    expect read_file("plans/crew.txt") == "Load in at 8.\n"
  })
}

test "the saved list counts the spares, and gives them in its last column" with scenarios {
  with_tool(() => {
    write_file("spares.json", studio().set("platforms.spares", 2).file())
    expect run_command("spares.json -o plans").exit_code == 0
    expect read_file("plans/platforms.csv") == """
      height_mm,width_mm,depth_mm,count,in_stock,rows,spare
      150,2000,1000,2,2,2,0
      400,2000,1000,4,5,3,2
      900,2000,1000,2,2,4,0

      """
  })
}

test "an empty saved list still has the heading for spares" with scenarios {
  with_tool(() => {
    write_file("flat.json", studio().set("platforms.spares", 2).set("rows.count", 1).file())
    expect run_command("flat.json -o plans").exit_code == 0
    expect read_file("plans/platforms.csv")
      == "height_mm,width_mm,depth_mm,count,in_stock,rows,spare\n"
  })
}

test "too many spares make a venue invalid" with scenarios {
  with_tool(() => {
    write_file("spares.json", studio().set("platforms.spares", 101).file())
    outcome = run_command("spares.json")
    expect outcome.exit_code == 1 and outcome.stdout == ""
    expect outcome.stderr.contains("platforms.spares")
  })
}

test "a venue that's refused leaves the last plan alone" with scenarios {
  with_tool(() => {
    expect run_command("studio.json -o plans").exit_code == 0
    before = files_in("plans")
    expect run_command("tall.json -o plans").exit_code == 1
    expect files_in("plans") == before
  })
}

test "the venue file is never replaced" with scenarios {
  name = each("section.svg", "masking.svg", "seating.svg", "platforms.csv")
  folder = each(".", "./.")
  with_tool(() => {
    write_file(name, studio().file())
    before = files_in(".")
    expect run_command("{name} -o {folder}") == CommandResult {
      exit_code: 3,
      stderr: "sightline: the output would replace the venue file\n",
    }

    expect read_file(name) == studio().file()
    expect files_in(".") == before
  })
}

test "whatever fails, a saved list belongs to the drawings beside it" with scenarios {
  with_tool(() => {
    expect run_command("cramped.json -o new").exit_code == 0
    expect run_command("studio.json -o plans").exit_code == 0
    before = files_in("plans")

    outcome = simulate(() => run_command("cramped.json -o plans"))
    after = files_in("plans")
    if outcome.exit_code == 0 {
      expect after == files_in("new")
    } else if read_file("plans/platforms.csv") is not none {
      expect after == before or after == files_in("new")
    }
  })
}

test "two runs at once don't mix their files" with scenarios {
  folder = each("plans", "plans/.")
  with_tool(() => check_concurrent("studio.json -o plans", "cramped.json -o {folder}"))
}
