// These tests run the real main on a simulated machine.
import server/scenarios { CommandResult, run_command }
import ./samples { studio_file }

fn with_tool(scene: fn()) {
  studio = studio_file()
  tall = studio_file([("1100", "2001")])
  files: [(Str, [u8])] = [("studio.json", studio.bytes), ("tall.json", tall.bytes)]
  scenarios.run(main, autostart: false, files: files, scene)
}

const studio_report = """
  Studio
  4 of 4 rows kept, on 6 platforms of 2000 x 1000. All lengths are in mm.

  Row  Distance  Needs  Height  Platforms  Beam margin  Headroom margin
    1      4000      0   floor          0          620             1900
    2      5000    150     150          2          710             1750
    3      6000    324     400          2          700             1500
    4      7000    607     900          2          440             1000

  Height  To rent  In stock  Rows
     150        2         2  2
     400        2         5  3
     900        2         2  4

  """

test "the report is printed" with scenarios {
  with_tool(() => {
    expect run_command("studio.json") == CommandResult { stdout: studio_report }
  })
}

test "a venue that's invalid or missing is refused" with scenarios {
  with_tool(() => {
    expect run_command("tall.json") == CommandResult {
      exit_code: 1,
      stderr: "sightline: tall.json: the top of the screen (4001) exceeds room.height (4000)\n",
    }

    expect run_command("x")
      == CommandResult { exit_code: 2, stderr: "sightline: \"x\": no such file or folder\n" }
  })
}
