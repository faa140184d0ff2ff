// Venues for the tests.
import ./venue { Venue }
import ./venue_file

// Its numbers are easy to work with by hand. The subtitle line is level with eyes on the floor, and
// the eyes are 4, 5, 6 and 7 m from the screen. Each row takes two platforms.
const studio_json = """
  \{
    "name": "Studio",
    "room": \{"length": 10000, "width": 6000, "height": 4000},
    "screen": \{"width": 4000, "height": 2000, "bottom": 1100},
    "projector": \{"distance": 10000, "height": 3500},
    "people": \{"eye_height": 1200, "head_height": 1320},
    "pictures": [\{"name": "Wide", "shape": "2:1"}],
    "rows": \{"first": 3500, "count": 4},
    "platforms": \{"stock": [
      \{"height": 600, "count": 2},
      \{"height": 150, "count": 2},
      \{"height": 400, "count": 5},
      \{"height": 900, "count": 2}
    ]}
  }
  """

// A piece of a venue's file, and the text that replaces it.
pub type Change = (Text, Text)

fn changed(original: Str, changes: [Change]) -> Text {
  var source: Text = original
  for (before, after) in changes {
    if source.count(before) != 1 { panic("a change has to match exactly once") }
    source = source.replace(before, after)
  }

  source
}

// Changes that add seats with these fields, and a shoulder height.
pub fn with_seats(fields: Str) -> Change { (`"pictures"`, "\"seats\": \{{fields}}, \"pictures\"") }

pub fn with_shoulders(height: Int) -> Change {
  (`"eye_height"`, "\"shoulder_height\": {height}, \"eye_height\"")
}

pub fn with_spares(count: Int) -> Change { (`"stock"`, "\"spares\": {count}, \"stock\"") }

pub fn studio_file(changes: [Change] = []) -> Text { changed(studio_json, changes) }

pub fn studio(changes: [Change] = []) -> Venue { venue_file.parse(studio_file(changes)) }

const warehouse_json: [u8] = embed "../examples/warehouse.json"

pub fn warehouse() -> Venue { venue_file.parse(warehouse_json) }

const gym_json: Str = embed "../examples/gym.json"

pub fn gym(changes: [Change] = []) -> Venue { venue_file.parse(changed(gym_json, changes)) }

const school_hall_json: Str = embed "../examples/school-hall.json"

// The example with other fields for its projector. Its rows are 1000 deep, and start at 4000.
pub fn school_hall(projector: Str, rows: Int, changes: [Change] = []) -> Venue {
  with_rows = "\"rows\": \{\"count\": {rows}}, \"people\""
  hall = changed(school_hall_json, [
    (`"distance": 6000, "height": 3200`, projector),
    (`"people"`, with_rows),
  ])
  venue_file.parse(changed(hall, changes))
}
