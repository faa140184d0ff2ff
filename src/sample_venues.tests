// Venues for the tests. A test takes one and names each field that it changes, as in
// `studio().set("screen.bottom", 1900).plan()`. The result is read as any organizer's file is.
import json { Json }
import ./plan { Plan }
import ./seats { Seats }
import ./units { Length, PositiveLength }
import ./venue { Stock, Venue }
import ./venue_file

const studio_json = """
  \{
    "name": "Studio",
    "room": \{"length": 10000, "width": 6000, "height": 4000},
    "screen": \{"width": 4000, "height": 2000, "bottom": 1100},
    "projector": \{"distance": 10000, "height": 3500},
    "people": \{"eye_height": 1200, "head_height": 1320},
    "pictures": [\{"name": "Wide", "shape": "2:1"}],
    "rows": \{"first": 3500, "count": 4},
    "platforms": \{"stock": [
      \{"height": 600, "count": 2},
      \{"height": 150, "count": 2},
      \{"height": 400, "count": 5},
      \{"height": 900, "count": 2}
    ]}
  }
  """

const warehouse_json: Str = embed "../examples/warehouse.json"
const gym_json: Str = embed "../examples/gym.json"
const school_hall_json: Str = embed "../examples/school-hall.json"

// Its numbers are easy to work with by hand. The subtitle line is level with eyes on the floor, and
// the eyes are 4, 5, 6 and 7 m from the screen. The rows are 0, 150, 400 and 900 up, and each takes
// two platforms.
pub fn studio() -> Sample { Sample(studio_json) }

// Row 4 lacks a millimetre of headroom, and is removed.
pub fn cramped_studio() -> Sample { studio().set("people.headroom", 3101) }

pub fn warehouse() -> Sample { Sample(warehouse_json) }

// Its seats are staggered.
pub fn gym() -> Sample { Sample(gym_json) }

// The example, with its lens near the back wall. Its rows are 1000 deep, and start at 4000.
pub fn school_hall(rows: Int) -> Sample {
  Sample(school_hall_json).set("projector.distance", 12600).set("rows.count", rows)
}

// The school hall, with only its 1.85:1 picture.
pub fn one_picture_hall(rows: Int) -> Sample { school_hall(rows).without("pictures[1]") }

// The school hall, with this many platforms of each height up to 1000.
pub fn stocked_hall(rows: Int, count: Size = 10) -> Sample {
  stock = [200, 400, 600, 800, 1000].map(height => Stock { height, count })
  school_hall(rows).set("platforms.stock", stock)
}

// A venue file, which needn't be valid.
pub type Sample { fields: json.Tree }

fn Sample.new(source: Str) -> Sample { Sample { fields: tree_of(source) } }

pub fn Sample.file(self) -> Text { @fields.json() }

pub fn Sample.venue(self) -> Venue { venue_file.parse(@file()) }

pub fn Sample.plan(self) -> Plan { Plan(@venue()) }

// Adds or replaces a field, such as "people.headroom" or "pictures[0].shape".
pub fn Sample.set<T: Json>(take self, field: Str, value: T) -> Sample {
  @set_json(field, json.encode(value))
}

pub fn Sample.set_json(take self, field: Str, source: Str) -> Sample {
  if not @fields.put_at(path_of(field), tree_of(source)) { panic("the file has no such place") }
  self
}

pub fn Sample.without(take self, field: Str) -> Sample {
  if @fields.remove_at(path_of(field)) is none { panic("the file has no such field") }
  self
}

// Lists this many of one height, and leaves the other heights alone.
pub fn Sample.with_stock(take self, height: PositiveLength, count: Size) -> Sample {
  stock = @stock_except(height) + [Stock { height, count }]
  @set("platforms.stock", stock)
}

pub fn Sample.without_stock(take self, height: Int) -> Sample {
  stock = @stock_except(height)
  @set("platforms.stock", stock)
}

pub fn Sample.with_staggered_seats(
  take self,
  width: PositiveLength = 500,
  aisle: Length = 0,
  shoulder_height: Int = 1000,
) -> Sample {
  seats = Seats { width, aisle, staggered: true }
  @set("seats", seats).set("people.shoulder_height", shoulder_height)
}

fn Sample.stock_except(self, height: Int) -> List<Stock> {
  @fields.at("platforms").at("stock").decode<List<Stock>>().filter(stock => stock.height != height)
}

fn tree_of(source: Str) -> json.Tree { json.Tree.read_json(source) else panic("that isn't JSON") }

const between_names = ascii_set(".[]")

fn path_of(field: Str) -> List<Str> {
  field.split_in(between_names).filter(name => not name.is_empty())
}
