import ./sample_venues { studio, warehouse }

test "each shape is drawn in its place on the screen" {
  svg = draw(warehouse().venue())
  expect svg.count("<rect class='masking' x='0' y='0' width='6400' height='3200'/>") == 4
  expect svg.contains("<rect class='picture' x='0' y='261' width='6400' height='2677'/>")
  expect svg.contains("Mask 262 at the top and 261 at the bottom.")
  expect svg.contains("<rect class='picture' x='1000' y='0' width='4400' height='3200'/>")
  expect svg.contains("Mask 1000 at the left and 1000 at the right.")
}

// The dimensions across the screen from the left, and then up it from the bottom.
fn measures(svg: Str) -> List<Text> {
  svg.lines()
    .filter(part => part.starts_with("<text class='measure'"))
    .filter_map(part => "{(try part.cut('>').1).cut('<').0}")
}

// The screen is 4000 x 2000, and 1100 above the floor.
test "a wide picture and its subtitles are measured from above the bottom masking" {
  svg = draw(studio().set("pictures[0].shape", "3:1").venue())
  expect measures(svg) == ["4000", "333", "1333", "334"]
  expect svg.contains("<line class='subtitle-line' x1='0' y1='399' x2='4000' y2='399'/>")
  expect svg.contains(">Above the floor: picture 1433 to 2766, subtitles from 1499.<")
}

test "a narrow picture and its subtitles are measured between the side masking" {
  svg = draw(studio().set("pictures[0].shape", "2:3").venue())
  expect measures(svg) == ["1333", "1333", "1334", "2000"]
  expect svg.contains("<line class='subtitle-line' x1='1333' y1='100' x2='2666' y2='100'/>")
  expect svg.contains(">Mask 1333 at the left and 1334 at the right.<")
}

test "a picture that fills the screen has no masking to dimension" {
  svg = draw(studio().venue())
  expect svg.contains("No masking is needed.")
  expect svg.count("<text class='measure'") == 2
}

test "names can't become markup" {
  svg = draw(studio().set("name", "Q&A </title>").set("pictures[0].name", "<script>").venue())
  expect svg.contains("<title>Q&amp;A &lt;/title&gt;: screen masking</title>")
  expect not svg.contains("<script>")
}

test "a long name is shortened, and keeps its ratio" {
  (name, shown) = each(("W".repeat(48), "W".repeat(48)), ("W".repeat(49), "W".repeat(47) + "…"))
  expect draw(studio().set("pictures[0].name", name).venue()).contains(">{shown} (2:1)<")
}

// The baseline of the word "Subtitles", in pixels below the top of the screen, which is 240 high.
fn subtitles_label_depth(percent: Int) -> Int? {
  strip = studio().set("pictures[0].shape", "4:1").set("pictures[0].subtitle_percent", percent)
  svg = draw(strip.venue())
  label = try svg.lines().first_where(part => part.ends_with(">Subtitles</text>"))
  (try (try label.cut_text("y='").1).cut('\'').0.to_int()) - sheet.header_height - above_screen
}

// The picture is from 60 to 180 pixels down, and the letters are 10 high.
test "subtitles at the top of the picture aren't labelled in black on the masking" {
  expect subtitles_label_depth(each(0, 85, 95, 100)) is some(depth) and 70 <= depth <= 180
}
