// What the drawings share. Objects are written in millimetres with y up, so that the SVG holds
// their exact sizes. Words and dimensions are written in the sheet's pixels, with y down.
import markup
import ./text_width

const style: Html = embed "style.html"

pub const margin = 36
pub const header_height = 84
pub const line_height = 21
const wall_thickness = 7
const lens_radius = 4

// These are the sizes in style.html.
pub const font_size = 13
const title_font_size = 24

// The header's usual height has room for one caption.
pub fn header_bottom(captions: [Text]) -> Int { header_height + (captions.size - 1) * line_height }

pub fn document(title: Str, captions: [Text], body_width: Int, height: Int, body: [Html]) -> Text {
  width = max(body_width, 2 * margin + text_width.of_name(title, title_font_size))
  var header: List<Html> = [text("title", margin, 48, title)]
  for index, caption in captions {
    header.push(text("quiet", margin, 72 + index * line_height, caption))
  }

  svg: Html = """
    <svg xmlns="http://www.w3.org/2000/svg" width="{width}" height="{height}" viewBox="0 0 {width} {height}">
    <title>{title}</title>
    {style}{rect("paper", 0, 0, width, height)}{header}{body}</svg>

    """
  svg.xml()
}

pub fn text(class: Str, x: Int, y: Int, words: Str) -> Html {
  "<text class='{class}' x='{x}' y='{y}'>{words}</text>\n"
}

pub fn line(class: Str, x1: Int, y1: Int, x2: Int, y2: Int) -> Html {
  "<line class='{class}' x1='{x1}' y1='{y1}' x2='{x2}' y2='{y2}'/>\n"
}

pub fn rect(class: Str, x: Int, y: Int, width: Int, height: Int) -> Html {
  "<rect class='{class}' x='{x}' y='{y}' width='{width}' height='{height}'/>\n"
}

// Places objects on the sheet. Their origin is at `left` and `base`, and `scale` is pixels per mm.
pub data View { left: Int, base: Int, scale: F64 }

pub fn pixels(length: Int, scale: F64) -> Int {
  (F64(length) * scale).round().to_int() else panic("a scale is finite")
}

pub fn View.x(self, distance: Int) -> Int { @left + pixels(distance, @scale) }

pub fn View.y(self, height: Int) -> Int { @base - pixels(height, @scale) }

pub fn View.to_scale(self, objects: [Html]) -> Html {
  "<g class='to-scale' transform='translate({@left} {@base}) scale({@scale} {-@scale})'>\n{objects}</g>\n"
}

// An empty room of this size, with its corner at the origin.
pub fn View.walls(self, across: Int, up: Int) -> List<Html> {
  top = @y(up)
  width = @x(across) - @left
  height = @base - top
  [
    rect(
      "wall",
      @left - wall_thickness,
      top - wall_thickness,
      width + 2 * wall_thickness,
      height + 2 * wall_thickness,
    ),
    rect("room", @left, top, width, height),
  ]
}

pub fn View.lens(self, across: Int, up: Int) -> Html {
  "<circle class='projector' cx='{@x(across)}' cy='{@y(up)}' r='{lens_radius}'/>\n"
}

pub fn View.lens_area(self, across: Int, up: Int) -> Area {
  (x, y) = (@x(across), @y(up))
  Area {
    left: x - lens_radius,
    top: y - lens_radius,
    right: x + lens_radius,
    bottom: y + lens_radius,
  }
}

// One link in a chain of dimensions. `prefix` goes before its length, as in "Throw 19200".
// A length of 0 is left out, unless `shows_zero` is set. `has_label_in_front` puts the label before
// the span starts, where no line crosses it.
pub data Span {
  length: Int,
  prefix: Text,
  shows_zero: Bool = false,
  has_label_in_front: Bool = false,
}

pub fn Span.new(length: Int, prefix: Str = "") -> Span { Span { length, prefix } }

pub fn Span.of_rows(count: Int, depth: Int) -> Span {
  Span(count * depth, "{count.with_noun("row", "rows")} of {depth} =")
}

// A chain that runs right from `start`, `offset` pixels below the height that it measures at.
pub fn View.dimensions_across(
  self,
  height: Int,
  offset: Int,
  spans: [Span],
  start: Int = 0,
) -> Html {
  "<g transform='translate({@x(start)} {@y(height)})'>\n{chain(spans, @scale, offset)}</g>\n"
}

// A chain that runs up from `start`, `offset` pixels right of the distance that it measures at.
pub fn View.dimensions_up(self, distance: Int, offset: Int, spans: [Span], start: Int = 0) -> Html {
  "<g transform='translate({@x(distance)} {@y(start)}) rotate(-90)'>\n{chain(spans, @scale, offset)}</g>\n"
}

// Part of the sheet, in pixels.
pub data Area { left: Int, top: Int, right: Int, bottom: Int }

// Areas that touch count too.
pub fn Area.overlaps(self, other: Area) -> Bool {
  @left <= other.right and other.left <= @right and @top <= other.bottom and other.top <= @bottom
}

pub fn Area.is_clear_of(self, others: [Area]) -> Bool { not others.any(other => @overlaps(other)) }

pub fn Area.moved_right(self, offset: Int) -> Area {
  Area { ..self, left: @left + offset, right: @right + offset }
}

// How far a label's baseline, and the top of its letters, are from its dimension's line.
const label_baseline = 6
const label_top = 16

// Where `dimensions_across` puts the label of a single span.
pub fn View.label_across(self, height: Int, offset: Int, span: Span) -> Area {
  (from, to) = label_ends(span, @scale)
  y = @y(height) + offset
  Area { left: @left + from, top: y - label_top, right: @left + to, bottom: y - label_baseline }
}

// Where `dimensions_up` puts the label of a single span, with no offset.
pub fn View.label_up(self, distance: Int, span: Span, start: Int) -> Area {
  (from, to) = label_ends(span, @scale)
  (x, y) = (@x(distance), @y(start))
  Area { left: x - label_top, top: y - to, right: x - label_baseline, bottom: y - from }
}

fn label_ends(span: Span, scale: F64) -> (Int, Int) {
  var label = span.label(0, pixels(span.length, scale))
  label.keep_after(0)

  // These labels begin with a word, whose letters may be wider than an average character.
  reach = label.half_width() + 3
  (label.middle - reach, label.middle + reach)
}

fn chain(spans: [Span], scale: F64, y: Int) -> List<Html> {
  var parts: List<Html> = [tick(0, y)], labels = List<Label>(), covered = 0
  for index, span in spans {
    if span.length == 0 and not span.shows_zero { continue }
    start = pixels(covered, scale)
    covered += span.length
    end = pixels(covered, scale)
    parts += [line("dimension", start, y, end, y), tick(end, y)]

    // At either end of the chain, a label that's wider than its span moves outward.
    var label = span.label(start, end)
    if span.has_label_in_front {
      label.keep_before(start)
    } else if index == spans.size - 1 {
      label.keep_after(start)
    } else if index == 0 {
      label.keep_before(end)
    }

    labels.push(label)
  }

  spread_out(edit labels)
  parts + labels.map(label => text("measure", label.middle, y - label_baseline, label.words.trim()))
}

// A dimension's words, and how far along the chain they're centered.
type Label { words: Text, middle: Int }

fn Span.label(self, start: Int, end: Int) -> Label {
  Label { words: "{@prefix} {@length}", middle: (start + end) / 2 }
}

fn Label.half_width(self) -> Int { text_width.of_dimension(@words) / 2 }

fn Label.keep_after(edit self, x: Int) { @middle = max(@middle, x + @half_width()) }

fn Label.keep_before(edit self, x: Int) { @middle = min(@middle, x - @half_width()) }

// The central label stays where it is, and the others make room for it.
fn spread_out(edit labels: [Label]) {
  central = labels.size / 2
  for i in reverse 0..central {
    labels[i].keep_before(labels[i + 1].middle - labels[i + 1].half_width())
  }

  for i in central + 1..labels.size {
    labels[i].keep_after(labels[i - 1].middle + labels[i - 1].half_width())
  }
}

// The slash at the end of a dimension, and the line that leads to it from the object.
fn tick(x: Int, y: Int) -> Html {
  Html.join([line("rule", x, 0, x, y), line("dimension", x - 4, y + 4, x + 4, y - 4)])
}
