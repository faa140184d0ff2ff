// Fits a picture shape on the screen, which settles its masking and where its subtitles are.
import ./units { Length, PositiveLength, max_length }

// `bottom` is the height of the screen's lower edge above the floor.
pub data Screen { width: PositiveLength, height: PositiveLength, bottom: Length }

pub fn Screen.top(self) -> Int { @bottom + @height }

// A picture's width to its height.
pub data Ratio { width: RatioTerm, height: RatioTerm }
pub type RatioTerm = Int where 1 <= it <= 1_000_000_000
type Thousandths = Decimal(3)

// Reads a ratio such as "16:9" or "2.39:1". Its terms are kept in thousandths.
pub fn Ratio.read(text: Str) -> Ratio? {
  (width, some(height)) = text.cut(':') else return none
  Ratio { width: try read_term(width), height: try read_term(height) }
}

fn read_term(text: Str) -> RatioTerm? { RatioTerm.of((try Thousandths.read(text.trim())).units) }

pub fn Ratio.label(self) -> Text { "{term_label(@width)}:{term_label(@height)}" }

fn term_label(term: RatioTerm) -> Text { Thousandths.units(term).text().without_trailing_zeros() }

pub type Percent = Int where 0 <= it <= 100

// `subtitle_percent` is how far up the picture the subtitles' lower edge is.
pub data Shape { name: Text, ratio: Ratio, subtitle_percent: Percent }

// How much of the screen is covered, from each of its edges.
pub data Masking { left: Length, right: Length, top: Length, bottom: Length }

// The height of a point on the screen above the floor.
pub type Level = Int where 0 <= it <= 2 * max_length

pub data Picture {
  shape: Shape,
  width: Length,
  height: Length,
  masking: Masking,
  bottom: Level,
  subtitle_line: Level,
}

pub fn Picture.top(self) -> Int { @bottom + @height }

pub fn Screen.fit(self, shape: Shape) -> Picture {
  claim result.shape == shape

  // The picture fills the screen one way, and is within a millimetre of its shape the other way.
  claim (result.width == @width
      and result.height == @width * shape.ratio.height / shape.ratio.width)
    or (result.height == @height
      and result.width == @height * shape.ratio.width / shape.ratio.height)

  // The masking covers all the rest of the screen, and none of the picture, which is centered.
  claim result.masking.left + result.width + result.masking.right == @width
  claim result.masking.bottom + result.height + result.masking.top == @height
  claim 0 <= result.masking.right - result.masking.left <= 1
  claim 0 <= result.masking.top - result.masking.bottom <= 1
  claim result.bottom == @bottom + result.masking.bottom
  claim result.top() + result.masking.top == @bottom + @height

  // The subtitle line is never above the subtitles' true lower edge, so whoever sees it sees all of
  // the letters. It's less than a millimetre below that edge.
  claim (result.subtitle_line - result.bottom) * 100 <= result.height * shape.subtitle_percent
  claim (result.subtitle_line + 1 - result.bottom) * 100 > result.height * shape.subtitle_percent

  // The subtitles never start on the masking.
  claim result.bottom <= result.subtitle_line <= result.bottom + result.height

  ratio = shape.ratio
  fills_width = @width * ratio.height <= @height * ratio.width
  width = if fills_width { @width } else { @height * ratio.width / ratio.height }
  height = if fills_width { @width * ratio.height / ratio.width } else { @height }
  left = (@width - width) / 2
  below = (@height - height) / 2
  Picture {
    shape,
    width,
    height,
    masking: Masking {
      left,
      right: @width - width - left,
      top: @height - height - below,
      bottom: below,
    },
    bottom: @bottom + below,
    subtitle_line: @bottom + below + height * shape.subtitle_percent / 100,
  }
}
