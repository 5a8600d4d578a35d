// Draws single glyphs of vertical text. Each is placed by its own coordinates, since programs that
// show SVG differ in how well they support vertical writing.
import markup
import unicode

// How a glyph of a horizontal Japanese font has to be set in a column.
pub type Shape =
  | upright
  | stop     // It moves from the bottom left of its square to the top right.
  | opening  // It's turned, and then fills the bottom half of its square.
  | closing  // It's turned, and then fills the top half.
  | stroke   // It's turned, and fills the square.

// These run along the line of text as a dash does, though Unicode doesn't class them as dashes.
const other_strokes = "ーｰ…‥−~～⎯─━═┄┅┈┉╌╍"

pub fn shape(text: Str) -> Shape {
  [c] = text.char_list() else return :upright
  if c is '、' | '。' | '，' | '．' { return :stop }
  if c is '︗' | '︘' | '︱'..='﹈' { return :upright }  // These forms are already vertical.
  if other_strokes.contains(text) { return :stroke }
  match unicode.category(c) {
    :open_punctuation => :opening
    :close_punctuation => :closing
    :dash_punctuation => :stroke
    else => :upright
  }
}

// `role` becomes the element's class.
pub data Style { role: Str, size: Int, color: Str }

// Draws text in the square whose center is at (x, y), and shrinks it if it's too wide for that.
pub fn draw(text: Str, x: Int, y: Int, style: Style) -> Html {
  size = (style.size * 2).ceil_div(max(unicode.display_width(text), 2))
  center = y + bracket_offset(text, size)
  baseline = center + size * 38 / 100  // A Japanese font has 88% of its square above the baseline.
  shift = size * 6 / 10  // This takes a stop across its square to the opposite corner.
  transform = match shape(text) {
    :upright => ""
    :stop => "translate({shift} {-shift})"
    :opening | :closing | :stroke => "rotate(90 {x} {center})"
  }

  element: Html = """
    <text class="{style.role}" x="{x}" y="{baseline}" font-size="{size}" fill="{style.color}">{text}</text>
    """

  if transform.is_empty() { "{element}\n" } else { "<g transform=\"{transform}\">{element}</g>\n" }
}

// A half-width bracket would be in the middle of its square, so it's moved into the half that a
// full-width one fills.
fn bracket_offset(text: Str, size: Int) -> Int {
  if unicode.display_width(text) > 1 { return 0 }
  match shape(text) {
    :opening => size / 4
    :closing => -size / 4
    :upright | :stop | :stroke => 0
  }
}
