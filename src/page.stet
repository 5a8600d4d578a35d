// Puts the title and the columns side by side, from right to left, as an SVG picture.
import markup
import unicode
import ./columns { Height }
import ./edition { Edition, ink, paper }
import ./glyphs { Style }
import ./guides
import ./marking { Marked }
import ./symbols { Symbols }
import ./typeset { Reach }

const margin = 48
const gutter = 32        // Between columns.
const sentence_gap = 20  // Added to the gutter between sentences.
const title_size = 26
const title_gap = 6  // Between its characters.
const fonts = "'Noto Serif CJK JP', 'Noto Serif JP', 'Hiragino Mincho ProN', 'Yu Mincho', serif"

// Something tall to put on the page, drawn around x = 0 and from y = 0 to `bottom`.
data Strip { role: Text, body: Html, bottom: Int, gap_before: Int = 0 }

pub data Format { edition: Edition, height: Height, is_exercise: Bool = false }

pub fn draw(title: Str?, sentences: [Marked], supplied: Symbols, format: Format) -> Text {
  // Every column gets as much room as the widest, so that they're evenly spaced.
  var strips = List<Strip>(), widest = Reach {}
  if title is some(text) { strips.push(title_strip(text)) }
  for full in sentences {
    marked = if format.is_exercise { full.as_exercise() } else { full }
    split = columns.split(marked.marks.size, marked.returns, format.height)
    var drawings =
      split.map(column => typeset.draw_column(marked, column, supplied, format.edition))
    var reach = typeset.reach(marked.sentence.characters)
    if format.edition is :beginner { reach = guides.add(marked, split, reach, edit drawings) }

    widest = Reach { left: max(widest.left, reach.left), right: max(widest.right, reach.right) }
    for index, drawing in take drawings {
      gap_before = if index == 0 and not strips.is_empty() { sentence_gap } else { 0 }
      strips.push(Strip { role: "column", body: drawing.body, bottom: drawing.bottom, gap_before })
    }
  }

  compose(title else "Classical Chinese with return marks", strips, widest).xml()
}

fn title_strip(title: Str) -> Strip {
  style = Style { role: "title", size: title_size, color: ink }
  var strip = Strip { role: "heading", body: "", bottom: 0 }
  for glyph in unicode.graphemes(title) {
    strip.body.add(glyphs.draw(glyph, 0, strip.bottom + title_size / 2, style))
    strip.bottom += title_size + title_gap
  }

  strip
}

fn compose(title: Str, strips: [Strip], reach: Reach) -> Html {
  pitch = reach.left + reach.right + gutter
  width = 2 * margin - gutter + strips.sum(strip => strip.gap_before + pitch)
  height = 2 * margin + (strips.map(strip => strip.bottom).max() else 0)
  var groups = List<Html>(), edge = width - margin
  for strip in strips {
    edge -= strip.gap_before
    groups.push("""
      <g class="{strip.role}" transform="translate({edge - reach.right} {margin})">
      {strip.body}</g>

      """)
    edge -= pitch
  }

  """
    <svg xmlns="http://www.w3.org/2000/svg" xml:lang="ja" width="{width}" height="{height}" viewBox="0 0 {width} {height}" font-family="{fonts}" text-anchor="middle">
    <title>{title}</title>
    <rect width="{width}" height="{height}" fill="{paper}"/>
    {groups}</svg>

    """
}
