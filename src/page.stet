// Puts the title and the columns side by side, from right to left, as an SVG picture.
import markup
import unicode
import ./columns { Height }
import ./glyphs { Style }
import ./marking { Marked }
import ./symbols { Symbols }
import ./typeset { em, ink }

const margin = 48
const gutter = 32        // Between columns.
const sentence_gap = 20  // Added to the gutter between sentences.
const title_size = 26
const fonts = "'Noto Serif CJK JP', 'Noto Serif JP', 'Hiragino Mincho ProN', 'Yu Mincho', serif"

// Something tall to put on the page, drawn around x = 0 and from y = 0 to `bottom`.
data Strip { role: Text, body: Html, bottom: Int, gap_before: Int = 0 }

pub fn draw(title: Str?, sentences: [Marked], supplied: Symbols, height: Height) -> Text {
  var strips = List<Strip>()
  if title is some(text) { strips.push(title_strip(text)) }
  for marked in sentences {
    for column in columns.split(marked.marks.size, marked.returns, height) {
      setting = typeset.set_column(marked, column, supplied)
      gap_before = if column.start == 0 and not strips.is_empty() { sentence_gap } else { 0 }
      strips.push(Strip { role: "column", body: setting.body, bottom: setting.bottom, gap_before })
    }
  }

  compose(title else "Classical Chinese with return marks", strips).xml()
}

fn title_strip(title: Str) -> Strip {
  style = Style { role: "title", size: title_size, color: ink }
  var strip = Strip { role: "heading", body: "", bottom: 0 }
  for glyph in unicode.graphemes(title) {
    strip.body.add(glyphs.draw(glyph, 0, strip.bottom + title_size / 2, style))
    strip.bottom += title_size + 6
  }

  strip
}

fn compose(title: Str, strips: [Strip]) -> Html {
  width = 2 * margin - gutter + strips.sum(strip => strip.gap_before + em + gutter)
  height = 2 * margin + (strips.map(strip => strip.bottom).max() else 0)
  var groups = List<Html>(), edge = width - margin
  for strip in strips {
    edge -= strip.gap_before
    groups.push("""
      <g class="{strip.role}" transform="translate({edge - em / 2} {margin})">
      {strip.body}</g>

      """)
    edge -= em + gutter
  }

  """
    <svg xmlns="http://www.w3.org/2000/svg" xml:lang="ja" width="{width}" height="{height}" viewBox="0 0 {width} {height}" font-family="{fonts}" text-anchor="middle">
    <title>{title}</title>
    <rect width="{width}" height="{height}" fill="#fffdf7"/>
    {groups}</svg>

    """
}
