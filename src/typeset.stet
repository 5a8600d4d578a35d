// Sets a column of characters with their punctuation and marks. The column's axis is at x = 0, and
// its first character starts at y = 0.
import markup
import ./columns { Column }
import ./edition { Edition, ink }
import ./glyphs { Style }
import ./marking { Marked }
import ./marks { Mark }
import ./symbols { Symbols }

pub const em = 40
const mark_size = 15
const link_size = 24
const gap = 30  // Between two characters there's room for two marks, as in 一レ.
const punctuation = Style { role: "punctuation", size: em, color: ink }

pub data Setting {
  body: Html = "",
  centers: List<Int> = [],  // The y of each character's center.
  bottom: Int = 0,
}

pub fn set_column(marked: Marked, column: Column, supplied: Symbols, edition: Edition) -> Setting {
  var setting = Setting {}
  for at in column.start..column.end {
    character = marked.sentence.characters[at]
    for text in character.before { setting.add_punctuation(text) }
    setting.add_character(character.glyph, edition.character_color(marked.marks[at].is_silent))

    foot = setting.bottom
    below_marks = setting.add_marks(marked.marks[at], supplied, edition)
    for text in character.after {
      // A stop hangs on the right, beside the marks. Anything else has to clear them.
      if glyphs.shape(text) is not :stop { setting.bottom = max(setting.bottom, below_marks) }
      setting.add_punctuation(text)
    }

    setting.bottom = max(foot + gap, setting.bottom + em / 4)
  }

  setting
}

fn Setting.add_character(edit self, glyph: Str, color: Str) {
  center = @bottom + em / 2
  @body.add(glyphs.draw(glyph, 0, center, Style { role: "character", size: em, color }))
  @centers.push(center)
  @bottom += em
}

fn Setting.add_punctuation(edit self, text: Str) {
  (center, advance) = match glyphs.shape(text) {
    :opening => (0, em / 2)
    :stop | :closing => (em / 2, em / 2)
    :upright | :stroke => (em / 2, em)
  }

  @body.add(glyphs.draw(text, 0, @bottom + center, punctuation))
  @bottom += advance
}

// Puts the marks in the gap below the last character, and returns the y where they end.
fn Setting.add_marks(edit self, mark: Mark, supplied: Symbols, edition: Edition) -> Int {
  var y = @bottom
  for symbol in marking.printed(mark, supplied) {
    style = Style { role: "mark", size: mark_size, color: edition.mark_color(symbol.level) }
    @body.add(glyphs.draw(symbol.text, -em / 2 + 5, y + mark_size / 2 + 1, style))
    y += mark_size - 1
  }

  if not mark.is_linked { return y }
  link = supplied.link else panic("words are only linked if there's a symbol for it")
  @body.add(glyphs.draw(link, 0, @bottom + gap / 2, Style {
    role: "link",
    size: link_size,
    color: ink,
  }))

  @bottom + gap
}
