// Draws a column of characters with their punctuation, marks and kana. The column's axis is at
// x = 0, and its first character starts at y = 0.
import markup
import ./columns { Column }
import ./edition { Edition, ink }
import ./glyphs { Style }
import ./kana { Kana }
import ./marking { Marked }
import ./marks { Mark }
import ./sentence { Character }
import ./symbols { Symbols }

const em = 40  // The side of a character's square.
const mark_size = 15
const link_size = 24
const kana_size = 14

const gap = 30          // Between two characters there's room for two marks, as in 一レ.
const min_gap = em / 4  // Below kana or punctuation that run on past that room.

// Marks are centered a little inside the character's left edge. The first is just clear of its
// foot, and the second is closed up, so that both end within the gap.
const mark_x = -em / 2 + 5
const mark_drop = 1
const mark_pitch = mark_size - 1

// This far from the axis, kana clear the marks as well as the character.
const kana_x = em / 2 + 10

const punctuation = Style { role: "punctuation", size: em, color: ink }

// What has been drawn of one column.
pub data Drawing {
  body: Html = "",
  centers: List<Int> = [],  // The y of each character's center.
  bottom: Int = 0,
}

// How far a column's drawing reaches on each side of its axis.
pub data Reach { left: Int = em / 2, right: Int = em / 2 }

// How far any column of these characters reaches, before guides are added.
pub fn reach(characters: [Character]) -> Reach {
  var reach = Reach {}
  for character in characters {
    if not (character.kana.furigana.is_empty() and character.kana.okurigana.is_empty()) {
      reach.right = kana_x + kana_size / 2
    }

    if character.is_read_twice() { reach.left = kana_x + kana_size / 2 }
  }

  reach
}

pub fn draw_column(marked: Marked, column: Column, supplied: Symbols, edition: Edition) -> Drawing {
  var drawing = Drawing {}
  for at in column.start..column.end {
    character = marked.sentence.characters[at]
    for text in character.before { drawing.add_punctuation(text) }
    drawing.add_character(character.glyph, edition.character_color(marked.marks[at].is_silent))

    foot = drawing.bottom
    below_marks = drawing.add_marks(marked.marks[at], supplied, edition)
    drawing.add_kana(character.kana)
    for text in character.after {
      // A stop hangs on the right, beside the marks. Anything else has to clear them.
      if glyphs.shape(text) is not :stop { drawing.bottom = max(drawing.bottom, below_marks) }
      drawing.add_punctuation(text)
    }

    drawing.bottom = max(foot + gap, drawing.bottom + min_gap)
  }

  drawing
}

fn Drawing.add_character(edit self, glyph: Str, color: Str) {
  center = @bottom + em / 2
  @body.add(glyphs.draw(glyph, 0, center, Style { role: "character", size: em, color }))
  @centers.push(center)
  @bottom += em
}

// Puts kana beside the last character, and moves down past any that run on below it.
fn Drawing.add_kana(edit self, kana: Kana) {
  top = @bottom - em
  below_furigana = @stack_kana("furigana", kana.furigana, kana_x, top)
  okurigana_top = max(below_furigana, @bottom - kana_size)
  right_end = @stack_kana("okurigana", kana.okurigana, kana_x, okurigana_top)
  left_end = @stack_kana("second_reading", kana.second_reading, -kana_x, top)
  @bottom = max(@bottom, max(left_end, right_end))
}

// Returns the y where they end.
fn Drawing.stack_kana(edit self, role: Str, text: Str, x: Int, top: Int) -> Int {
  var y = top
  for c in text.chars {
    @body.add(glyphs.draw("{c}", x, y + kana_size / 2, Style { role, size: kana_size, color: ink }))
    y += kana_size
  }

  y
}

fn Drawing.add_punctuation(edit self, text: Str) {
  (center, advance) = match glyphs.shape(text) {
    :opening => (0, em / 2)
    :stop | :closing => (em / 2, em / 2)
    :upright | :stroke => (em / 2, em)
  }

  @body.add(glyphs.draw(text, 0, @bottom + center, punctuation))
  @bottom += advance
}

// Puts the marks in the gap below the last character, and returns the y where they end.
fn Drawing.add_marks(edit self, mark: Mark, supplied: Symbols, edition: Edition) -> Int {
  var y = @bottom
  for symbol in supplied.printed(mark) {
    style = Style { role: "mark", size: mark_size, color: edition.mark_color(symbol.level) }
    @body.add(glyphs.draw(symbol.text, mark_x, y + mark_drop + mark_size / 2, style))
    y += mark_pitch
  }

  if not mark.is_linked { return y }
  link = supplied.link else panic("words are only linked if there's a symbol for it")
  @body.add(glyphs.draw(link, 0, @bottom + gap / 2, Style {
    role: "link",
    size: link_size,
    color: ink,
  }))

  @bottom + gap
}
