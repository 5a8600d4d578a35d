// Splits a line of text into the characters that an editor counts.
import unicode
import ./sentence { Character }

// Spaces are dropped. An opening bracket goes with the next character, and other punctuation with
// the one before. A variation selector or a combining mark stays part of its character.
pub fn split(text: Str) -> List<Character> {
  var characters = List<Character>(), pending = List<Text>()
  for word in unicode.words(text) {
    for glyph in unicode.graphemes(word) {
      if not category_of(glyph).label.starts_with("P") {
        characters.push(Character { glyph, before: replace(edit pending, []) })
        continue
      }

      if is_opening(glyph) or characters.is_empty() or not pending.is_empty() {
        pending.push(glyph)
      } else {
        characters[characters.size - 1].after.push(glyph)
      }
    }
  }

  if edit characters.last() is some(last) { last.after.append(pending) }
  characters
}

// Quotation marks such as “ and ” count as brackets.
pub fn is_opening(glyph: Str) -> Bool {
  category_of(glyph) is :open_punctuation | :initial_punctuation
}

pub fn is_closing(glyph: Str) -> Bool {
  category_of(glyph) is :close_punctuation | :final_punctuation
}

pub fn is_dash(glyph: Str) -> Bool { category_of(glyph) is :dash_punctuation }

fn category_of(glyph: Str) -> unicode.Category { unicode.category(glyph.char_list()[0]) }
