// Finds the characters that an editor names in order:, silent: and kana:.
import unicode
import ./fields { Field }
import ./sentence { Character }

// Where each of a text's characters is, so that a name can be looked up.
pub type Positions { size: Size, by_glyph: Map<Text, List<Size>> }

pub fn Positions.new(text: [Character]) -> Positions {
  var by_glyph = Map<Text, List<Size>>()
  for at, character in text { by_glyph.get_or_insert(character.glyph, []).push(at) }
  Positions { size: text.size, by_glyph }
}

// Returns a position for each of the field's words.
pub fn Positions.find_all(self, field: Field) -> List<Size> {
  unicode.words(field.value).map(name => @find(name, field))
}

// The name is a number, counting from 1, or a character that the text has just once. `field` is
// blamed if it's neither.
pub fn Positions.find(self, name: Str, field: Field) -> Size {
  if parse_number(name) is some(number) {
    if not (1 <= number <= @size) {
      fail field.problem("there's no character {name}, as they're numbered 1 to {@size}")
    }

    return Size(number - 1)
  }

  found = @by_glyph.get(name)
    else fail field.problem("{name} is neither a number nor one character of the text")

  [only] = found else {
    numbers = found.map(at => "{at + 1}").join(" or ")
    fail field.problem("the text has {name} more than once, so give its number: {numbers}")
  }

  only
}

// Takes full-width digits too, but not 一 or ①, which may be characters of the text.
fn parse_number(word: Str) -> Int? {
  if not word.char_list().all(c => c is '0'..='9' | '０'..='９') { return none }
  unicode.nfkc(word).to_int()
}
