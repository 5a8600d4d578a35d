// Reads one sentence from its text:, order:, silent: and kana: fields.
import unicode
import ./characters
import ./fields { Field, Key, Problem, find_once }
import ./kana
import ./positions { Positions }
import ./sentence { Character, Mistake, Sentence }

// `line` is where the sentence's order is given.
pub data Entry { line: Int, sentence: Sentence }

// A block is a text, and the fields that follow it.
pub fn parse(block: [Field]) -> Entry {
  var text = parse_text(block[0])
  order_field = find_once(block, :order) else fail block[0].problem("the text has no order:")

  positions = Positions(text)
  readings = positions.find_all(order_field)
  var silent = List<Size>()
  if find_once(block, :silent) is some(field) { silent = positions.find_all(field) }
  if find_once(block, :kana) is some(field) { add_kana(edit text, field, positions) }

  checked = Sentence(text, readings, silent) catch mistake {
    blamed = find_once(block, key_to_blame(mistake))
    fail Problem { line: blamed?.line, message: mistake.explain(text) }
  }

  Entry { line: order_field.line, sentence: checked }
}

fn parse_text(field: Field) -> List<Character> {
  text = characters.split(field.value)
  if text.is_empty() { fail field.problem("the text has no characters") }
  if text.find_where(character => looks_linked(character)) is some(at) {
    advice = "links are drawn from the order, and needn't be typed"
    fail field.problem("{sentence.name(text, at)} is followed by a dash: {advice}")
  }

  text
}

// A dash that's printed straight below a character would pass for a link.
fn looks_linked(character: Character) -> Bool {
  character.after.first() is some(glyph) and characters.is_dash(glyph)
}

fn add_kana(edit text: List<Character>, field: Field, positions: Positions) {
  for word in unicode.words(field.value) {
    item = kana.parse_item(word) catch e { fail field.problem("the item {word} {e.reason}") }
    at = positions.find(item.name, field)
    if not text[at].kana.is_empty() {
      fail field.problem("{sentence.name(text, at)} is given a second item, {word}")
    }

    text[at].kana = item.kana
  }
}

// The fields of a sentence can each be sound and still disagree. This says whose line is reported.
table key_to_blame(mistake: Mistake) -> Key {
  :silent_with_kana(_) => :kana
  else                 => :order
}
