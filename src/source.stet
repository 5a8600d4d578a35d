// Turns the fields of the editor's file into symbols and sentences.
import unicode
import ./characters
import ./fields { Field, Problem, find_once }
import ./kana
import ./positions { Positions }
import ./sentence { Character, Sentence }
import ./settings
import ./symbols { Symbols }

// The fields before the first text are settings, which hold for the whole page.
pub data Source { title: Text?, symbols: Symbols, entries: List<Entry> }

// `line` is where the sentence's order is given.
pub data Entry { line: Int, sentence: Sentence }

pub fn parse(input: [u8]) -> Source {
  var setting_fields = List<Field>(), blocks = List<List<Field>>()
  for field in fields.parse(input) {
    match field.key {
      :title | :reversal | :link | :level => {
        if not blocks.is_empty() {
          fail field.problem("{field.key.name}: has to come before the first text:")
        }

        setting_fields.push(field)
      }
      :text => blocks.push([field])
      :order | :silent | :kana => {
        edit block =
          blocks.last() else fail field.problem("{field.key.name}: has to follow a text:")
        block.push(field)
      }
    }
  }

  if blocks.is_empty() {
    fail Problem { message: "there's no text: line in the input" }
  }

  Source {
    title: find_once(setting_fields, :title)?.value,
    symbols: settings.parse_symbols(setting_fields),
    entries: blocks.map(block => parse_entry(block)),
  }
}

// A block is a text, and the fields that follow it.
fn parse_entry(block: [Field]) -> Entry {
  var text = characters.split(block[0].value)
  if text.is_empty() { fail block[0].problem("the text has no characters") }
  if text.find_where(character => looks_linked(character)) is some(at) {
    advice = "links are drawn from the order, and needn't be typed"
    fail block[0].problem("{sentence.name(text, at)} is followed by a dash: {advice}")
  }

  order_field = find_once(block, :order) else fail block[0].problem("the text has no order:")

  positions = Positions(text)
  order = positions.find_all(order_field)
  var silent = List<Size>()
  if find_once(block, :silent) is some(field) { silent = positions.find_all(field) }

  kana_field = find_once(block, :kana)
  if kana_field is some(field) { add_kana(edit text, field, positions) }

  checked = Sentence(text, order, silent) catch mistake {
    fail Problem {
      line: if mistake is :silent_with_kana(_) { kana_field?.line } else { order_field.line },
      message: mistake.explain(text),
    }
  }

  Entry { line: order_field.line, sentence: checked }
}

// A dash that's printed straight below a character would pass for a link.
fn looks_linked(character: Character) -> Bool {
  character.after.first() is some(glyph) and characters.is_dash(glyph)
}

fn add_kana(edit text: List<Character>, field: Field, positions: Positions) {
  for word in unicode.words(field.value) {
    item = kana.parse_item(word) catch e { fail field.problem("the item {word} {e.reason}") }
    at = positions.find(item.name, field)
    if not text[at].kana.is_empty() {
      fail field.problem("{sentence.name(text, at)} is given a second item, {word}")
    }

    text[at].kana = item.kana
  }
}
