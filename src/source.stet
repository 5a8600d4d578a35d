// Turns the fields of the editor's file into symbols and sentences.
import unicode
import ./characters
import ./fields { Field, Key, Problem }
import ./kana
import ./sentence { Character, Sentence }
import ./symbols { Series, Symbol, Symbols }

// The fields before the first text are settings, which hold for the whole page.
pub data Source { title: Text?, symbols: Symbols, entries: List<Entry> }

// `line` is where the sentence's order is given.
pub data Entry { line: Int, sentence: Sentence }

pub fn parse(input: [u8]) -> Source {
  var settings = List<Field>(), blocks = List<List<Field>>()
  for field in fields.parse(input) {
    match field.key {
      :title | :reversal | :link | :level => {
        if not blocks.is_empty() {
          fail field.problem("{field.key.name}: has to come before the first text:")
        }

        settings.push(field)
      }
      :text => blocks.push([field])
      :order | :silent | :kana => {
        edit block =
          blocks.last() else fail field.problem("{field.key.name}: has to follow a text:")
        block.push(field)
      }
    }
  }

  if blocks.is_empty() {
    fail Problem { message: "there's no text: line in the input" }
  }

  Source {
    title: find_once(settings, :title)?.value,
    symbols: parse_symbols(settings),
    entries: blocks.map(block => parse_entry(block)),
  }
}

fn find_once(block: [Field], key: Key) -> Field? {
  found = block.filter(field => field.key == key)
  if found.get(1) is some(second) { fail second.problem("{key.name}: is given twice") }
  found.first()
}

fn parse_symbols(settings: [Field]) -> Symbols {
  // This goes in the file's order, so that it's the first faulty word that's quoted.
  for field in settings {
    if field.key is :title { continue }
    for word in unicode.words(field.value) { check_symbol(word, field) }
  }

  var chosen = Symbols.textbook()
  if find_once(settings, :reversal) is some(field) { chosen.reversal = parse_symbol(field) }
  if find_once(settings, :link) is some(field) { chosen.link = parse_symbol(field) }
  levels = settings.filter(field => field.key == :level).map(field => parse_series(field))
  if not levels.is_empty() { chosen.levels = levels }

  if chosen.find_ambiguous() is some(symbol) {
    fail Problem { message: "the symbol {symbol} would have two meanings" }
  }

  chosen
}

// Refuses a word that wouldn't be printed as the symbol that was meant.
fn check_symbol(word: Str, field: Field) {
  symbol = if field.key is :level { in_parentheses(word) else word } else { word }
  if symbol.char_list().any(c => c is '(' | ')' | '（' | '）') {
    fail field.problem(
      "{word} has a parenthesis, which can only go around one optional symbol in level:"
    )
  }

  // A longer one would lie across the column.
  if field.key is :link and unicode.grapheme_count(word) > 1 {
    fail field.problem("{word} is more than one character, and link: takes a single one")
  }
}

fn parse_symbol(field: Field) -> Text {
  [symbol] =
    unicode.words(field.value) else fail field.problem("{field.key.name}: takes one symbol")
  symbol
}

fn parse_series(field: Field) -> Series {
  listed = unicode.words(field.value).map(word => {
    inside = in_parentheses(word)
    Symbol { text: inside else word, is_optional: inside is not none }
  })

  Series.of(listed) else fail field.problem(
    "level: takes two or more symbols with spaces between them, and the first can't be optional"
  )
}

// Either parenthesis may be full-width.
fn in_parentheses(word: Str) -> Str? {
  rest = try (word.strip_prefix("(") else word.strip_prefix("（"))
  inside = try (rest.strip_suffix(")") else rest.strip_suffix("）"))
  if inside.is_empty() { none } else { inside }
}

// A block is a text, and the fields that follow it.
fn parse_entry(block: [Field]) -> Entry {
  var text = characters.split(block[0].value)
  if text.is_empty() { fail block[0].problem("the text has no characters") }
  if text.find_where(character => looks_linked(character)) is some(at) {
    advice = "links are drawn from the order, and needn't be typed"
    fail block[0].problem("{sentence.name(text, at)} is followed by a dash: {advice}")
  }

  order_field = find_once(block, :order) else fail block[0].problem("the text has no order:")

  var places = Map<Text, List<Size>>()
  for at, character in text { places.get_or_insert(character.glyph, []).push(at) }
  order = parse_positions(order_field, text.size, places)
  var silent = List<Size>()
  if find_once(block, :silent) is some(field) { silent = parse_positions(field, text.size, places) }

  kana_field = find_once(block, :kana)
  if kana_field is some(field) { add_kana(edit text, field, places) }

  checked = Sentence(text, order, silent) catch mistake {
    fail Problem {
      line: if mistake is :silent_with_kana(_) { kana_field?.line } else { order_field.line },
      message: mistake.explain(text),
    }
  }

  Entry { line: order_field.line, sentence: checked }
}

// A dash that's printed straight below a character would pass for a link.
fn looks_linked(character: Character) -> Bool {
  character.after.first() is some(glyph) and characters.is_dash(glyph)
}

fn add_kana(edit text: List<Character>, field: Field, places: Map<Text, List<Size>>) {
  for word in unicode.words(field.value) {
    item = kana.parse_item(word) catch e { fail field.problem("the item {word} {e.reason}") }
    at = parse_position(item.name, field, text.size, places)
    if not text[at].kana.is_empty() {
      fail field.problem("{sentence.name(text, at)} is given a second item, {word}")
    }

    text[at].kana = item.kana
  }
}

fn parse_positions(field: Field, size: Size, places: Map<Text, List<Size>>) -> List<Size> {
  unicode.words(field.value).map(word => parse_position(word, field, size, places))
}

// The word is a number, counting from 1, or a character that the text has just once.
fn parse_position(word: Str, field: Field, size: Size, places: Map<Text, List<Size>>) -> Size {
  if parse_number(word) is some(number) {
    if not (1 <= number <= size) {
      fail field.problem("there's no character {word}, as they're numbered 1 to {size}")
    }

    return Size(number - 1)
  }

  found = places.get(word)
    else fail field.problem("{word} is neither a number nor one character of the text")

  [only] = found else {
    numbers = found.map(at => "{at + 1}").join(" or ")
    fail field.problem("the text has {word} more than once, so give its number: {numbers}")
  }

  only
}

// Takes full-width digits too, but not 一 or ①, which may be characters of the text.
fn parse_number(word: Str) -> Int? {
  if not word.char_list().all(c => c is '0'..='9' | '０'..='９') { return none }
  unicode.nfkc(word).to_int()
}
