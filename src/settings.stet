// Reads the symbols from the settings, which are the fields before the first text.
import unicode
import ./fields { Field, Key, Problem }
import ./symbols { Series, Symbol, Symbols }

// A reversal:, link: or level: field, with a symbol for each of its words.
data SymbolLine { field: read Field, symbols: List<Symbol> }

pub fn parse_symbols(settings: [Field]) -> Symbols {
  // All the words are read before any are counted, so the first faulty one in the file is quoted.
  var lines = List<SymbolLine>()
  for field in settings {
    if field.key is not :title { lines.push(parse_line(field)) }
  }

  var chosen = Symbols.textbook()
  if only_symbol(lines, :reversal) is some(reversal) { chosen.reversal = reversal }
  chosen.link = only_symbol(lines, :link)
  var levels = List<Series>()
  for line in take lines {
    if line.field.key is :level { levels.push(line.into_series()) }
  }

  if not levels.is_empty() { chosen.levels = levels }

  if chosen.find_ambiguous() is some(symbol) {
    fail Problem { message: "the symbol {symbol} would have two meanings" }
  }

  chosen
}

fn parse_line(field: Field) -> SymbolLine {
  SymbolLine { field, symbols: unicode.words(field.value).map(word => parse_symbol(word, field)) }
}

// Refuses a word that wouldn't be printed as the symbol that was meant.
fn parse_symbol(word: Str, field: Field) -> Symbol {
  inside = if field.key is :level { in_parentheses(word) } else { none }
  text = inside else word
  if text.char_list().any(c => c is '(' | ')' | '（' | '）') {
    fail field.problem(
      "{word} has a parenthesis, which can only go around one optional symbol in level:"
    )
  }

  // A longer one would lie across the column.
  if field.key is :link and unicode.grapheme_count(text) > 1 {
    fail field.problem("{word} is more than one character, and link: takes a single one")
  }

  Symbol { text, is_optional: inside is not none }
}

// Either parenthesis may be full-width.
fn in_parentheses(word: Str) -> Str? {
  rest = try (word.strip_prefix("(") else word.strip_prefix("（"))
  inside = try (rest.strip_suffix(")") else rest.strip_suffix("）"))
  if inside.is_empty() { none } else { inside }
}

// For a key that takes one line with one symbol. Returns none if it has no line.
fn only_symbol(lines: [SymbolLine], key: Key) -> Text? {
  found = lines.filter(line => line.field.key == key)
  if found.get(1) is some(second) { fail second.field.given_twice() }
  given = try found.first()
  [symbol] = given.symbols else fail given.field.problem("{key.name}: takes one symbol")
  symbol.text
}

fn SymbolLine.into_series(take self) -> Series {
  Series.of(@symbols) else fail @field.problem(
    "level: takes two or more symbols with spaces between them, and the first can't be optional"
  )
}
