// The kana that go with one character, and how an editor types them.
import unicode

// Each part is as it was typed, and is empty if it was left out.
pub data Kana {
  furigana: Text = "",
  replaces_character: Bool = false,  // The furigana were in square brackets.
  okurigana: Text = "",
  second_reading: Text = "",
}

pub fn Kana.is_empty(self) -> Bool {
  @furigana.is_empty() and @okurigana.is_empty() and @second_reading.is_empty()
}

// An item of a kana: line, such as 未=(いま)ダ/ず. `name` says which character it's for.
pub data Item { name: Text, kana: Kana }

pub table Malformed  | reason: Str {
  no_name            | "has to begin with a character or its number, and then ="
  empty              | "has nothing after its ="
  bad_furigana       | "has to have only kana in its brackets, and close them with the same kind"
  empty_furigana     | "has empty brackets"
  bad_okurigana      | "has to have only kana as its okurigana"
  bad_second_reading | "has to have one or more kana after its /, and nothing else"
}

pub fn parse_item(word: Str) -> Item {
  // The search starts after the first character, since a text can have = as one of its own.
  first = unicode.first_graphemes(word, 1)
  (more, rest) = unicode.split_prefix_where(word[first.size..], c => narrow(c) != '=')
  value = rest.char_list().map(c => "{narrow(c)}").join("")
  parts = value.strip_prefix("=") else fail Malformed.no_name
  Item { name: first + more, kana: parse_parts(parts) }
}

fn parse_parts(parts: Str) -> Kana {
  if parts.is_empty() { fail Malformed.empty }

  (first, second) = parts.cut('/')
  var kana = Kana { okurigana: first, replaces_character: first.starts_with("[") }
  if first.starts_with("(") or kana.replaces_character {
    (inside, some(after)) = first[1..].cut_text(if kana.replaces_character { "]" } else { ")" })
      else fail Malformed.bad_furigana
    if inside.is_empty() { fail Malformed.empty_furigana }
    kana.furigana = inside
    kana.okurigana = after
  }

  if not is_all_kana(kana.furigana) { fail Malformed.bad_furigana }
  if not is_all_kana(kana.okurigana) { fail Malformed.bad_okurigana }
  if second is some(reading) {
    if reading.is_empty() or not is_all_kana(reading) { fail Malformed.bad_second_reading }
    kana.second_reading = reading
  }

  kana
}

table narrow(typed: Char) -> Char {
  '＝'       => '='
  '（'       => '('
  '）'       => ')'
  '［'       => '['
  '］'       => ']'
  '\u{ff0f}' => '/'  // The full-width slash.
  else       => typed
}

fn is_all_kana(text: Str) -> Bool {
  text.char_list().all(c => c is 'ぁ'..='ゖ' | 'ァ'..='ヶ' | 'ー')
}

// Each katakana is 0x60 places after its hiragana. ー is both.
pub fn to_hiragana(kana: Str) -> Text {
  var hiragana = ""
  for c in kana.chars {
    code = if c is 'ァ'..='ヶ' { Int(c) - 0x60 } else { Int(c) }
    hiragana.push_char(Char.of(u32(code)) else panic("every hiragana is a Char"))
  }

  hiragana
}
