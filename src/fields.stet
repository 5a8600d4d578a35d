// Reads the editor's file as lines of the form "key: value".
import unicode

pub type Key = title | reversal | link | level | text | order | silent | kana
pub data Field { line: Int, key: Key, value: Text }

// Something that the editor has to put right. Lines count from 1.
pub data Problem { line: Int? = none, message: Text }

pub fn Field.problem(self, message: Str) -> Problem { Problem { line: @line, message } }

// The problem with the second field of a key that can only be given once.
pub fn Field.given_twice(self) -> Problem { @problem("{@key.name}: is given twice") }

pub fn find_once(fields: [Field], key: Key) -> read Field? {
  first = try fields.find_where(field => field.key == key)
  if fields[first + 1..].first_where(field => field.key == key) is some(second) {
    fail second.given_twice()
  }

  fields[first]
}

// Skips blank lines, and comments that begin with #.
pub fn parse(input: [u8]) -> List<Field> {
  var fields = List<Field>(), line = 0
  for bytes in input.split('\n') {
    line += 1
    decoded = bytes.utf8() else fail Problem { line, message: "the line isn't UTF-8" }
    content = unicode.trim(decoded.trim_prefix("\u{feff}"))
    if content.starts_with("#") {
      check_comment(line, content)
    } else if not content.is_empty() {
      fields.push(parse_field(line, content))
    }
  }

  fields
}

// The comment has been trimmed, so any line break in it has more than white space after it.
fn check_comment(line: Int, comment: Str) {
  for c in comment.chars {
    if c is '\r' | '\u{b}' | '\u{c}' | '\u{85}' | '\u{2028}' | '\u{2029}' {
      reason = "which some editors show as the end of a line"
      fail Problem { line, message: "the comment goes on after {code_of(c)}, {reason}" }
    }
  }
}

fn code_of(c: Char) -> Text { "U+{Int(c).hex(4).upper_ascii()}" }

fn parse_field(line: Int, content: Str) -> Field {
  if find_unprintable(content) is some(c) {
    fail Problem { line, message: "{code_of(c)} can't be printed" }
  }

  // A Japanese keyboard gives the full-width colon.
  (name, rest) = unicode.split_prefix_where(content, c => c != ':' and c != '：')
  key = Key.from_name(unicode.trim(name)) else fail unknown_key(line)
  value = rest.strip_prefix(":") else rest.strip_prefix("：") else fail unknown_key(line)
  Field { line, key, value: unicode.trim(value) }
}

fn unknown_key(line: Int) -> Problem {
  keys = Key.all.map(key => "{key.name}:").join(" ")
  Problem { line, message: "a line has to begin with one of {keys}" }
}

fn find_unprintable(content: Str) -> Char? {
  var previous = ' '
  for c in content.chars {
    if is_unprintable(c) and not selects_variant(previous, c) { return c }
    previous = c
  }

  none
}

// SVG can't hold most of these. The rest are invisible, so they'd throw the editor's count off, or
// make a mark that nobody can see.
fn is_unprintable(c: Char) -> Bool {
  c != '\t'
    and (unicode.category(c) is :control | :format
      or unicode.is_default_ignorable(c)
      or c is '\u{2800}' | '\u{fffc}' | '\u{fffe}' | '\u{ffff}')
}

// A variation selector is part of the character before it. After a space, a key's colon or an
// optional symbol's parenthesis, it would be printed by itself.
fn selects_variant(base: Char, c: Char) -> Bool {
  c is '\u{fe00}'..='\u{fe0f}' | '\u{e0100}'..='\u{e01ef}'
    and not (base.is_space()
      or is_unprintable(base)
      or unicode.category(base).label.starts_with("P"))
}
