import unicode
import ./samples { problem_in }

test "each text starts a sentence, and the textbook's symbols are the default" {
  source = parse("text: 読書\norder: 2 1\ntext: 一二\norder: 二 一")
  expect source.entries.map(entry => entry.sentence.marked_order) == [[1, 0], [1, 0]]
  expect source.title is none and source.symbols == Symbols.textbook()
}

test "any colon, space, parenthesis or digit may be full-width" (widened: [Bool; 64]) {
  narrow = "link: ―\nlevel: 上 (中) (次) 下\ntext: 不為児孫買美田而已矣\norder: 3 4 2 6 7 5 1\nsilent: 8 9 10"
  var mixed = "", count = 0
  for c in narrow.chars {
    var typed = c
    if c is ' ' | ':' | '(' | ')' | '0'..='9' {
      if widened[count] {
        typed = if c == ' ' { '\u{3000}' } else { full_width(c) }
      }

      count += 1
    }

    mixed.push_char(typed)
  }

  expect parse(mixed) == parse(narrow)
}

fn full_width(c: Char) -> Char { Char.of(u32(Int(c) + 0xfee0)) else panic("it's ASCII") }

test "a field that's missing, repeated or misplaced is reported" {
  expect problem_in("") == "there's no text: line in the input"
  expect problem_in("order: 1") == "1: order: has to follow a text:"
  expect problem_in("text: 学\ntext: 習\norder: 1") == "1: the text has no order:"
  expect problem_in("text: 。\norder:") == "1: the text has no characters"
  expect problem_in("text: 学\norder: 1\norder: 1") == "3: order: is given twice"
  expect problem_in("text: 学\norder: 1\nlink: -") == "3: link: has to come before the first text:"
}

test "a symbol that's invisible is refused" {
  expect problem_in("reversal: \u{3164}\ntext: 読書\norder: 2 1") == "1: U+3164 can't be printed"
}

// Each place where something that's printed by itself can be given, with @ standing for it.
const slots: List<Text> = [
  "reversal: @\ntext: 学\norder: 1",
  "reversal:@\ntext: 学\norder: 1",
  "link：@\ntext: 学\norder: 1",
  "level: a @\ntext: 学\norder: 1",
  "level: a\t@@\ntext: 学\norder: 1",
  "level: a (@)\ntext: 学\norder: 1",
  "text: 学\u{3000}@\norder: 2 1",
  "text:@学\norder: 2 1",
]

test "nothing that Unicode calls invisible can be a symbol or a character" {
  slot = each(slots)
  expect problem_in(slot.replace("@", "字")) == "none"
  for code in 0..=0x10ffff {
    if Char.of(u32(code)) is some(c) and unicode.is_default_ignorable(c) {
      expect problem_in(slot.replace("@", "{c}"))
        == "1: U+{code.hex(4).upper_ascii()} can't be printed"
    }
  }
}

test "a variation selector may choose the form of a character or a symbol" {
  selector = each("\u{fe00}", "\u{fe0f}", "\u{e0100}", "\u{e01ef}")
  source = parse("reversal: ∨{selector}\ntext: 葛{selector}城\norder: 城 葛{selector}")
  expect source.symbols.reversal == "∨{selector}"
  expect source.entries[0].sentence.characters[0].glyph == "葛{selector}"
}

// Unicode has no property for the last two, which it classes as symbols, though they're blank.
test "a blank is refused anywhere in a file, except in a comment" {
  (blank, code) = each(("\u{200b}", "200B"), ("\u{fffc}", "FFFC"), ("\u{2800}", "2800"))
  lines = """
    # 第一課
    title: 論語
    reversal: レ
    level: 上 (中) 下
    link: ―

    text: 「学而。」
    order: 学
    silent: 2
    kana: 学=(まな)ブ
    """.lines()

  for index, line in lines {
    for size in 0..=line.char_count() {
      before = unicode.first_graphemes(line, size)
      var changed = lines.map(other => "{other}")
      changed[index] = "{before}{blank}{line[before.size..]}"
      expect problem_in(changed.join("\n"))
        == if before.starts_with("#") { "none" } else { "{index + 1}: U+{code} can't be printed" }
    }
  }
}

test "the symbols next to the blanks can be seen, and are accepted" {
  expect problem_in("reversal: {each("\u{27ff}", "\u{2801}", "\u{fffd}")}\ntext: 学\norder: 1")
    == "none"
}

test "a mistake in the settings or a sentence is reported in full" {
  for (input, reported) in [
    (
      "reversal: a b\nlevel: 一 (二\nlink: ――\ntext: 読書\norder: 2 1\n",
      "2: (二 has a parenthesis, which can only go around one optional symbol in level:",
    ),
    (
      "level: 一 二\nlevel: ㆒ 下\ntext: 読書\norder: 2 1\n",
      "the symbol ㆒ would have two meanings",
    ),
    (
      "text: 不入虎穴、不得虎子。\norder: 3 4 2 1 7 8 得 不\n",
      "2: the text has 不 more than once, so give its number: 1 or 5",
    ),
  ] {
    expect problem_in(input) == reported
  }
}
