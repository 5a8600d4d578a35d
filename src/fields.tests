import ./samples { short_lists }

test "comments and blank lines are skipped, but counted" {
  expect parse("\u{feff}# Analects\r\n\r\n text :\t学：而 \r\norder：\u{3000}1\nsilent:") == [
    Field { line: 3, key: :text, value: "学：而" },
    Field { line: 4, key: :order, value: "1" },
    Field { line: 5, key: :silent, value: "" },
  ]
}

test "a line needs a known key and a colon" {
  expect parse(each("txt: 学", "text", "学而", ":")) fails Problem {
    line: 1,
    message: "a line has to begin with one of title: reversal: link: level: text: order: silent: kana:",
  }
}

test "what can't be printed is refused" {
  expect parse(['\n', 0xff]) fails Problem { line: 2, message: "the line isn't UTF-8" }
  expect parse("text: 学\u{1}") fails Problem { message: "U+0001 can't be printed", .. }
  expect parse("text: 学\u{200b}而") fails Problem { message: "U+200B can't be printed", .. }
  expect parse("title: \u{ffff}") fails Problem { message: "U+FFFF can't be printed", .. }
}

// Besides LF, these are the characters at which some editor starts a new line.
const line_ends: List<Char> = ['\r', '\u{b}', '\u{c}', '\u{85}', '\u{2028}', '\u{2029}']

test "nothing is skipped that an editor could show on a line below a comment" {
  pieces = line_ends.map(c => "{c}") + ["text: 学", " ", "\u{3000}"]
  for chosen in short_lists(pieces, 4) {
    comment = "#" + chosen.join("")
    var shown: List<Text> = [""]
    for c in comment.chars {
      if line_ends.has(c) { shown.push("") } else { shown[shown.size - 1].push_char(c) }
    }

    hides_text = shown[1..].any(line => line.contains("text:"))
    found = parse("\n{comment}\ntext: 習") catch problem {
      first = comment.char_list().first_where(c => line_ends.has(c)) else '#'
      expect hides_text and problem.line == 2
      expect problem.message.contains("U+{Int(first).hex(4).upper_ascii()}")
      continue
    }

    expect not hides_text
    expect found == [Field { line: 3, key: :text, value: "習" }]
  }
}

test "a comment may hold any other character, and may start after a line break" {
  var comment = "\u{c}#"
  for code in 0..=0x10ffff {
    if Char.of(u32(code)) is some(c) and c != '\n' and not line_ends.has(c) { comment.push_char(c) }
  }

  expect parse(comment).is_empty()
}
