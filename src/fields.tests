test "comments and blank lines are skipped, but counted" {
  expect parse("\u{feff}# Analects\r\n\r\n text :\t学：而 \r\norder：\u{3000}1\nsilent:") == [
    Field { line: 3, key: :text, value: "学：而" },
    Field { line: 4, key: :order, value: "1" },
    Field { line: 5, key: :silent, value: "" },
  ]
}

test "a line needs a known key and a colon" {
  expect parse(each("txt: 学", "text", "学而", ":")) fails Problem {
    line: 1,
    message: "a line has to begin with one of title: reversal: link: level: text: order: silent: kana:",
  }
}

test "what can't be printed is refused" {
  expect parse(['\n', 0xff]) fails Problem { line: 2, message: "the line isn't UTF-8" }
  expect parse("text: 学\u{1}") fails Problem { message: "U+0001 can't be printed", .. }
  expect parse("text: 学\u{200b}而") fails Problem { message: "U+200B can't be printed", .. }
  expect parse("title: \u{ffff}") fails Problem { message: "U+FFFF can't be printed", .. }
}
