import ./samples { problem_in, short_lists }
import ./source

test "the editor's symbols replace the textbook's" {
  parsed = source.parse(
    "title: 論語\nreversal: v\nlink: -\nlevel: a (b) c\nlevel: i （ii）\ntext: 学\norder: 1"
  )
  expect parsed.title == "論語"
  expect parsed.symbols == Symbols {
    reversal: "v",
    link: "-",
    levels: [
      [Symbol { text: "a" }, Symbol { text: "b", is_optional: true }, Symbol { text: "c" }],
      [Symbol { text: "i" }, Symbol { text: "ii", is_optional: true }],
    ],
  }
}

test "an optional symbol's parentheses needn't be the same width" {
  expect source.parse("level: 上 (中） 下\ntext: 学\norder: 1").symbols.levels[0][1]
    == Symbol { text: "中", is_optional: true }
}

test "empty parentheses don't make an invisible symbol" {
  expect problem_in("level: a ()\ntext: 学\norder: 1").starts_with("1: () has a parenthesis")
}

test "symbols that a reader couldn't use are reported" {
  text = "\ntext: 学\norder: 1"
  expect problem_in("reversal: a b{text}") == "1: reversal: takes one symbol"
  expect problem_in("reversal: 一\nlink: -{text}") == "the symbol 一 would have two meanings"
  expect problem_in("level: a b\nlevel: c (a){text}") == "the symbol a would have two meanings"
  expect problem_in("level: {each("一二三", "(a) b", "")}{text}").starts_with("1: level: takes two")
}

test "a symbol is just the letters that were typed, or else its word is quoted" {
  (key, others) = each(("reversal", ""), ("link", ""), ("level", "x"), ("level", "x (y)"))
  for typed in short_lists(["a", "(", ")", "（", "）"], 4) {
    if typed.is_empty() { continue }
    word = typed.join("")
    letters = "a".repeat(word.count("a"))
    is_optional = key == "level"
      and not letters.is_empty()
      and word.replace("（", "(").replace("）", ")") == "({letters})"

    supplied = source.parse("{key}: {others} {word}\ntext: 学\norder: 1").symbols catch problem {
      expect (word != letters and not is_optional) or (key == "link" and letters.size > 1)
      expect problem.line == 1 and problem.message.starts_with("{word} ")
      continue
    }

    symbol = match key {
      "reversal" => Symbol { text: supplied.reversal }
      "link" => Symbol { text: supplied.link else "" }
      else => supplied.levels[0].last() else panic("a series isn't empty")
    }

    expect symbol == Symbol { text: letters, is_optional }
    expect word == letters or is_optional
  }
}

test "circled numbers can be a series beside plain ones" {
  expect problem_in("level: 1 2\nlevel: ① ②\ntext: 学\norder: 1") == "none"
}

test "a variation selector doesn't make a second series" {
  expect problem_in("level: 一 二\nlevel: 一\u{e0100} 二\u{e0100}\ntext: 学\norder: 1")
    == "the symbol 一\u{e0100} would have two meanings"
}

// Mending the mistake that's reported brings out the next.
test "of several mistakes in the settings, the same one is always reported" {
  var lines: List<Text> = [
    "level: 上",
    "link: a b",
    "reversal: c d",
    "level: 一 (二",
    "link: ――",
    "reversal: 一",
    "title: 甲",
    "title: 乙",
    "text: 。",
  ]

  for (reported, line, mended) in [
    ("8: title: is given twice", 8, ""),
    ("4: (二 has a parenthesis", 4, "level: 一 二"),
    ("5: ―― is more than one character", 5, "link: ―"),
    ("6: reversal: is given twice", 6, ""),
    ("3: reversal: takes one symbol", 3, "reversal: 一"),
    ("5: link: is given twice", 5, ""),
    ("2: link: takes one symbol", 2, "link: ―"),
    ("1: level: takes two or more symbols", 1, "level: 上 下"),
    ("the symbol 一 would have two meanings", 3, ""),
    ("9: the text has no characters", 9, "text: 学\norder: 1"),
  ] {
    expect problem_in(lines.join("\n")).starts_with(reported)
    lines[line - 1] = mended
  }

  expect problem_in(lines.join("\n")) == "none"
}
