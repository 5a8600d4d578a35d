import ./samples { problem_in }
import ./source

test "positions are numbers or characters, and punctuation isn't counted" {
  order = each("1 3 5 4", "学 時 之 習", "１\u{3000}時 ５ 4")
  [entry] =
    source.parse("text: 学而、時習之。\nsilent: 而\norder: {order}").entries else panic("one entry")
  expect entry.line == 3
  expect entry.sentence.marked_order == [0, 2, 4, 3] and entry.sentence.silent == [1]
}

test "an order that doesn't fit its text is reported" {
  text = "text: 不入不得\norder:"
  expect problem_in("{text} 2 1 4") == "2: 不 (3) is neither read nor silent"
  expect problem_in("{text} 2 1 4 3 2")
    == "2: 入 (2) is named more than once in order:, but has no second reading in kana:"
  expect problem_in("{text} 2 1 4 3\nsilent: 得")
    == "2: 得 (4) is named more than once in order: and silent:"
  expect problem_in("{text} 0") == "2: there's no character 0, as they're numbered 1 to 4"
  expect problem_in("{text} 1\nsilent: 5")
    == "3: there's no character 5, as they're numbered 1 to 4"
  expect problem_in("{text} 入 不")
    == "2: the text has 不 more than once, so give its number: 1 or 3"
  expect problem_in("{text} -1") == "2: -1 is neither a number nor one character of the text"
}

test "kana go to the character that their item names" {
  parsed = source.parse(
    "text: 学而、時習之。\nkana：５＝ヲ\u{3000}学=(まな)ビテ\norder: 1 3 5 4\nsilent: 2"
  )
  expect parsed.entries[0].sentence.characters.map(character => character.kana) == [
    kana.Kana { furigana: "まな", okurigana: "ビテ" },
    kana.Kana {},
    kana.Kana {},
    kana.Kana {},
    kana.Kana { okurigana: "ヲ" },
  ]

  expect source.parse("text: 学\norder: 1\nkana:") == source.parse("text: 学\norder: 1")
}

test "a mistake in the kana is reported with its line, and its character or item" {
  text = "text: 不而不得\norder: 1 4 3\nsilent: 而\nkana:"
  expect problem_in("{text} 得=ル 而=テ") == "4: 而 (2) is silent, so it can't have kana"
  expect problem_in("{text} 得=(え) 4=ル") == "4: 得 (4) is given a second item, 4=ル"
  expect problem_in("{text} 得=()ル") == "4: the item 得=()ル has empty brackets"
  expect problem_in("{text} 5=ル") == "4: there's no character 5, as they're numbered 1 to 4"
  expect problem_in("{text} 不=[ず]")
    == "4: the text has 不 more than once, so give its number: 1 or 3"
  expect problem_in("{text} 1=[ず]\nkana: 3=[ず]") == "5: kana: is given twice"
  expect problem_in("kana: 1=[ず]") == "1: kana: has to follow a text:"
}

test "a second reading that doesn't fit the order is reported at the order" {
  text = "text: 未知生\nkana: 未=(いま)ダ/ず\norder:"
  expect problem_in("{text} 未 生 知 未") == "none"
  expect problem_in("{text} 生 知 未")
    == "3: 未 (1) has a second reading in kana:, so order: has to name it just twice"
  expect problem_in("{text} 生 未 知 未")
    == "3: 未 (1) has to have its first reading on the way down: after only characters above it, and straight before one below it"
}

test "of several mistakes in a sentence, the same one is always reported" {
  var lines: List<Text> = [
    "text: 学―而習",
    "kana: 学=()",
    "kana:",
    "silent: 8",
    "silent:",
    "order: 9",
    "order:",
  ]

  for (reported, line, mended) in [
    ("1: 学 (1) is followed by a dash", 1, "text: 学而習"),
    ("7: order: is given twice", 7, ""),
    ("6: there's no character 9", 6, "order: 1"),
    ("5: silent: is given twice", 5, ""),
    ("4: there's no character 8", 4, "silent: 而"),
    ("3: kana: is given twice", 3, ""),
    ("2: the item 学=() has empty brackets", 2, "kana: 而=テ"),
    ("2: 而 (2) is silent", 2, ""),
    ("6: 習 (3) is neither read nor silent", 6, "order: 1 3"),
  ] {
    expect problem_in(lines.join("\n")).starts_with(reported)
    lines[line - 1] = mended
  }

  expect problem_in(lines.join("\n")) == "none"
}
