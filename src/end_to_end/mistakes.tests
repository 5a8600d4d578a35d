// Tests how the command reports a mistake in a lesson, or an order that it can't mark.
import server/scenarios { CommandResult, read_file, run_command }
import ../main { failure, lesson, with_tool }

// The input is refused in the same words whatever is asked for, and nothing is printed or saved.
fn expect_mistake(input: Str, line: Int, message: Str) {
  for options in ["", "--edition marks", "--no-kana", "--reading"] {
    for out in ["", " -o old.svg"] {
      expect run_command(options + out, input: input) == failure(1, "line {line}: {message}")
      expect read_file("old.svg") == "old"
    }
  }
}

fn expect_refusal(input: Str, line: Int, reason: Str) {
  expect_mistake(input, line, "the marks can't express this order: {reason}")
}

test "an order that the marks can't express is reported with its ground" with scenarios {
  with_tool(() => {
    expect_refusal(
      "{lesson}text: 春夏秋冬\norder: 3 1 4 2",
      9,
      "it returns from 秋 (3) to 春 (1) while 夏 (2) is still unread, so two returns would cross",
    )
    expect_refusal(
      "link: ―\ntext: 読書。\norder: 2 1\nkana: 読=ム 書=ヲ\n"
        + "text: 撫而育之。\norder: 之 撫 育\nsilent: 而\nkana: 育=ス 之=ヲ\n",
      6,
      "it returns from 之 (4) to 撫 (1) while 育 (3) is still unread, so two returns would cross",
    )
    expect_refusal(
      "text: 三省吾身\norder: 3 4 1 2",
      2,
      "it returns to 三 (1) and reads 三省 as one word, which needs a link: symbol",
    )
    expect_refusal(
      "text: 吾日三省吾身。\norder: 1 2 5 6 3 4\n",
      2,
      "it returns to 三 (3) and reads 三省 as one word, which needs a link: symbol",
    )
    expect_refusal(
      "link: -\ntext: 未省身\norder: 1 3 1 2\nkana: 未=/ず",
      3,
      "未 (1) is read twice, so it can't be part of a linked word",
    )
    expect_refusal(
      "level: 一 二\ntext: 不為児孫買美田\norder: 3 4 2 6 7 5 1",
      3,
      "the way back from 田 (7) to 不 (1) needs a series of 3 symbols at level 2 or later",
    )
  })
}

test "kana that don't fit the order are a mistake" with scenarios {
  with_tool(() => {
    expect_mistake(
      "text: 学而時習之。\norder: 1 3 5 4\nsilent: 2\nkana: 学=ビ 而=テ\n",
      4,
      "而 (2) is silent, so it can't have kana",
    )
    expect_mistake(
      "text: 未知生。\norder: 3 1 2 1\nkana: 未=(いま)ダ/ず 知=ラ 生=ヲ\n",
      2,
      "未 (1) has to have its first reading on the way down: after only characters above it, and straight before one below it",
    )
    expect_mistake(
      "text: 未知生。\norder: 1 3 2 1\nkana: 未=(いま)ダ 知=ラ 生=ヲ\n",
      2,
      "未 (1) is named more than once in order:, but has no second reading in kana:",
    )
  })
}

test "a mistake in a kana: line is reported, even with --no-kana" with scenarios {
  with_tool(() => {
    (items, line, message) = each(
      (
        "学=(まな",
        3,
        "the item 学=(まな has to have only kana in its brackets, and close them with the same kind",
      ),
      ("学=a", 3, "the item 学=a has to have only kana as its okurigana"),
      ("学=ブ 学=ビ", 3, "学 (1) is given a second item, 学=ビ"),
      ("師=ニ", 3, "師 is neither a number nor one character of the text"),
      ("学=/ず", 2, "学 (1) has a second reading in kana:, so order: has to name it just twice"),
    )

    expect_mistake("text: 学\norder: 1\nkana: {items}", line, message)
  })
}

test "a dash straight after a character is a mistake, with or without link:" with scenarios {
  with_tool(() => {
    advice = "is followed by a dash: links are drawn from the order, and needn't be typed"
    expect_mistake("text: 謂―仁義\norder: 2 3 1\n", 1, "謂 (1) {advice}")
    expect_mistake("link: ―\ntext: 三―省身\norder: 3 1 2\n", 2, "三 (1) {advice}")
    expect_mistake(
      "link: ―\ntext: 読書。\norder: 2 1\ntext: 吾日三 - 省吾身。\norder: 1 2 5 6 3 4\n",
      4,
      "三 (3) {advice}",
    )
  })
}

test "a parenthesis in a symbol is a mistake, and the first such word is quoted" with scenarios {
  with_tool(() => {
    sentence = "text: 読漢文\norder: 2 3 1\n"
    reason = "has a parenthesis, which can only go around one optional symbol in level:"
    expect_mistake("level: 一 二 (三 四)\ntext: 使人読漢文\norder: 2 4 5 3 1\n", 1, "(三 {reason}")
    expect_mistake("level: 一 二\nlevel: 上 （中）下\n{sentence}", 2, "（中）下 {reason}")
    expect_mistake("level: 上 ( 中 ) 下\n{sentence}", 1, "( {reason}")
    expect_mistake("level: 上（中）下\n{sentence}", 1, "上（中）下 {reason}")
    expect_mistake("title: (一)\nlevel: 一 二)\nreversal: (レ)\n{sentence}", 2, "二) {reason}")
  })
}

test "a link of more than one character is a mistake, even if it isn't needed" with scenarios {
  with_tool(() => {
    link = each("――", "--")
    sentence = each("text: 三省身\norder: 3 1 2\n", "text: 読書\norder: 2 1\n")
    message = "{link} is more than one character, and link: takes a single one"
    expect_mistake("link: {link}\n{sentence}", 1, message)
  })
}

test "a blank that would make a mark invisible is a mistake" with scenarios {
  with_tool(() => {
    (blank, code) = each(("\u{fffc}", "U+FFFC"), ("\u{2800}", "U+2800"))
    message = "{code} can't be printed"
    expect_mistake("reversal: {blank}\ntext: 読書\norder: 2 1\n", 1, message)
    expect_mistake("level: 一 {blank} 二 三\ntext: 読漢文\norder: 2 3 1\n", 1, message)
  })
}

test "a comment that hides a sentence after a line break is a mistake" with scenarios {
  with_tool(() => {
    (end, code) = each(("\r", "U+000D"), ("\u{2028}", "U+2028"))
    expect_mistake(
      "text: 読書\norder: 2 1\n# 2{end}text: 学礼{end}order: 2 1\n",
      3,
      "the comment goes on after {code}, which some editors show as the end of a line",
    )
  })
}

test "harmless dashes, parentheses, long symbols and comments aren't taken for mistakes"
    with scenarios {
  with_tool(() => {
    input = """
      # 第一課 (草稿)――\u{2800}
      link: ―
      reversal: re
      level: 一 二 (三) （四）
      text: 使人読漢文
      order: 2 4 5 3 1
      text: ―三省身
      order: 3 1 2
      # 2
      text: 読書。――論語
      order: 2 1 3 4

      """

    expect run_command("--reading", input: input.replace("\n", "\r\n"))
      == CommandResult { stdout: "人漢文読使\n―身三省\n書読。――論語\n" }
  })
}
