// Tests the command's files, streams and exit codes, by running the real main on a simulated
// machine. The tests in end_to_end/ use the same helpers, for what it draws, writes and refuses.
import tasks
import server/scenarios {
  CommandResult, check_all_or_nothing, read_file, run_command, start_command, write_file,
}
import ./samples { Piece, drawn_texts, short_lists, texts_of }

const lesson = "title: 論語\nlink: -\nlevel: 一 二\nlevel: 上 (中) 下\n"
  + "text: 「学而時習之。」\norder: 1 時 5 4\nsilent: 2\n"

const with_kana = "text: 未知『生』。\norder: 1 3 2 1\nkana: 未=(いま)ダ/ず 2=[し]ラ 生=ヲ\n"

pub fn with_tool(scene: fn()) {
  scenarios.run(main, autostart: false, files: [("in", lesson), ("old.svg", "old")], scene)
}

fn failure(exit_code: u8, message: Str) -> CommandResult {
  CommandResult { exit_code, stderr: "kaeriten: {message}\n" }
}

test "the picture is the same from a file or a pipe, printed or saved" with scenarios {
  with_tool(() => {
    picture = run_command("in").stdout
    expect picture.starts_with("<svg ") and picture.ends_with("</svg>\n")
    expect picture.contains(">レ<")
    expect run_command("", input: lesson) == CommandResult { stdout: picture }
    expect run_command("in -o old.svg") == CommandResult {}
    expect read_file("old.svg") == picture
  })
}

test "only the beginner's edition, which is the default, has guides" with scenarios {
  with_tool(() => {
    beginner = run_command("in --edition beginner").stdout
    marks = run_command("in --edition marks").stdout
    expect run_command("in").stdout == beginner
    expect beginner.contains(">レ<") and marks.contains(">レ<")
    for guide in [`class="arrow"`, `class="number"`] {
      expect beginner.contains(guide) and not marks.contains(guide)
    }
  })
}

test "a column holds ten characters by default" with scenarios {
  with_tool(() => {
    size = each(10, 11)
    order = List.filled_by(size, at => "{at + 1}").join(" ")
    picture = run_command("", input: "text: {"字".repeat(size)}\norder: {order}").stdout
    expect picture.count(`class="column"`) == if size == 10 { 1 } else { 2 }
  })
}

test "the picture is named by its title, if it has one" with scenarios {
  with_tool(() => {
    expect run_command("in").stdout.contains("<title>論語</title>")
    expect run_command("", input: "text: 学\norder: 1").stdout
      .contains("<title>Classical Chinese with return marks</title>")
  })
}

fn expect_refusal(input: Str, line: Int, reason: Str) {
  expect_mistake(input, line, "the marks can't express this order: {reason}")
}

test "an order that the marks can't express is reported with its ground" with scenarios {
  with_tool(() => {
    expect_refusal(
      "{lesson}text: 春夏秋冬\norder: 3 1 4 2",
      9,
      "it returns from 秋 (3) to 春 (1) while 夏 (2) is still unread, so two returns would cross",
    )
    expect_refusal(
      "link: ―\ntext: 読書。\norder: 2 1\nkana: 読=ム 書=ヲ\n"
        + "text: 撫而育之。\norder: 之 撫 育\nsilent: 而\nkana: 育=ス 之=ヲ\n",
      6,
      "it returns from 之 (4) to 撫 (1) while 育 (3) is still unread, so two returns would cross",
    )
    expect_refusal(
      "text: 三省吾身\norder: 3 4 1 2",
      2,
      "it returns to 三 (1) and reads 三省 as one word, which needs a link: symbol",
    )
    expect_refusal(
      "text: 吾日三省吾身。\norder: 1 2 5 6 3 4\n",
      2,
      "it returns to 三 (3) and reads 三省 as one word, which needs a link: symbol",
    )
    expect_refusal(
      "link: -\ntext: 未省身\norder: 1 3 1 2\nkana: 未=/ず",
      3,
      "未 (1) is read twice, so it can't be part of a linked word",
    )
    expect_refusal(
      "level: 一 二\ntext: 不為児孫買美田\norder: 3 4 2 6 7 5 1",
      3,
      "the way back from 田 (7) to 不 (1) needs a series of 3 symbols at level 2 or later",
    )
  })
}

test "each other failure has its exit code" with scenarios {
  with_tool(() => {
    expect run_command("", input: "") == failure(1, "there's no text: line in the input")
    expect run_command("x") == failure(2, `"x": no such file or folder`)
    expect run_command("in -o ./in") == failure(2, "the picture would overwrite the input")
    expect run_command("in --height 0").exit_code == 2
    expect run_command("in -o no/such.svg").exit_code == 3
    expect run_command("--help").stdout.contains("usage")
    expect run_command("--help").stdout.contains("--no-kana")
  })
}

test "whatever fails, a saved picture is the old one or the new one" with scenarios {
  with_tool(() => check_all_or_nothing("in -o old.svg"))
}

// Changes one byte of a valid input, or truncates the input there.
test "damaged input doesn't hang or crash the program" (position: u16, new_byte: u8?) {
  format = page.Format { edition: :beginner, height: 3, is_exercise: each(false, true) }
  output = each(Output.picture(format), Output.reading)
  var input = copy each(lesson, lesson + with_kana).bytes
  index = Int(position) % input.size
  if new_byte is some(byte) { input[index] = byte } else { input.truncate(index) }
  _ = tasks.isolated(
    limits: tasks.Limits { cpu: :total(1s), memory: 1 << 28 },
    () => render(input, output).size catch Problem(_) { 0 },
  )
}

test "a reader that goes away ends the tool with 141" with scenarios {
  with_tool(() => {
    process = start_command("in")
    process.close_output()
    expect process.wait_for_exit(1m) == 141
  })
}

test "the reading is saved as a picture is, and never over the input" with scenarios {
  with_tool(() => {
    expect run_command("in --reading -o old.svg") == CommandResult {}
    expect read_file("old.svg") == "「学時之習。」\n"
    expect run_command("in --reading -o in") == failure(2, "the reading would overwrite the input")
  })
}

test "a saved picture has the marks, numbers and kana of a character that's read twice"
    with scenarios {
  with_tool(() => {
    input = """
      text: 不知老之将至。
      order: 老 之 将 至 将 知 不
      kana: 不=[ず] 知=ラ 老=イ 之=[の] 将=(まさ)ニ/すルヲ 至=ラント

      """

    expect run_command("-o page.svg", input: input) == CommandResult {}
    picture = read_file("page.svg") else ""
    expect texts_of("mark", picture) == "レ 二 一 レ"
    expect texts_of("number", picture) == "7 6 1 2 3 5 4"
    expect texts_of("furigana", picture) == "ず の ま さ"
    expect texts_of("okurigana", picture) == "ラ イ ニ ラ ン ト"
    expect texts_of("second_reading", picture) == "す ル ヲ"
  })
}

// The input is refused in the same words whatever is asked for, and nothing is printed or saved.
fn expect_mistake(input: Str, line: Int, message: Str) {
  for options in ["", "--edition marks", "--no-kana", "--reading"] {
    for out in ["", " -o old.svg"] {
      expect run_command(options + out, input: input) == failure(1, "line {line}: {message}")
      expect read_file("old.svg") == "old"
    }
  }
}

test "kana that don't fit the order are a mistake" with scenarios {
  with_tool(() => {
    expect_mistake(
      "text: 学而時習之。\norder: 1 3 5 4\nsilent: 2\nkana: 学=ビ 而=テ\n",
      4,
      "而 (2) is silent, so it can't have kana",
    )
    expect_mistake(
      "text: 未知生。\norder: 3 1 2 1\nkana: 未=(いま)ダ/ず 知=ラ 生=ヲ\n",
      2,
      "未 (1) has to have its first reading on the way down: after only characters above it, and straight before one below it",
    )
    expect_mistake(
      "text: 未知生。\norder: 1 3 2 1\nkana: 未=(いま)ダ 知=ラ 生=ヲ\n",
      2,
      "未 (1) is named more than once in order:, but has no second reading in kana:",
    )
  })
}

test "--no-kana leaves the kana off the marks edition" with scenarios {
  with_tool(() => {
    input = "text: 読書。\norder: 2 1\nkana: 読=(よ)ム 書=(しょ)ヲ\n"
    picture = """
      <svg xmlns="http://www.w3.org/2000/svg" xml:lang="ja" width="136" height="236" viewBox="0 0 136 236" font-family="&#39;Noto Serif CJK JP&#39;, &#39;Noto Serif JP&#39;, &#39;Hiragino Mincho ProN&#39;, &#39;Yu Mincho&#39;, serif" text-anchor="middle">
      <title>Classical Chinese with return marks</title>
      <rect width="136" height="236" fill="#fffdf7"/>
      <g class="column" transform="translate(68 48)">
      <text class="character" x="0" y="35" font-size="40" fill="#1c1917">読</text>
      <text class="mark" x="-15" y="53" font-size="15" fill="#1c1917">レ</text>
      <text class="character" x="0" y="105" font-size="40" fill="#1c1917">書</text>
      <g transform="translate(24 -24)"><text class="punctuation" x="0" y="145" font-size="40" fill="#1c1917">。</text></g>
      </g>
      </svg>

      """

    expect run_command("--no-kana --edition marks", input: input)
      == CommandResult { stdout: picture }
  })
}

test "--no-kana keeps no room for long kana, and the arrows move back in" with scenarios {
  with_tool(() => {
    input = "text: 学於師。\norder: 師 学\nsilent: 於\nkana: 学=(まな)バザルベカラズ 師=ニ\n"
    picture = """
      <svg xmlns="http://www.w3.org/2000/svg" xml:lang="ja" width="314" height="236" viewBox="0 0 314 236" font-family="&#39;Noto Serif CJK JP&#39;, &#39;Noto Serif JP&#39;, &#39;Hiragino Mincho ProN&#39;, &#39;Yu Mincho&#39;, serif" text-anchor="middle">
      <title>Classical Chinese with return marks</title>
      <rect width="314" height="236" fill="#fffdf7"/>
      <g class="column" transform="translate(218 48)">
      <text class="character" x="0" y="35" font-size="40" fill="#1c1917">学</text>
      <text class="mark" x="-15" y="53" font-size="15" fill="#1d5fb8">二</text>
      <text class="character" x="0" y="105" font-size="40" fill="#9a938c">於</text>
      <rect x="-45" y="10" width="20" height="20" rx="10" fill="#efe8d8"/>
      <text class="number" x="-35" y="24" font-family="sans-serif" font-size="12" fill="#1c1917">2</text>
      <text class="number" x="-35" y="94" font-family="sans-serif" font-size="12" fill="#9a938c">×</text>
      <text class="continued" x="41" y="155" font-family="sans-serif" font-size="12" fill="#1d5fb8">2</text>
      <path class="arrow" d="M41 140V33Q41 27 35 27H30" fill="none" stroke="#1d5fb8" stroke-width="1.6"/>
      <path d="M24 27l8 -4v8z" fill="#1d5fb8"/>
      </g>
      <g class="column" transform="translate(93 48)">
      <text class="character" x="0" y="35" font-size="40" fill="#1c1917">師</text>
      <text class="mark" x="-15" y="53" font-size="15" fill="#1d5fb8">一</text>
      <g transform="translate(24 -24)"><text class="punctuation" x="0" y="75" font-size="40" fill="#1c1917">。</text></g>
      <rect x="-45" y="10" width="20" height="20" rx="10" fill="#efe8d8"/>
      <text class="number" x="-35" y="24" font-family="sans-serif" font-size="12" fill="#1c1917">1</text>
      <text class="continued" x="41" y="-19" font-family="sans-serif" font-size="12" fill="#1d5fb8">2</text>
      <path class="arrow" d="M25 13H35Q41 13 41 7V-6" fill="none" stroke="#1d5fb8" stroke-width="1.6"/>
      <path d="M41 -13l4 8h-8z" fill="#1d5fb8"/>
      </g>
      </svg>

      """

    expect run_command("--no-kana --height 2", input: input) == CommandResult { stdout: picture }
  })
}

// Without its ず, 未知生 has the same marks as if it were read 生 知 未.
test "--no-kana keeps second readings, so that a pupil still gets the whole order" with scenarios {
  with_tool(() => {
    options = "--edition {each("beginner", "marks")} --height {each(1, 10)}"
    sheet = run_command("--no-kana {options}", input: with_kana)
    expect texts_of("second_reading", sheet.stdout) == "ず"
    expect sheet == run_command(options, input: "text: 未知『生』。\norder: 1 3 2 1\nkana: 未=/ず")
    expect sheet != run_command(options, input: "text: 未知『生』。\norder: 3 2 1")
  })
}

test "a mistake in a kana: line is reported, even with --no-kana" with scenarios {
  with_tool(() => {
    (items, line, message) = each(
      (
        "学=(まな",
        3,
        "the item 学=(まな has to have only kana in its brackets, and close them with the same kind",
      ),
      ("学=a", 3, "the item 学=a has to have only kana as its okurigana"),
      ("学=ブ 学=ビ", 3, "学 (1) is given a second item, 学=ビ"),
      ("師=ニ", 3, "師 is neither a number nor one character of the text"),
      ("学=/ず", 2, "学 (1) has a second reading in kana:, so order: has to name it just twice"),
    )

    expect_mistake("text: 学\norder: 1\nkana: {items}", line, message)
  })
}

test "a dash straight after a character is a mistake, with or without link:" with scenarios {
  with_tool(() => {
    advice = "is followed by a dash: links are drawn from the order, and needn't be typed"
    expect_mistake("text: 謂―仁義\norder: 2 3 1\n", 1, "謂 (1) {advice}")
    expect_mistake("link: ―\ntext: 三―省身\norder: 3 1 2\n", 2, "三 (1) {advice}")
    expect_mistake(
      "link: ―\ntext: 読書。\norder: 2 1\ntext: 吾日三 - 省吾身。\norder: 1 2 5 6 3 4\n",
      4,
      "三 (3) {advice}",
    )
  })
}

// What a pupil sees down the columns, who can't tell a link from punctuation that looks the same.
fn seen_in(picture: Str) -> Text {
  drawn_texts(["character", "punctuation", "link"], picture).join("")
}

// These are all read straight down, so none has a link.
test "a short text is printed as typed, unless its characters would look linked" {
  output = Output.picture(page.Format { edition: :marks, height: 10 })
  settings = each("", "link: ―\n")
  for pieces in short_lists(Piece.all.filter(piece => piece != :other_character), 5) {
    if not pieces.has(:character) { continue }

    text = pieces.map(piece => piece.text).join("")
    as_typed = text.replace(Piece.space.text, "")
    order = List.filled_by(text.count("字"), at => "{at + 1}").join(" ")
    picture = render("{settings}text: {text}\norder: {order}", output) catch _ {
      expect as_typed.contains("字―")
      continue
    }

    expect not seen_in(picture).contains("字―")
    expect seen_in(picture) == as_typed
  }
}

test "a parenthesis in a symbol is a mistake, and the first such word is quoted" with scenarios {
  with_tool(() => {
    sentence = "text: 読漢文\norder: 2 3 1\n"
    reason = "has a parenthesis, which can only go around one optional symbol in level:"
    expect_mistake("level: 一 二 (三 四)\ntext: 使人読漢文\norder: 2 4 5 3 1\n", 1, "(三 {reason}")
    expect_mistake("level: 一 二\nlevel: 上 （中）下\n{sentence}", 2, "（中）下 {reason}")
    expect_mistake("level: 上 ( 中 ) 下\n{sentence}", 1, "( {reason}")
    expect_mistake("level: 上（中）下\n{sentence}", 1, "上（中）下 {reason}")
    expect_mistake("title: (一)\nlevel: 一 二)\nreversal: (レ)\n{sentence}", 2, "二) {reason}")
  })
}

test "a link of more than one character is a mistake, even if it isn't needed" with scenarios {
  with_tool(() => {
    link = each("――", "--")
    sentence = each("text: 三省身\norder: 3 1 2\n", "text: 読書\norder: 2 1\n")
    message = "{link} is more than one character, and link: takes a single one"
    expect_mistake("link: {link}\n{sentence}", 1, message)
  })
}

// Each of these is one character to an editor, though the last two take two code points.
table Stroke | text: Str     | is_typed_across: Bool {
  bar        | "―"           | true
  hyphen     | "-"           | true
  box        | "─"           | true
  upright    | "㆐"          | false
  variant    | "丨\u{e0100}" | false
  accented   | "l\u{301}"    | false
}

test "a link is drawn as one stroke that runs down the column, or else is refused" {
  output = Output.picture(page.Format { edition: :marks, height: 10 })
  strokes = List.filled_by(each(1, 2, 3), _ => each(Stroke.all))
  link = strokes.map(stroke => stroke.text).join("")
  picture = render("link: {link}\ntext: 三省身\norder: 3 1 2", output) catch problem {
    expect strokes.size > 1 and problem.line == 1
    return
  }

  drawn = picture.lines().first_where(line => line.contains(`class="link"`)) else ""
  expect drawn.contains("rotate(90 ") == strokes[0].is_typed_across
  expect seen_in(picture) == "三{strokes[0].text}省身"
}

test "a blank that would make a mark invisible is a mistake" with scenarios {
  with_tool(() => {
    (blank, code) = each(("\u{fffc}", "U+FFFC"), ("\u{2800}", "U+2800"))
    message = "{code} can't be printed"
    expect_mistake("reversal: {blank}\ntext: 読書\norder: 2 1\n", 1, message)
    expect_mistake("level: 一 {blank} 二 三\ntext: 読漢文\norder: 2 3 1\n", 1, message)
  })
}

test "a comment that hides a sentence after a line break is a mistake" with scenarios {
  with_tool(() => {
    (end, code) = each(("\r", "U+000D"), ("\u{2028}", "U+2028"))
    expect_mistake(
      "text: 読書\norder: 2 1\n# 2{end}text: 学礼{end}order: 2 1\n",
      3,
      "the comment goes on after {code}, which some editors show as the end of a line",
    )
  })
}

test "harmless dashes, parentheses, long symbols and comments aren't taken for mistakes"
    with scenarios {
  with_tool(() => {
    input = """
      # 第一課 (草稿)――\u{2800}
      link: ―
      reversal: re
      level: 一 二 (三) （四）
      text: 使人読漢文
      order: 2 4 5 3 1
      text: ―三省身
      order: 3 1 2
      # 2
      text: 読書。――論語
      order: 2 1 3 4

      """

    expect run_command("--reading", input: input.replace("\n", "\r\n"))
      == CommandResult { stdout: "人漢文読使\n―身三省\n書読。――論語\n" }
  })
}

const every_guide: [u8] = embed "golden/every_guide.svg"

// It has a title, a link, kana, two numbers for one character, and an arrow that's split.
test "a page with every kind of mark and guide is drawn exactly as expected" with scenarios {
  with_tool(() => {
    input = """
      title: 「学」
      link: ―
      text: 未三省身。
      order: 1 4 2 3 1
      kana: 未=(いま)ダ/ず 省=セ 身=ヲ
      text: 勿以悪小而為之
      order: 3 4 2 7 6 1
      silent: 而

      """

    expect run_command("--height 4", input: input)
      == CommandResult { stdout: every_guide.utf8_lossy() }
  })
}
