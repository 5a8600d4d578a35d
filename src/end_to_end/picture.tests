// Tests what the command draws: first the full lesson, and then the exercise sheet.
import server/scenarios { CommandResult, read_file, run_command }
import ../main { draw_marks, with_kana, with_tool }
import ../samples { Piece, drawn_texts, short_lists, texts_of }

test "README.md's first lesson has the marks, numbers, kana and reading that it shows"
    with scenarios {
  with_tool(() => {
    input = "text: 不入虎穴。\norder: 虎 穴 入 不\nkana: 不=[ず] 入=(い)ラ 穴=ニ\n"
    picture = run_command("", input: input).stdout
    expect drawn_texts(["character", "mark"], picture).join(" ") == "不 レ 入 二 虎 穴 一"
    expect texts_of("number", picture) == "4 3 1 2"
    expect drawn_texts(["character", "furigana", "okurigana"], picture).join("")
      == "不ず入いラ虎穴ニ"
    expect picture.count(`class="arrow"`) == 2
    expect run_command("--reading", input: input) == CommandResult { stdout: "虎穴に入らず。\n" }
  })
}

test "only the beginner's edition, which is the default, has guides" with scenarios {
  with_tool(() => {
    beginner = run_command("in --edition beginner").stdout
    marks = run_command("in --edition marks").stdout
    expect run_command("in").stdout == beginner
    expect beginner.contains(">レ<") and marks.contains(">レ<")
    for guide in [`class="arrow"`, `class="number"`] {
      expect beginner.contains(guide) and not marks.contains(guide)
    }
  })
}

test "a column holds ten characters by default" with scenarios {
  with_tool(() => {
    size = each(10, 11)
    order = List.filled_by(size, at => "{at + 1}").join(" ")
    picture = run_command("", input: "text: {"字".repeat(size)}\norder: {order}").stdout
    expect picture.count(`class="column"`) == if size == 10 { 1 } else { 2 }
  })
}

test "the picture is named by its title, if it has one" with scenarios {
  with_tool(() => {
    expect run_command("in").stdout.contains("<title>論語</title>")
    expect run_command("", input: "text: 学\norder: 1").stdout
      .contains("<title>Classical Chinese with return marks</title>")
  })
}

test "a saved picture has the marks, numbers and kana of a character that's read twice"
    with scenarios {
  with_tool(() => {
    input = """
      text: 不知老之将至。
      order: 老 之 将 至 将 知 不
      kana: 不=[ず] 知=ラ 老=イ 之=[の] 将=(まさ)ニ/すルヲ 至=ラント

      """

    expect run_command("-o page.svg", input: input) == CommandResult {}
    picture = read_file("page.svg") else ""
    expect texts_of("mark", picture) == "レ 二 一 レ"
    expect texts_of("number", picture) == "7 6 1 2 3 5 4"
    expect texts_of("furigana", picture) == "ず の ま さ"
    expect texts_of("okurigana", picture) == "ラ イ ニ ラ ン ト"
    expect texts_of("second_reading", picture) == "す ル ヲ"
  })
}

const every_guide: [u8] = embed "golden/every_guide.svg"

// It has a title, a link, kana, two numbers for one character, and an arrow that's split.
test "a page with every kind of mark and guide is drawn exactly as expected" with scenarios {
  with_tool(() => {
    input = """
      title: 「学」
      link: ―
      text: 未三省身。
      order: 1 4 2 3 1
      kana: 未=(いま)ダ/ず 省=セ 身=ヲ
      text: 勿以悪小而為之
      order: 3 4 2 7 6 1
      silent: 而

      """

    expect run_command("--height 4", input: input)
      == CommandResult { stdout: every_guide.utf8_lossy() }
  })
}

// What a pupil sees down the columns, who can't tell a link from punctuation that looks the same.
fn seen_in(picture: Str) -> Text {
  drawn_texts(["character", "punctuation", "link"], picture).join("")
}

// These are all read straight down, so none has a link.
test "a short text is printed as typed, unless its characters would look linked" {
  settings = each("", "link: ―\n")
  for pieces in short_lists(Piece.all.filter(piece => piece != :other_character), 5) {
    if not pieces.has(:character) { continue }

    text = pieces.map(piece => piece.text).join("")
    as_typed = text.replace(Piece.space.text, "")
    order = List.filled_by(text.count("字"), at => "{at + 1}").join(" ")
    picture = draw_marks("{settings}text: {text}\norder: {order}") catch _ {
      expect as_typed.contains("字―")
      continue
    }

    expect not seen_in(picture).contains("字―")
    expect seen_in(picture) == as_typed
  }
}

// Each of these is one character to an editor, though the last two take two code points.
table Stroke | text: Str     | is_typed_across: Bool {
  bar        | "―"           | true
  hyphen     | "-"           | true
  box        | "─"           | true
  upright    | "㆐"          | false
  variant    | "丨\u{e0100}" | false
  accented   | "l\u{301}"    | false
}

test "a link is drawn as one stroke that runs down the column, or else is refused" {
  strokes = List.filled_by(each(1, 2, 3), _ => each(Stroke.all))
  link = strokes.map(stroke => stroke.text).join("")
  picture = draw_marks("link: {link}\ntext: 三省身\norder: 3 1 2") catch problem {
    expect strokes.size > 1 and problem.line == 1
    return
  }

  drawn = picture.lines().first_where(line => line.contains(`class="link"`)) else ""
  expect drawn.contains("rotate(90 ") == strokes[0].is_typed_across
  expect seen_in(picture) == "三{strokes[0].text}省身"
}

test "--no-kana leaves the kana off the marks edition" with scenarios {
  with_tool(() => {
    input = "text: 読書。\norder: 2 1\nkana: 読=(よ)ム 書=(しょ)ヲ\n"
    picture = """
      <svg xmlns="http://www.w3.org/2000/svg" xml:lang="ja" width="136" height="236" viewBox="0 0 136 236" font-family="&#39;Noto Serif CJK JP&#39;, &#39;Noto Serif JP&#39;, &#39;Hiragino Mincho ProN&#39;, &#39;Yu Mincho&#39;, serif" text-anchor="middle">
      <title>Classical Chinese with return marks</title>
      <rect width="136" height="236" fill="#fffdf7"/>
      <g class="column" transform="translate(68 48)">
      <text class="character" x="0" y="35" font-size="40" fill="#1c1917">読</text>
      <text class="mark" x="-15" y="53" font-size="15" fill="#1c1917">レ</text>
      <text class="character" x="0" y="105" font-size="40" fill="#1c1917">書</text>
      <g transform="translate(24 -24)"><text class="punctuation" x="0" y="145" font-size="40" fill="#1c1917">。</text></g>
      </g>
      </svg>

      """

    expect run_command("--no-kana --edition marks", input: input)
      == CommandResult { stdout: picture }
  })
}

test "--no-kana keeps no room for long kana, and the arrows move back in" with scenarios {
  with_tool(() => {
    input = "text: 学於師。\norder: 師 学\nsilent: 於\nkana: 学=(まな)バザルベカラズ 師=ニ\n"
    picture = """
      <svg xmlns="http://www.w3.org/2000/svg" xml:lang="ja" width="314" height="236" viewBox="0 0 314 236" font-family="&#39;Noto Serif CJK JP&#39;, &#39;Noto Serif JP&#39;, &#39;Hiragino Mincho ProN&#39;, &#39;Yu Mincho&#39;, serif" text-anchor="middle">
      <title>Classical Chinese with return marks</title>
      <rect width="314" height="236" fill="#fffdf7"/>
      <g class="column" transform="translate(218 48)">
      <text class="character" x="0" y="35" font-size="40" fill="#1c1917">学</text>
      <text class="mark" x="-15" y="53" font-size="15" fill="#1d5fb8">二</text>
      <text class="character" x="0" y="105" font-size="40" fill="#9a938c">於</text>
      <rect x="-45" y="10" width="20" height="20" rx="10" fill="#efe8d8"/>
      <text class="number" x="-35" y="24" font-family="sans-serif" font-size="12" fill="#1c1917">2</text>
      <text class="number" x="-35" y="94" font-family="sans-serif" font-size="12" fill="#9a938c">×</text>
      <text class="continued" x="41" y="155" font-family="sans-serif" font-size="12" fill="#1d5fb8">2</text>
      <path class="arrow" d="M41 140V33Q41 27 35 27H30" fill="none" stroke="#1d5fb8" stroke-width="1.6"/>
      <path d="M24 27l8 -4v8z" fill="#1d5fb8"/>
      </g>
      <g class="column" transform="translate(93 48)">
      <text class="character" x="0" y="35" font-size="40" fill="#1c1917">師</text>
      <text class="mark" x="-15" y="53" font-size="15" fill="#1d5fb8">一</text>
      <g transform="translate(24 -24)"><text class="punctuation" x="0" y="75" font-size="40" fill="#1c1917">。</text></g>
      <rect x="-45" y="10" width="20" height="20" rx="10" fill="#efe8d8"/>
      <text class="number" x="-35" y="24" font-family="sans-serif" font-size="12" fill="#1c1917">1</text>
      <text class="continued" x="41" y="-19" font-family="sans-serif" font-size="12" fill="#1d5fb8">2</text>
      <path class="arrow" d="M25 13H35Q41 13 41 7V-6" fill="none" stroke="#1d5fb8" stroke-width="1.6"/>
      <path d="M41 -13l4 8h-8z" fill="#1d5fb8"/>
      </g>
      </svg>

      """

    expect run_command("--no-kana --height 2", input: input) == CommandResult { stdout: picture }
  })
}

// Without its ず, 未知生 has the same marks as if it were read 生 知 未.
test "--no-kana keeps second readings, so that a pupil still gets the whole order" with scenarios {
  with_tool(() => {
    options = "--edition {each("beginner", "marks")} --height {each(1, 10)}"
    sheet = run_command("--no-kana {options}", input: with_kana)
    expect texts_of("second_reading", sheet.stdout) == "ず"
    expect sheet == run_command(options, input: "text: 未知『生』。\norder: 1 3 2 1\nkana: 未=/ず")
    expect sheet != run_command(options, input: "text: 未知『生』。\norder: 3 2 1")
  })
}
