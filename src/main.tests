// These tests run the real main on a simulated machine.
import tasks
import server/scenarios {
  CommandResult, check_all_or_nothing, read_file, run_command, start_command,
}

const lesson = "title: 論語\nlink: -\nlevel: 一 二\nlevel: 上 (中) 下\n"
  + "text: 「学而時習之。」\norder: 1 時 5 4\nsilent: 2\n"

fn with_tool(scene: fn()) {
  scenarios.run(main, autostart: false, files: [("in", lesson), ("old.svg", "old")], scene)
}

fn failure(exit_code: u8, message: Str) -> CommandResult {
  CommandResult { exit_code, stderr: "kaeriten: {message}\n" }
}

fn refusal(line: Int, reason: Str) -> CommandResult {
  failure(1, "line {line}: the marks can't express this order: {reason}")
}

test "the picture is the same from a file or a pipe, printed or saved" with scenarios {
  with_tool(() => {
    picture = run_command("in").stdout
    expect picture.starts_with("<svg ") and picture.ends_with("</svg>\n")
    expect picture.contains(">レ<")
    expect run_command("", input: lesson) == CommandResult { stdout: picture }
    expect run_command("in -o old.svg") == CommandResult {}
    expect read_file("old.svg") == picture
  })
}

test "only the beginner's edition, which is the default, has guides" with scenarios {
  with_tool(() => {
    beginner = run_command("in --edition beginner").stdout
    marks = run_command("in --edition marks").stdout
    expect run_command("in").stdout == beginner
    expect beginner.contains(">レ<") and marks.contains(">レ<")
    for guide in [`class="arrow"`, `class="number"`] {
      expect beginner.contains(guide) and not marks.contains(guide)
    }
  })
}

test "a column holds ten characters by default" with scenarios {
  with_tool(() => {
    size = each(10, 11)
    order = List.filled_by(size, at => "{at + 1}").join(" ")
    picture = run_command("", input: "text: {"字".repeat(size)}\norder: {order}").stdout
    expect picture.count(`class="column"`) == if size == 10 { 1 } else { 2 }
  })
}

test "the picture is named by its title, if it has one" with scenarios {
  with_tool(() => {
    expect run_command("in").stdout.contains("<title>論語</title>")
    expect run_command("", input: "text: 学\norder: 1").stdout
      .contains("<title>Classical Chinese with return marks</title>")
  })
}

test "an order that the marks can't express is reported, and nothing is drawn" with scenarios {
  with_tool(() => {
    expect run_command("-o old.svg", input: "{lesson}text: 春夏秋冬\norder: 3 1 4 2") == refusal(
      9,
      "it returns from 秋 (3) to 春 (1) while 夏 (2) is still unread, so two returns would cross",
    )
    expect read_file("old.svg") == "old"
    expect run_command("", input: "text: 三省吾身\norder: 3 4 1 2")
      == refusal(2, "it returns to 三 (1) and reads 三省 as one word, which needs a link: symbol")
    expect run_command("", input: "link: -\ntext: 未省身\norder: 1 3 1 2\nkana: 未=/ず")
      == refusal(3, "未 (1) is read twice, so it can't be part of a linked word")
    expect run_command("", input: "level: 一 二\ntext: 不為児孫買美田\norder: 3 4 2 6 7 5 1")
      == refusal(
        3,
        "the way back from 田 (7) to 不 (1) needs a series of 3 symbols at level 2 or later",
      )
  })
}

test "each other failure has its exit code" with scenarios {
  with_tool(() => {
    expect run_command("", input: "") == failure(1, "there's no text: line in the input")
    expect run_command("x") == failure(2, `"x": no such file or folder`)
    expect run_command("in -o ./in") == failure(2, "the picture would overwrite the input")
    expect run_command("in --height 0").exit_code == 2
    expect run_command("in -o no/such.svg").exit_code == 3
    expect run_command("--help").stdout.contains("usage")
  })
}

test "whatever fails, a saved picture is the old one or the new one" with scenarios {
  with_tool(() => check_all_or_nothing("in -o old.svg"))
}

// Changes one byte of a valid input, or truncates the input there.
test "damaged input doesn't hang or crash the program" (position: u16, new_byte: u8?) {
  var input = copy lesson.bytes
  index = Int(position) % input.size
  if new_byte is some(byte) { input[index] = byte } else { input.truncate(index) }
  _ = tasks.isolated(
    limits: tasks.Limits { cpu: :total(1s), memory: 1 << 28 },
    () => render(input, page.Format { edition: :beginner, height: 3 }).size catch Problem(_) { 0 },
  )
}

test "a reader that goes away ends the tool with 141" with scenarios {
  with_tool(() => {
    process = start_command("in")
    process.close_output()
    expect process.wait_for_exit(1m) == 141
  })
}
