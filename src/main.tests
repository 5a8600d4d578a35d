// Tests the command's files, streams and exit codes, by running the real main on a simulated
// machine. The tests in end_to_end/ use the same helpers, for what it draws, writes and refuses.
import tasks
import server/scenarios {
  CommandResult, check_all_or_nothing, read_file, run_command, start_command,
}

pub const lesson = "title: 論語\nlink: -\nlevel: 一 二\nlevel: 上 (中) 下\n"
  + "text: 「学而時習之。」\norder: 1 時 5 4\nsilent: 2\n"

pub const with_kana = "text: 未知『生』。\norder: 1 3 2 1\nkana: 未=(いま)ダ/ず 2=[し]ラ 生=ヲ\n"

// The machine has `lesson` in the file "in", and an earlier output in old.svg.
pub fn with_tool(scene: fn()) {
  scenarios.run(main, autostart: false, files: [("in", lesson), ("old.svg", "old")], scene)
}

// Draws the marks edition with no simulated machine, for tests that try many inputs.
pub fn draw_marks(input: Str) -> Text {
  render(input, Output.picture(page.Format { edition: :marks, height: 10 }))
}

pub fn failure(exit_code: u8, message: Str) -> CommandResult {
  CommandResult { exit_code, stderr: "kaeriten: {message}\n" }
}

test "the picture is the same from a file or a pipe, printed or saved" with scenarios {
  with_tool(() => {
    picture = run_command("in").stdout
    expect picture.starts_with("<svg ") and picture.ends_with("</svg>\n")
    expect picture.contains(">レ<")
    expect run_command("", input: lesson) == CommandResult { stdout: picture }
    expect run_command("in -o old.svg") == CommandResult {}
    expect read_file("old.svg") == picture
  })
}

test "the reading is saved as a picture is, and never over the input" with scenarios {
  with_tool(() => {
    expect run_command("in --reading -o old.svg") == CommandResult {}
    expect read_file("old.svg") == "「学時之習。」\n"
    expect run_command("in --reading -o in") == failure(2, "the reading would overwrite the input")
  })
}

test "each kind of failure has its exit code" with scenarios {
  with_tool(() => {
    expect run_command("", input: "") == failure(1, "there's no text: line in the input")
    expect run_command("x") == failure(2, `"x": no such file or folder`)
    expect run_command("in -o ./in") == failure(2, "the picture would overwrite the input")
    expect run_command("in --height 0").exit_code == 2
    expect run_command("in -o no/such.svg").exit_code == 3
    expect run_command("--help").stdout.contains("usage")
    expect run_command("--help").stdout.contains("--no-kana")
  })
}

test "whatever fails, a saved picture is the old one or the new one" with scenarios {
  with_tool(() => check_all_or_nothing("in -o old.svg"))
}

// Changes one byte of a valid input, or truncates the input there.
test "damaged input doesn't hang or crash the program" (position: u16, new_byte: u8?) {
  format = page.Format { edition: :beginner, height: 3, is_exercise: each(false, true) }
  output = each(Output.picture(format), Output.reading)
  var input = copy each(lesson, lesson + with_kana).bytes
  index = Int(position) % input.size
  if new_byte is some(byte) { input[index] = byte } else { input.truncate(index) }
  _ = tasks.isolated(
    limits: tasks.Limits { cpu: :total(1s), memory: 1 << 28 },
    () => render(input, output).size catch Problem(_) { 0 },
  )
}

test "a reader that goes away ends the tool with 141" with scenarios {
  with_tool(() => {
    process = start_command("in")
    process.close_output()
    expect process.wait_for_exit(1m) == 141
  })
}
