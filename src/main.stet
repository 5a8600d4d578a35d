// kaeriten [FILE] [--edition beginner|marks] [--height N] [--no-kana] [--reading] [-o FILE]
import cli
import io
import system
import ./columns { Height }
import ./edition { Edition }
import ./fields { Problem }
import ./marking { Marked }
import ./page
import ./source
import ./written_reading

// Draws classical Chinese in vertical columns as SVG, with return marks for its Japanese reading.
data Options {
  file: cli.FileOrDash?,  // the sentences and their reading orders, or else standard input
  edition: Edition = :beginner,  // a beginner's has numbers and guide arrows as well as marks
  height: Height = 10,  // the most characters in a column
  no_kana: Bool,  // leave the kana off the picture for an exercise, except for second readings
  reading: Bool,  // write the Japanese reading out as text, in place of the picture
  out: cli.FileOrDash?,  // where to save the output, or else standard output
}

Options is cli.Cli {
  file as "FILE", edition as "--edition", height as "--height N", out as "-o --out FILE"
}

type Output = picture(page.Format) | reading

fn render(input: [u8], output: Output) -> Text {
  // The same files are refused for the reading as for the picture.
  claim succeeds
    == (source.parse(input) returns given
      and every entry in given.entries { marking.derive(entry.sentence, given.symbols) returns _ })

  // Nothing is drawn or written unless all the sentences could be marked, and they keep their
  // order.
  claim before page.draw(_, drawn, supplied, _) {
    any source.parse(bytes) returned given {
      bytes == input
        and supplied == given.symbols
        and drawn.size == given.entries.size
        and every i, marked in drawn { marked.sentence == given.entries[i].sentence }
    }
  }

  claim before written_reading.write_all(written) {
    any source.parse(bytes) returned given {
      bytes == input
        and written.size == given.entries.size
        and every i, marked in written { marked.sentence == given.entries[i].sentence }
    }
  }

  claim if succeeds and output is :picture(_) { page.draw returned result }
  claim if succeeds and output is :reading { written_reading.write_all returned result }

  parsed = source.parse(input)
  var sentences = List<Marked>()
  for done, entry in parsed.entries {
    invariant sentences.size == done
      and every i, marked in sentences { marked.sentence == parsed.entries[i].sentence }

    marked = marking.derive(entry.sentence, parsed.symbols) catch refusal {
      reason = refusal.explain(entry.sentence.characters)
      fail Problem { line: entry.line, message: "the marks can't express this order: {reason}" }
    }

    sentences.push(marked)
  }

  match output {
    :picture(format) => page.draw(parsed.title, sentences, parsed.symbols, format)
    :reading => written_reading.write_all(sentences)
  }
}

// Prints the message on standard error, with any control characters escaped, and returns the code.
fn report(exit_code: u8, message: Str) -> u8 {
  io.report(exit_code, "kaeriten: {system.unquoted_line(message)}")
}

// `file` describes the file that the bytes came from, if there was one.
data Input { bytes: List<u8>, file: system.Stat? }

// With no path, it reads standard input, which is a file too after `< FILE`.
fn read_input(path: Path?) -> Input {
  opened = if path is some(name) { io.open(name) } else { io.open_stdin() }
  some(file) = opened else return Input { bytes: io.read_stdin(), file: stat_stream("/dev/stdin") }
  Input { bytes: file.read_all(), file: file.stat() }
}

// With no path, it asks about standard output, which is a file too after `>> FILE`. A terminal can
// be both the input and the output, so only a regular file counts.
fn Input.is_at(self, path: Path?) -> Bool {
  output = if path is some(name) { io.stat(name) } else { stat_stream("/dev/stdout") }
  @file is some(file) and file.kind is :file and output is some(there) and file.is_same_file(there)
}

// The standard streams still work on a system that won't say what's behind them.
fn stat_stream(path: Path) -> system.Stat? {
  io.stat(path) catch _ { none }
}

fn main() -> u8 {
  // After a mistake or a refusal, nothing is printed or saved.
  claim before io.save_or_print(_, _) { render returned _ }
  claim never uses files except [files.read, io.save_or_print]
  claim never uses Stdout except [cli.read, cli.report, io.save_or_print]

  options = cli.read<Options>("kaeriten") catch e { return cli.report(e) }
  out = options.out?.path()
  input = read_input(options.file?.path()) catch e { return report(2, "{e}") }
  is_same = input.is_at(out) catch e { return report(3, "{e}") }
  format = page.Format {
    edition: options.edition,
    height: options.height,
    is_exercise: options.no_kana,
  }

  output = if options.reading { Output.reading } else { Output.picture(format) }
  if is_same {
    what = if options.reading { "reading" } else { "picture" }
    return report(2, "the {what} would overwrite the input")
  }

  rendered = render(input.bytes, output) catch problem {
    place = if problem.line is some(line) { "line {line}: " } else { "" }
    return report(1, place + problem.message)
  }

  io.save_or_print(out, add => add(rendered)) catch e { return report(3, "{e}") }
  0
}
