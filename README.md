# kaeriten

Turns the Japanese reading order of classical Chinese into return marks (レ, 一二, 上下 …), and draws
the text as SVG, in vertical columns from right to left. The **beginner** edition also numbers the
characters, grays the silent ones and draws an arrow for each return. The **marks** edition has only
the marks. To see either, you need a Japanese font.

    stet build
    tmp/main examples/sayings.txt -o tmp/beginner.svg
    tmp/main examples/sayings.txt --edition marks --height 8 -o tmp/marks.svg
    printf 'text: 読書\norder: 2 1\n' | tmp/main

`--height` is the most characters in a column, 10 by default. The exit code is 1 for a mistake in
the input or an order that the marks can't express, 2 for a bad option, an unreadable file or an
output that's the input, and 3 if the picture can't be written.

## The input

    # Settings come first, and all are optional.
    title: 論語
    reversal: レ
    level: 一 二 三
    level: 上 (中) 下
    link: ―

    text: 学而時習之。
    order: 1 3 5 4
    silent: 2

    text: 吾日三省吾身。
    order: 1 日 5 身 三 省

| Key | What it gives |
|-|-|
| `text` | A sentence, which starts a new column. Punctuation is printed but not counted. |
| `order` | The characters **in the order that they're read**. Name each by its position in the text, from 1, or by itself if the text has it only once. |
| `silent` | The characters that aren't read, named in the same way. Each character has to be in `order` or here. |
| `reversal` | The symbol for reading two neighbors the other way round. The default is レ. |
| `level` | The symbols for longer returns, with a line for each level of nesting, innermost first. Those in parentheses are only used when needed, the earliest first. The default is 一 to 十, 上 (中) 下, 甲 to 癸, and 天 地 人. |
| `link` | The stroke that joins a compound word, such as 三省, so that a return can lead to it. There's no default. |
| `title` | A heading, on the right of the page. |

An order is refused, with its line and the characters at fault, if two of its returns would cross,
if the series are too few or too short for it, or if it needs a link and there's none.

## What's proved and what's tested

The proofs start from the sentences and symbols that were read from the file, and stop where the
drawing begins. "Following the marks" means `follow` in src/marks.stet, a reader who is told which
characters are silent. That it reads as a person would is only tested.

Proved, for sentences of any length:
- A sentence is accepted exactly when each of its characters is read once or declared silent.
- Following the derived marks gives exactly the supplied order. Deriving them always ends, and never
  panics. The program still follows them on every run, but that check can't fail.
- A long return has one series at both ends, and any numeral between them is from an earlier series.
  Each run takes the first series that comes after those it encloses and has enough symbols. It
  takes them from the first, passing over only optional ones that it can do without. Every mark is
  one that there's a symbol for.
- An order is only refused as crossing if no marks at all would give it, and for a link if none
  would without one. It's only refused for want of a series if there's no way to choose one for each
  run, with runs and enclosing as NOTES.md defines them. A refusal for a crossing or a link holds
  the characters that are at fault. The messages, and the run that's blamed for a series, are only
  tested.
- The returns that become arrows are just those that the order makes, and the marks lead along each.
  In the lanes that they're given, no two share a point, even on the way out from the text and back.
  That's on a grid of lanes and half characters, in one unbroken column.
- A sentence is divided into columns that hold each character once and in order, and none is too
  tall. Where they break is only tested.
- The page is handed every sentence, in the editor's order. After a mistake or a refusal, no picture
  is printed or saved. That what's printed or saved is that page is only tested.

Only tested:
- Reading the file, including that no symbol is invisible or has two meanings, and keeping the
  picture off the input. test/symbols.py tries Unicode's other forms of each character as symbols,
  and its lines and dashes as the link.
- Marks match those of well-known textbook sentences. For every order of up to seven characters,
  with any of them silent, a separate model agrees on which can be marked and how the marks read.
- All the drawing, from looking up each mark's symbol on. test/read_back.py reads the built
  program's SVG, for random pages of up to four sentences and for one sentence of 50,000 characters.
  The title, sentences, characters and punctuation are in order. The printed marks, numbers and
  arrows give the supplied reading, and just the silent characters are gray. Nothing overlaps,
  reaches another column or leaves the page, going by the squares that a Japanese font's glyphs
  fill. No test uses a real font.
