# kaeriten

Turns the Japanese reading order of classical Chinese into return marks (レ, 一二, 上下 …), and draws
the text as SVG, in vertical columns from right to left. The **beginner** edition also numbers the
characters, grays the silent ones and draws an arrow for each return. The **marks** edition has only
the marks. To see either, you need a Japanese font.

    stet build
    tmp/main examples/sayings.txt -o tmp/beginner.svg
    tmp/main examples/sayings.txt --edition marks --height 8 -o tmp/marks.svg
    printf 'text: 読書\norder: 2 1\n' | tmp/main

`--height` is the most characters in a column, 10 by default. The exit code is 1 for a mistake in
the input or an order that the marks can't express, 2 for a bad option or an unreadable file, and 3
if the picture can't be written.

## The input

    # Settings come first, and all are optional.
    title: 論語
    reversal: レ
    level: 一 二 三
    level: 上 (中) 下
    link: ―

    text: 学而時習之。
    order: 1 3 5 4
    silent: 2

    text: 吾日三省吾身。
    order: 1 日 5 身 三 省

| Key | What it gives |
|-|-|
| `text` | A sentence, which starts a new column. Punctuation is printed but not counted. |
| `order` | The characters **in the order that they're read**. Name each by its position in the text, from 1, or by itself if the text has it only once. |
| `silent` | The characters that aren't read, named in the same way. Each character has to be in `order` or here. |
| `reversal` | The symbol for reading two neighbors the other way round. The default is レ. |
| `level` | The symbols for longer returns, with a line for each level of nesting, innermost first. One in parentheses is only used when needed. The default is 一 to 十, 上 (中) 下, 甲 to 癸, and 天 地 人. |
| `link` | The stroke that joins a compound word, such as 三省, so that a return can lead to it. There's no default. |
| `title` | A heading, on the right of the page. |

An order is refused, with its line and the characters at fault, if two of its returns would cross,
if the series are too few or too short for it, or if it needs a link and there's none.

## What's proved and what's tested

Proved:
- A sentence is accepted exactly when each of its characters is read once or declared silent.
  Reading those lists from the file is only tested.
- A run of long returns that goes back past the end of an earlier run gets a later series, with
  enough symbols, or the order is refused. Finding the runs, and refusing only when no series is
  left, are only tested.
- A sentence is divided into columns that hold each character once and in order, and none is too
  tall. Drawing them is only tested.
- Two arrows that pass the same stretch of text are assigned different lanes. Drawing them there
  is only tested.

Checked on every run: the program follows the marks that it derived, and draws nothing unless they
give exactly the supplied order.

Only tested:
- Marks match those of well-known textbook sentences. For every order of up to seven characters,
  with any of them silent, a separate model agrees on which can be marked and how the marks read.
- In the finished SVG, the characters are in order, and the printed marks, numbers and arrows give
  the supplied reading, for random sentences of up to 50,000 characters.
- Arrows don't cross.
