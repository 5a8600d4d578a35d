# kaeriten

Japanese textbooks print classical Chinese in its original order, with small return marks (返り点),
such as レ and 一 二, that tell a pupil when to skip ahead and come back. This program works those
marks out for you. You give it a sentence and the order in which it's read, and it draws the marked
sentence as an SVG picture, in vertical columns. It can also write out the Japanese reading
(書き下し文).

## A first lesson

Run these commands in the project's folder. They build the program, save a lesson of one sentence,
draw it, and print its reading.

```sh
stet build
cat > tmp/lesson.txt <<'END'
text: 不入虎穴。
order: 虎 穴 入 不
kana: 不=[ず] 入=(い)ラ 穴=ニ
END
tmp/main tmp/lesson.txt -o tmp/lesson.svg
tmp/main tmp/lesson.txt --reading
```

Open tmp/lesson.svg in a browser that has a Japanese font. From the top, its column has these:

| Character | Return mark | Place in the reading | Kana |
|-|-|-|-|
| 不 | レ | 4 | ず |
| 入 | 二 | 3 | いラ |
| 虎 | | 1 | |
| 穴 | 一 | 2 | ニ |

A pupil skips 不 and 入, and reads 虎穴. The mark 一 then leads back to 二, on 入, and レ leads from there
to 不. An arrow beside the column shows each of those two returns. The last command prints this:

    虎穴に入らず。

There are longer lessons in examples/sayings.txt and examples/kana.txt.

## Running it

The program reads the file that you name, or else standard input. It draws the beginner's edition,
which numbers the characters, grays the silent ones and has an arrow for each return. Its columns go
from right to left.

| Option | What it does |
|-|-|
| `-o FILE` | It saves the output in place of printing it. |
| `--edition marks` | It draws just the text, marks and kana, as a textbook does. |
| `--height N` | It puts at most N characters in a column. The default is 10. |
| `--no-kana` | It leaves the kana off, to make an exercise sheet. |
| `--reading` | It writes the Japanese reading as text, in place of the picture. |

If the lesson has a mistake, or an order that the marks can't express, the program says what's wrong
and exits with 1. It then gives no picture or reading, even of the other sentences. It exits with 2
for a bad option, an unreadable file or an output that's the input, and with 3 if the output can't
be written.

## Writing a lesson

A lesson is a UTF-8 file. Each line has a key, a colon and a value, unless it's blank, or is a
comment that starts with #.

    # Settings come first, and all are optional.
    title: 論語
    reversal: レ
    level: 一 二 三
    level: 上 (中) 下
    link: ―

    text: 学而時習之。
    order: 1 3 5 4
    silent: 2
    kana: 学=(まな)ビテ 時=ニ 習=フ 之=(これ)ヲ

    text: 吾日三省吾身。
    order: 1 日 5 身 三 省

Each sentence has a `text:` and an `order:`, and may have the other two of these lines:

| Key | What it gives |
|-|-|
| `text` | This is the sentence, which starts a new column. Punctuation is printed but not counted. |
| `order` | These are the characters **in the order that they're read**. Name each by its position in the text, from 1, or by itself if the text has it only once. |
| `silent` | These characters aren't read, and are named in the same way. Each character has to be in `order` or here. |
| `kana` | These are the furigana, okurigana and second readings, as the next section explains. |

The settings hold for the whole page:

| Key | What it gives |
|-|-|
| `title` | This is a heading, on the right of the page. |
| `reversal` | This symbol says to read two neighbors the other way round. The default is レ. |
| `level` | This is a series of symbols for longer returns. Give a line for each level of nesting, innermost first. Symbols in parentheses are only used when needed, the earliest first. The default series are 一 to 十, 上 (中) 下, 甲 to 癸, and 天 地 人. |
| `link` | This stroke joins a compound word, such as 三省, so that a return can lead to it. Links are drawn from the order, so don't type them in the text. There's no default. |

## Kana

Furigana show how a character is pronounced, and okurigana are the Japanese endings that follow it.
A sentence may have one `kana:` line for them, with spaces between its items. An item names a
character as `order:` does, and then has `=` and one or more of these parts, in this order:

| Part | Example | Where it's printed |
|-|-|-|
| Furigana, in parentheses or square brackets | `学=(まな)` `不=[ず]` | On the character's right |
| Okurigana | `時=ニ` `学=(まな)ビテ` | Below the furigana, at the lower right |
| `/` and a second reading | `未=(いま)ダ/ず` | On its left |

Kana are ぁ to ゖ, ァ to ヶ, and ー, and are printed as they're typed. Any of `=()[]/` may be
full-width. A character has at most one item, and a silent one has none.

A character with a second reading is named twice in `order:`, as in `order: 未 生 知 未` for 未知生. Its
first reading comes on the way down: all that's read earlier is above it, and the next thing is
below it. Only the second reading has marks and arrows, and the beginner's edition numbers both.

## An exercise sheet

`--no-kana` leaves the furigana and okurigana off the picture, in either edition, for pupils to
supply. The picture closes up, so no room is kept for them. It has the same marks as the full
lesson, and its columns break in the same places. The `kana:` lines are still checked, and
`--reading` gives the answer key.

Second readings are still printed, such as the ず of `未=(いま)ダ/ず`. No mark says that a character is
read twice, so without them the marks would lead a pupil to the wrong order.

## The written-out reading

`--reading` gives a line for each sentence, without the title. It refuses just the files that the
picture does, and `--edition`, `--height` and `--no-kana` make no difference to it.

Each character is written with its okurigana, and silent ones are left out. Furigana in square
brackets replace the character, and those in parentheses are left out. A second reading is just its
kana. Katakana from `kana:` become hiragana. Punctuation keeps its own order.

## Orders that can't be marked

An order that the marks can express always gets a picture. A series is never reused, a return that
encloses another takes a later series, and a link never passes over a silent character. Other marks
would mislead a pupil, so they don't count. That leaves four grounds for refusing an order, which is
reported with its line and the characters at fault:
- Two of its returns would cross, as they would if a word had a silent character inside it.
- It would link a character that's read twice.
- It needs a link, and there's no `link:`.
- The series are too few or too short for it.

## Rarer rules

These would spoil the page, so each is reported as a mistake:
- **A symbol can't contain any of `()（）`,** even if no sentence uses it. In `level:`, each optional
  symbol has its own pair around it, with no spaces inside, as in `一 二 (三) (四)`.
- **The link has to be a single character,** counted as in a text, so it can be ― but not ――. Other
  symbols may be longer.
- **A dash can't come straight after a character,** as in 謂―仁義 or 三 - 省, since it would pass for a
  link. That holds with or without `link:`. A dash is whatever Unicode classes as one, and spaces
  between the two don't count. One at the start of a text, or after other punctuation, stays as it
  is, as in 読書。――論語.
- **A comment can't go on after a line break.** Lines end in LF or CRLF, but some editors also start
  a new line at a lone carriage return, U+000B, U+000C, U+0085, U+2028 or U+2029. So only white
  space may follow one of those in a comment. A comment may hold anything else.

These rules decide where punctuation comes in the written-out reading:
- Each sign comes just before the first reading of any character below it, or else at the end.
- A closing bracket comes straight after the last reading inside its pair, if that's sooner, along
  with any punctuation that's still due before it. It pairs with the nearest unpaired opening one.
- Brackets wait. A pair with anything read inside it opens no sooner than just before the first such
  reading, and closes no sooner than straight after the last. So 「読」書, read as 書 読, is written
  書「読」. Any punctuation that follows a waiting bracket waits with it, even a closing bracket that
  would have come sooner.

## Limits

These slips in a lesson get no warning:
- With `link:`, a slip in `order:` can become a compound word, so check `--reading`. For example,
  読漢文 with `order: 3 1 2` in place of `2 3 1` links 読 to 漢, and is read 文読漢.
- U+2028 or U+2029 in `title:` or `level:` is a space, though some editors show it as the end of a
  line. It can hide a sentence, which then becomes part of the title or the series.
- A link with a variation selector or a combining mark isn't turned, so a stroke such as ─ then lies
  across the column.
- Rare blanks, such as U+1D159 and U+13441, are accepted as symbols, though a font that has them may
  draw nothing.
- Different characters that look alike, such as 二 and ニ, are accepted as two symbols.

The picture has these limits:
- The marks edition doesn't show which characters are silent, as textbooks don't.
- Long kana push the next character down, so `--height` doesn't limit how tall the picture is.
- No text can have a dash straight after a character, even as punctuation.

In the written-out reading, punctuation keeps its order while the words move, so it can land badly:
- A return across a comma or a stop puts it early. 聞、「王好楽。」, read as 王 楽 好 聞, is written
  、「王楽好。」聞.
- Two pairs of brackets that are read in reverse order can leave the second one empty. So
  「学」於『師』。 is written 師に「学ぶ」『』。
- A pair of brackets can also lose just some of its words. 「不」『知者』, read as 知 不 者, is written
  知「不」『者』.
- Straight quotes aren't brackets. 読"論語"。, read as 論 語 読, is written "論語読"。
- A stray ” closes the 「 around it. 曰、「読”論語”也。」, read as 曰 論 語 読 也, is written
  曰、論語「読””也。」.
- Okurigana always stay with their character, even inside a bracket. So 読『論語』 is written
  『論語を』読む, and can't be made 『論語』を読む.

The program refuses to write over its input. But it can't protect a lesson that's piped in, as in
`cat in | tmp/main -o in`, or one that the shell empties first, as in `tmp/main in > in`.

## What's proved and what's tested

`stet prove` checks the proofs, and `stet test --scripts` runs the tests.

The proofs cover what's worked out from the sentences and symbols. Reading those from the file,
passing the options on, and turning the answers into SVG or text are only tested.

"Following the marks" means what a model reader does (`follow` in src/marks.stet, and
`with_first_readings` in src/sentence.stet). That a person reads the same way is only tested. The
model is told which characters are silent, which the marks edition doesn't show a pupil.

These are proved, for sentences of any length:
- **Every character is accounted for.** It's read once, or twice if it has a second reading, or else
  it's declared silent and has no kana. The first of two readings comes on the way down. A sentence
  is refused if it breaks one of these rules, and otherwise goes on to be marked.
- **Following the marks gives exactly your order,** with both readings of a character that has two.
  Such a character is never in a linked word. Working out the marks never hangs or crashes.
- **A long return uses a later series than those inside it,** and the same one at both ends. Each
  run of marks, such as 一 二 三, takes the first such series that's long enough. It takes the symbols
  in order, and only leaves out optional ones that it doesn't need. No mark lacks a symbol.
- **An order is only refused on the four grounds above,** and only if no other choice of marks or
  series would avoid that ground. The first three refusals find the characters at fault. The
  messages, and which run is blamed for a series, are only tested.
- **The arrows are just the returns that your order makes,** and lead where the marks do. No two
  touch or cross when the sentence is laid out on a grid, as one long column. That they stay apart
  on the page, and across column breaks, is only tested.
- **A sentence's columns hold each character once and in order,** with no more than `--height` in
  any. Where they break is only tested.
- **The written-out reading drops, repeats and reorders nothing.** It has each reading in your
  order, and each punctuation sign in the text's. How a reading is spelled is only tested.
- **Brackets wait.** A pair isn't placed to open before the first reading inside it is due, or to
  close until the last is over. That doesn't promise that it holds its words, since it may open
  later. Which brackets are a pair, and just where any punctuation lands, are only tested.
- **An exercise loses only its furigana and okurigana.** It keeps its marks, returns and second
  readings, so following them still gives your order.
- **Every sentence that's found in the file goes to the picture or the reading,** in the file's
  order, and both refuse the same files. After a mistake or a refusal, neither is printed or saved.

These are only tested:
- Tests check that the file is read rightly, with its kana, that its mistakes are reported, and that
  the output is kept off the input.
- No symbol has two meanings or a parenthesis, or is U+FFFC, U+2800 or a character that Unicode
  calls invisible. Tests try Unicode's other forms of each character, and every word of up to four
  letters and parentheses.
- The link runs down the column, for each of Unicode's lines and dashes. A link of two or three
  strokes is refused.
- A dash after a character is refused, and other punctuation is printed as typed, for every text of
  up to five characters, spaces, dashes, stops and brackets. Each of Unicode's punctuation signs is
  also tried after a character.
- A comment hides no line after it, for every mix of up to four line breaks, spaces and sentences.
- The marks match those of well-known textbook sentences. For every order of up to seven characters,
  with any of them silent, a separate model agrees on which can be marked and how the marks read.
  So it does for up to six characters, with any of them read twice.
- A separate model agrees on where the punctuation comes in the written-out reading, for every short
  mix of characters, stops and brackets under three patterns of returns, and for random long ones.
  In every order of five characters, a lone pair of brackets holds all of its own that are read.
- All the drawing is only tested, starting with looking up each mark's symbol. A script reads the
  program's pictures back as a pupil would, for random pages of up to four sentences and for one
  sentence of 50,000 characters. The title, sentences, characters and punctuation are in order, and
  each kana is there once, beside its own character. The printed marks, kana, numbers and arrows
  give the supplied reading, which is the one that `--reading` writes, and just the silent
  characters are gray. Nothing overlaps, reaches another column or leaves the page, going by the
  squares that a Japanese font's glyphs fill. No test uses a real font, and the symbols on those
  pages are all single characters.
- Each of those pages that has kana is also read back as an exercise sheet. It's the picture of a
  file with no kana but the second readings, and has the full lesson's marks, numbers, arrows and
  column breaks.
- The pictures of the two lessons in examples/ match their saved checksums.
