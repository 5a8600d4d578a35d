# Reviews

## 2027-01-09, of 36a7537

I found two small bugs, both with symbols that the editor supplies. With well-formed symbols of one
character, I found no wrong mark, arrow or reading, and no panic or slow input.

### Bugs, worst first

**1. A link typed as a double dash is drawn across the column.** Japanese usually types a dash as ――.

    link: ――
    text: 三省身
    order: 3 1 2

- Right answer: a stroke that runs down the column from 三 to 省, as `link: ―` gives, or else a
  refusal. README.md calls the link "the stroke that joins a compound word".
- What it did: it exits 0, and both editions have a level bar between the two characters, which
  parts them and looks like a long 一. In Chromium the bar is 48 px wide, against a character's 40,
  and runs along the foot of the mark 二. `link: --` lies across the column too.

**2. A parenthesis in `level:` can be printed as part of a mark.**

    level: 一 二 (三 四)
    text: 使人読漢文
    order: 2 4 5 3 1

- Right answer: 使 has the mark 三, since README.md says that symbols "in parentheses are only used
  when needed". Or else the line is refused.
- What it did: it exits 0, and the mark of 使 is `(三`.
- Likewise with `text: 読漢文` and `order: 2 3 1`, where 読 should have 下. `level: 上 （中）下`, whose
  missing space is hard to see, gives it `（中）下` in 4 px type. `level: 上 ( 中 ) 下` gives it `(`.

### For the owner to decide
Each of these follows README.md or NOTES.md, but could hurt a user, and comes with no warning.

1. **The exercise sheet gives away second readings.** `--no-kana` prints all of すルヲ for
   `将=(まさ)ニ/すルヲ`. The ticket asked for a picture "as though the sentences had no `kana:` lines".
   This is the open question in NOTES.md. The beginner's edition shows both numbers in any case.
2. **A return across a comma or a stop puts it before the words that it followed.** 聞、「王好楽。」
   with `order: 王 楽 好 聞` is written 、「王楽好。」聞, which starts with a comma. Read as 之 侵 掠,
   侵・掠之。 is ・之侵掠。 Read as 書 読, 「読。」書 is 書「。読」.
3. **A pair of brackets can lose just some of its words.** README.md's limit says that the second of
   two pairs can be left empty, which is easy to spot. But 「不」『知者』 with `order: 2 1 3` is
   知「不」『者』, which looks like a sound quotation.
4. **Straight quotes take in the verb.** 読"論語"。 with `order: 2 3 1` is "論語読"。 Curly ones give
   “論語”読。
5. **The marks edition can't tell two readings apart.** 学於師 gives the same bytes for 師 学, with 於
   silent, as for 於 師 学. The proof that the marks give the order assumes a reader who knows which
   characters are silent.
6. **A comment after a series becomes marks.** With `level: 一 二 # inner`, 使 in bug 2 gets `#`.
7. **Symbols that look alike are accepted.** `level: 一 二` and `level: ニ 下` put 二 and ニ in one
   sentence. Unicode's own reversal mark ㆑ is accepted in a series while レ is the reversal.
8. **The lesson can still be lost.** `cat in | kaeriten -o in` replaces it with the picture, and
   exits 0. `kaeriten in > in` is refused, but the shell has emptied the file by then.

### What I tried
- 30,000 random sentences with nested and unpaired brackets, silent characters and second readings.
  `--reading` agreed on all of them with a model of README.md's rules that I wrote for this review.
- 500 new random pages, with sentences of up to 120 characters, through test/read_back.py's reader.
- 4,000 damaged copies of the examples. The picture, the sheet and the reading refused the same ones
  with the same message, and every SVG was well formed. examples/kana.txt, cut at each byte, never
  panicked.
- Odd text: CRLF, a lone CR, variation selectors, 𠮟, half-width punctuation, a wholly silent
  sentence, the same sentence twice, and the program's own output as its input.
- Files: soft, hard and dangling links, pipes, a full disk, closed streams, a folder, and a name
  that isn't UTF-8. Also bad options, and the largest `--height`.
- Ten inputs of about 100,000 characters, such as one chain of reversals, one linked word, and
  brackets nested to that depth. None took over 1.2 s.

I had no Japanese font, so I saw the layout and the dashes, but no real characters or kana.
