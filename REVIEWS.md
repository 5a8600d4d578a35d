# Reviews

## 2027-01-09, of 36a7537

I found two small bugs, both with symbols that the editor supplies. With well-formed symbols of one
character, I found no wrong mark, arrow or reading, and no panic or slow input.

### Bugs, worst first

**1. A link typed as a double dash is drawn across the column.** Japanese usually types a dash as ――.

    link: ――
    text: 三省身
    order: 3 1 2

- Right answer: a stroke that runs down the column from 三 to 省, as `link: ―` gives, or else a
  refusal. README.md calls the link "the stroke that joins a compound word".
- What it did: it exits 0, and both editions have a level bar between the two characters, which
  parts them and looks like a long 一. In Chromium the bar is 48 px wide, against a character's 40,
  and runs along the foot of the mark 二. `link: --` lies across the column too.

**2. A parenthesis in `level:` can be printed as part of a mark.**

    level: 一 二 (三 四)
    text: 使人読漢文
    order: 2 4 5 3 1

- Right answer: 使 has the mark 三, since README.md says that symbols "in parentheses are only used
  when needed". Or else the line is refused.
- What it did: it exits 0, and the mark of 使 is `(三`.
- Likewise with `text: 読漢文` and `order: 2 3 1`, where 読 should have 下. `level: 上 （中）下`, whose
  missing space is hard to see, gives it `（中）下` in 4 px type. `level: 上 ( 中 ) 下` gives it `(`.

### For the owner to decide
Each of these follows README.md or NOTES.md, but could hurt a user, and comes with no warning.

1. **The exercise sheet gives away second readings.** `--no-kana` prints all of すルヲ for
   `将=(まさ)ニ/すルヲ`. The ticket asked for a picture "as though the sentences had no `kana:` lines".
   This is the open question in NOTES.md. The beginner's edition shows both numbers in any case.
2. **A return across a comma or a stop puts it before the words that it followed.** 聞、「王好楽。」
   with `order: 王 楽 好 聞` is written 、「王楽好。」聞, which starts with a comma. Read as 之 侵 掠,
   侵・掠之。 is ・之侵掠。 Read as 書 読, 「読。」書 is 書「。読」.
3. **A pair of brackets can lose just some of its words.** README.md's limit says that the second of
   two pairs can be left empty, which is easy to spot. But 「不」『知者』 with `order: 2 1 3` is
   知「不」『者』, which looks like a sound quotation.
4. **Straight quotes take in the verb.** 読"論語"。 with `order: 2 3 1` is "論語読"。 Curly ones give
   “論語”読。
5. **The marks edition can't tell two readings apart.** 学於師 gives the same bytes for 師 学, with 於
   silent, as for 於 師 学. The proof that the marks give the order assumes a reader who knows which
   characters are silent.
6. **A comment after a series becomes marks.** With `level: 一 二 # inner`, 使 in bug 2 gets `#`.
7. **Symbols that look alike are accepted.** `level: 一 二` and `level: ニ 下` put 二 and ニ in one
   sentence. Unicode's own reversal mark ㆑ is accepted in a series while レ is the reversal.
8. **The lesson can still be lost.** `cat in | kaeriten -o in` replaces it with the picture, and
   exits 0. `kaeriten in > in` is refused, but the shell has emptied the file by then.

### What I tried
- 30,000 random sentences with nested and unpaired brackets, silent characters and second readings.
  `--reading` agreed on all of them with a model of README.md's rules that I wrote for this review.
- 500 new random pages, with sentences of up to 120 characters, through test/read_back.py's reader.
- 4,000 damaged copies of the examples. The picture, the sheet and the reading refused the same ones
  with the same message, and every SVG was well formed. examples/kana.txt, cut at each byte, never
  panicked.
- Odd text: CRLF, a lone CR, variation selectors, 𠮟, half-width punctuation, a wholly silent
  sentence, the same sentence twice, and the program's own output as its input.
- Files: soft, hard and dangling links, pipes, a full disk, closed streams, a folder, and a name
  that isn't UTF-8. Also bad options, and the largest `--height`.
- Ten inputs of about 100,000 characters, such as one chain of reversals, one linked word, and
  brackets nested to that depth. None took over 1.2 s.

I had no Japanese font, so I saw the layout and the dashes, but no real characters or kana.

## 2027-01-09, a second review, of 6831584

The code is the same as in the review above, so its findings still stand, and aren't repeated. I
found one more small bug, which takes an unusual character. With visible symbols, I found no wrong
mark, and no panic or slow input.

### Bug

**Two invisible characters are accepted as symbols, so a mark can't be seen.** They're U+FFFC, which
pasted rich text leaves in place of a picture, and the blank U+2800.

    printf 'reversal: \357\277\274\ntext: AB\norder: 2 1\n' | tmp/main --edition marks

- Right answer: a refusal, as U+200B and U+3164 get. NOTES.md says that invisible characters are
  refused, and README.md lists "no symbol is invisible" as tested.
- What it did: it exits 0, and Chromium shows exactly the same pixels as for `order: 1 2`. So a pupil
  reads A B, where the order is B A. U+2800 (`\342\240\200`) does the same.
- Either can hide in a series that looks right. With `level: 一 <U+FFFC> 二 三`, `text: 読漢文` and
  `order: 2 3 1`, 読 gets the invisible mark in place of 二.

### For the owner to decide
None of these is plainly against README.md or NOTES.md, but each could hurt a user, and exits 0 with
no warning.

1. **Once there's a `link:`, a slip in `order:` can become a compound word.** For 不入虎穴、不得虎子。,
   `3 4 2 1 7 8 5 6` has its last two numbers swapped, and links 不―得. For 読漢文, `3 1 2`, which
   copies the numbers that the beginner's edition prints, links 読―漢. Both are refused without
   `link:`, but one real compound needs it for the whole file. A link even passes over a full stop:
   読書。学礼 with `4 2 3 1` makes one word of 書。学.
2. **A dash in the text looks like the link.** With `link: ―`, 謂―仁義 read as 仁 義 謂, and 謂仁義 read
   as 義 謂 仁, are both printed 謂二―仁義一. In the marks edition, only the stroke's size tells them
   apart. And 三―省身 with `order: 3 1 2`, copied from a textbook with its stroke, gets two strokes,
   and the reading ―身三省.
3. **A stray closing quote closes the brackets around it.** If both inner quotes are typed as ”, then
   曰、「読”論語”也。」 with `order: 曰 論 語 読 也` is written 曰、論語「読””也。」, where 論語 has left
   the speech. With “ and ” it's 曰、「“論語”読也。」.
4. **A comment can swallow a sentence.** If a comment and the lines after it end in a lone CR or
   U+2028, they're all skipped, though some editors show them as separate lines. This gives only 書読:
   `printf 'text: 読書\norder: 2 1\n# 2\rtext: 学礼\rorder: 2 1\n' | tmp/main --reading`.
5. **The picture doesn't show which furigana replace their character.** `不=[ず]` and `不=(ず)` give
   the same bytes, but the answer key has ず for one and 不 for the other.

### What I tried
- 6,000 random sentences, each with its own random series. These had optional symbols anywhere but
  first, symbols of up to three characters, and `<`, `&` and quotes. The printed marks, and the 763
  refusals for want of a series, all agreed with a model of NOTES.md that I wrote for this review.
- The accepted ones again, with names for numbers, and with full-width typing, CRLF and a byte order
  mark. The pictures were the same. So were the marks when a file had a sentence three times.
- About 20 textbook sentences by hand, with 一レ, 上レ, 甲乙, a word of four characters, and two
  characters in a row that are read twice. Also glosses, footnote numbers, and quotations that run
  over several `text:` lines.
- Saving: 20 runs to one file at once, a file size limit, named pipes, `-o /dev/stdout >> log`, file
  modes, a name of 253 bytes, and roundabout paths to the input. Nothing was lost or left behind.
- Shift JIS, EUC-JP, ISO-2022-JP and UTF-16, which are all refused.
- 30,000 sentences in one file, which took at most 1.9 s and about 620 MB. Also returns nested 1,000
  deep, and a title and kana of 100,000 characters, which each took under 0.4 s.

I had no Japanese font either, so in Chromium I used Latin letters for the characters.
