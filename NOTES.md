# Notes

## Rules that must always hold
1. A reader who follows the marks and the kana reads the characters in exactly the order that I
   supplied. No character drops out unless I declared it silent, and then it's never read.
2. A long return that encloses another uses a later series of symbols than the one inside it.
3. If the marks can express my order, I get a picture. If they can't, I'm told why, and get none.
   `--reading` refuses just the files that the picture does. Only the marks that README.md and these
   notes describe count, since others would mislead a pupil. So these are all the grounds for
   refusing an order:
   - Two of its returns would cross. That includes a word with a silent character inside it, as a
     link never passes over one.
   - It returns to a compound word that has a character that's read twice.
   - It returns to a compound word, and I gave no `link:`, which has no default.
   - My series are too few or too short. They're never reused when they run out.
4. In a picture, my characters are printed once each and never rearranged: top to bottom, then right
   to left. Every kana is printed once too, beside its own character and overlapping nothing, except
   for those that `--no-kana` leaves off.
5. Guide arrows lead where the marks do, and never overlap or cross each other.
6. The written-out reading is what a pupil gets by following the printed marks and kana: my order
   exactly, with nothing dropped or repeated, and all my punctuation in order.
7. The exercise sheet has the same marks as the full lesson, and its columns break in the same
   places.
8. Every mark that a pupil needs can be seen, and is just the symbol that I meant. This has two
   limits: a link with a variation selector or a combining mark isn't turned to run down the column,
   and rare blanks such as U+1D159 are accepted as symbols.
9. No sentence of mine is left out without my being told. This has one limit: U+2028 or U+2029 in
   `title:` or `level:` is a space, and can hide a sentence.

## Other rules

### Marks
- A reversal only joins two neighbors, and always does. A return over a silent character, or from a
  compound word, is a long one. Punctuation between two characters doesn't part them.
- Long returns that follow straight on from each other are one run, such as 一 二 三, and a reversal
  ends a run. A character can have both kinds of mark, as in 一レ.
- A run encloses everything that's read while one of its marks waits. So in 恥中功名不上レ顕二于天下一,
  the run that starts at 不 takes a later series than 一 二, though it starts above them.
- A compound word's mark and arrows are at its first character.

### The picture
- The two numbers of a character that's read twice are one above the other, with the first on top.
- Furigana and a second reading start level with the top of their character. Punctuation after a
  character comes below its kana.
- Arrows and numbers make room for kana all through a sentence, so that they stay in line.
- An arrow that's split between columns has the number of the character that it leads to at each
  break, or its second number if it has two.
- A column ends early, though no less than half full, if that avoids splitting a return. Both
  editions break their columns in the same places.

### The written-out reading
- Brackets are whatever Unicode classes as opening or closing, which includes “ and ”. A pair with
  nothing read inside it is like any other punctuation, and so is a bracket with no partner. Both
  readings of a character count as inside its pair, so 「未」来 is written 「未だ来ず」.

### The input
- Any `level:` line replaces all the default series. No symbol may have two meanings. Two forms of
  one character, such as 一 and ㆒, are the same symbol, unless one is in a circle or a box.
- Spaces in a text are dropped. Control characters and invisible ones are refused, except for a
  variation selector straight after a character or a symbol that isn't punctuation. The invisible
  ones are those that Unicode classes as format characters or as ignorable, and U+FFFC and U+2800.
- Punctuation is whatever Unicode classes as such. So the ditto mark 〃 has no place in the order,
  while 々, ～ and ─ are characters, which have to be read or silent. Its dashes, which can't follow a
  character, include - and 〜, but not ー, − or ─.
- In `order:`, `silent:` and `kana:`, a number is always a position, even if the text has that
  digit.
- A `kana:` line may have no items. Half-width kana, ゝ and a separate voicing mark aren't kana.
- A comment is a whole line. A # further on is part of the value. White space before a comment's #
  isn't part of it, so a form feed or a carriage return may come there.
- The first mistake that's found ends the run. If several words in the settings can't be symbols,
  the first in the file is quoted, as it was typed.
- The output is never written to the input file, whether the two are named or redirected.
