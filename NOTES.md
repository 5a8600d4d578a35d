# Notes

## Open questions
- **Characters that are read twice** (未, 将, 当 and the like). The spec gives each character one
  place in the order, or none, so an order that names one twice is reported. An editor can give
  its second reading, which is the one that carries the mark.
- **Compound words.** Textbooks return to a word such as 三省 by joining its characters with a
  stroke, which the spec doesn't mention. Such an order is reported, unless the editor supplies a
  symbol for that stroke. Should a stroke also pass over a silent character, as in 撫而育之 read as
  之 撫 育? Today it can't, and that order is reported as crossing.
- **Should series be reused when they run out?** The spec only asks that an enclosing return have a
  different series. The program asks more, in two ways, and so refuses some orders that could be
  read. The alternative is to relax each for just those orders, and print unusual marks.
  - The series has to be a later one. With only 一 二 and then 甲 乙 丙, `3 5 6 4 2 7 1` is refused,
    though 一 二 could go round 甲 乙 丙.
  - A run encloses all that's read while it waits, as in textbooks. With only 一 二,
    恥二功名不一レ顕二天下一 is refused. So is `2 8 9 7 10 6 11 5 12 4 3 1` with the defaults.

## Rules that must always hold
1. A reader who follows the marks reads the characters in exactly the order that I supplied, and
   never reads one that I declared silent.
2. A long return that encloses another uses a later series of symbols than the one inside it.
3. If the marks can't express my order, I'm told why, and get no picture. If they can, within rule 2
   and the rules below, I get one.
4. My characters are printed once each and never rearranged: top to bottom, then right to left.
5. No character drops out of the reading unless I declared it silent.
6. Guide arrows lead where the marks do, and never overlap or cross each other.

## Other rules
- A reversal only joins two neighbors, and always does. A return over a silent character, or from a
  compound word, is a long one. Punctuation between two characters doesn't part them.
- Long returns that follow straight on from each other are one run, such as 一 二 三, and a reversal
  ends a run. A character can have both kinds of mark, as in 一レ.
- A run encloses everything that's read while one of its marks waits. So in 恥中功名不上レ顕二于天下一,
  the run that starts at 不 takes a later series than 一 二, though it starts above them.
- A run takes the first series that comes after all those it encloses and has enough symbols.
- Any `level:` line replaces all the default series. No symbol may have two meanings. Two forms of
  one character, such as 一 and ㆒, are the same symbol, unless one is in a circle or a box. Characters
  that merely look alike, such as 二 and ニ, are left to the editor.
- A compound word's mark and arrows are at its first character.
- The marks edition doesn't show which characters are silent, as textbooks don't.
- Arrows show returns only. One that's split between columns has the number of the character that it
  leads to at each break.
- A column ends early, though no less than half full, if that avoids splitting a return. Both
  editions break their columns in the same places.
- Spaces in a text are dropped. Control characters and invisible ones are refused, except for a
  variation selector straight after a character or a symbol that isn't punctuation.
- Punctuation is whatever Unicode classes as such. So the ditto mark 〃 has no place in the order,
  while 々, ～ and ─ are characters, which have to be read or silent.
- In `order:` and `silent:`, a number is always a position, even if the text has that digit.
- A comment is a whole line. A # further on is part of the value.
- The first mistake ends the run, and no picture is written, even for the other sentences. The
  picture is never written to the input file, whether the two are named or redirected. That can't
  save one that's piped in, as in `cat in | kaeriten -o in`, or that the shell empties with `> in`.
