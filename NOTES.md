# Notes

## Open questions
- **Characters that are read twice** (未, 将, 当 and the like). The spec gives each character one
  place in the order, or none, so an order that names one twice is reported. An editor can give
  its second reading, which is the one that carries the mark.
- **Compound words.** Textbooks return to a word such as 三省 by joining its characters with a
  stroke, which the spec doesn't mention. Such an order is reported, unless the editor supplies a
  symbol for that stroke.

## Rules that must always hold
1. A reader who follows the marks reads the characters in exactly the order that I supplied, and
   never reads one that I declared silent.
2. A long return that encloses another uses a later series of symbols than the one inside it.
3. If the marks can't express my order, I'm told why, and get no picture. If they can, I get one.
4. My characters are printed once each and never rearranged: top to bottom, then right to left.
5. No character drops out of the reading unless I declared it silent.
6. Guide arrows lead where the marks do, and never overlap or cross each other.
