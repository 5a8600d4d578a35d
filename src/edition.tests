test "a beginner can tell the reversal and the four series apart by their colors" {
  kinds: List<Size?> = [none, 0, 1, 2, 3]
  colors = kinds.map(level => "{Edition.beginner.mark_color(level)}")
  expect Set.of(colors).size == 5 and not colors.has(ink)
}

test "the marks edition is all in black" {
  expect Edition.marks.mark_color(each(none, 0, 5)) == ink
  expect Edition.marks.character_color(each(false, true)) == ink
}

test "a beginner sees the silent characters in gray" {
  expect Edition.beginner.character_color(true) == faint
  expect Edition.beginner.character_color(false) == ink
}
