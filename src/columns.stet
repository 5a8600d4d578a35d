// Breaks a sentence into columns.
import ./returns { Return }

// The most characters that a column may hold.
pub type Height = Int where it >= 1

// The characters from `start` up to, but not including, `end`.
pub data Column { start: Size, end: Size }

pub fn split(size: Size, returns: [Return], height: Height) -> List<Column> {
  // The columns hold every character once and in order, and none is empty or too tall.
  claim if size == 0 {
    result.is_empty()
  } else {
    result.size > 0 and result[0].start == 0 and result[result.size - 1].end == size
  }

  claim every i in 1..result.size { result[i].start == result[i - 1].end }
  claim every column in result { 1 <= column.end - column.start <= height }

  is_spanned = spanned_gaps(size, returns)
  var columns = List<Column>(), start = 0
  while start < size {
    end = if size - start <= height { size } else { choose_end(start, height, is_spanned) }
    columns.push(Column { start, end })
    start = end
  }

  columns
}

// Ends a column early, though no less than half full, if that keeps a return from being split.
fn choose_end(start: Size, height: Height, is_spanned: [Bool]) -> Size {
  claim start < result <= start + height

  for length in reverse height.ceil_div(2)..=height {
    if not is_spanned[start + length] { return start + length }
  }

  start + height
}

// For each character, whether a return passes through the gap above it.
fn spanned_gaps(size: Size, returns: [Return]) -> List<Bool> {
  var is_spanned = List.filled(size, false)
  for back in returns {
    for at in back.to + 1..=back.from { is_spanned[at] = true }
  }

  is_spanned
}
