// The two editions, and the colors that they're printed in.

pub type Edition = beginner | marks

pub const paper = "#fffdf7"
pub const ink = "#1c1917"
pub const faint = "#9a938c"
pub const badge_color = "#efe8d8"  // Behind the beginner's numbers.
const reversal_color = "#c2361c"
const level_colors: List<Text> = ["#1d5fb8", "#1b7f45", "#8a3bb0", "#a26206"]

// For a beginner, a mark and its arrow share a color. `level` is none for a reversal.
pub fn Edition.mark_color(self, level: Size?) -> Str {
  if self is :marks { return ink }
  if level is some(index) { level_colors[index % level_colors.size] } else { reversal_color }
}

pub fn Edition.character_color(self, is_silent: Bool) -> Str {
  if self is :beginner and is_silent { faint } else { ink }
}
