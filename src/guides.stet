// Adds the beginner's guides to a sentence: on the left of each character its places in the reading
// order, and on the right an arrow for each return.
import markup
import ./columns { Column }
import ./edition { Edition, badge_color, faint, ink }
import ./lanes
import ./marking { Marked }
import ./returns { Return }
import ./sentence { Sentence }
import ./typeset { Drawing, Reach }

const clearance = 5  // Guides keep this far from the characters and their kana.

// These suit the font size in `small_text`.
const digit_width = 7
const baseline_drop = 4  // From a number's center to its baseline.

const badge_height = 20  // A badge is a circle, unless its numbers are too wide for one.
const badge_padding = 3  // On each side of the longest number.
const badge_pitch = 22   // Between the two numbers of a character that's read twice.

const first_lane = 16  // From where the arrows start.
const min_lane_pitch = 14
const label_padding = 2   // On each side, so that the labels of neighboring lanes stay apart.
const end_offset = 7      // An arrow leaves above a character's center, and arrives below it.
const bend = 6            // The radius of its corners.
const head_size = 8       // A head is as long as it's wide.
const head_overshoot = 1  // The tip goes this far past the edge that the arrows start from.

// The outlines of the heads, as SVG paths that go on from the tip.
const head_pointing_left: Text = "l{head_size} {-head_size / 2}v{head_size}z"
const head_pointing_up: Text = "l{head_size / 2} {head_size}h{-head_size}z"

// For an arrow that's split between columns. A column's top is at y = 0.
const exit_tip_y = -13  // The tip of the head by which it leaves the top of a column.
const exit_label_y = exit_tip_y - 10  // Its label clears that tip.
const entry_label_drop = 11  // From the bottom of the column that it comes into, to its label.

// A line stops inside its head, at this distance from the tip, so that no gap shows between them.
const line_end_at_character = head_size - 2
const line_end_at_exit = head_size - 1

// `drawings` has one item for each of `columns`, and `text` is how far they reach so far. Returns
// how far they reach with their guides.
pub fn add(marked: Marked, columns: [Column], text: Reach, edit drawings: List<Drawing>) -> Reach {
  numbering = Numbering(marked.sentence)
  Reach {
    left: add_badges(numbering, columns, text.left, edit drawings),
    right: add_arrows(marked, numbering, columns, text.right, edit drawings),
  }
}

data Numbering {
  numbers: List<List<Size>>,  // For each character, its places in the reading, counting from 1.
  width: Int,                 // Of the longest number.
}

fn Numbering.new(sentence: Sentence) -> Numbering {
  var numbers = List.filled(sentence.characters.size, List<Size>())
  for step, at in sentence.readings { numbers[at].push(step + 1) }
  Numbering { numbers, width: "{sentence.readings.size}".size * digit_width }
}

// Puts them beyond `text_left`, and returns how far left the columns then reach.
fn add_badges(
  numbering: Numbering,
  columns: [Column],
  text_left: Int,
  edit drawings: List<Drawing>,
) -> Int {
  width = max(badge_height, numbering.width + 2 * badge_padding)
  x = -text_left - clearance - width / 2
  for index, column in columns {
    edit drawing = drawings[index]
    for at in column.start..column.end {
      y = drawing.centers[at - column.start]
      stack_badges(numbering.numbers[at], x, y, width, edit drawing.body)
    }
  }

  text_left + clearance + width
}

// Centers one character's badges on (x, y). A silent character has a cross in place of a number.
fn stack_badges(numbers: [Size], x: Int, y: Int, width: Int, edit body: Html) {
  if numbers.is_empty() { return body.add(small_text("number", "×", x, y, faint)) }

  top = y - (numbers.size - 1) * badge_pitch / 2
  for index, number in numbers {
    center = top + index * badge_pitch
    body.add(badge(x, center, width))
    body.add(small_text("number", "{number}", x, center, ink))
  }
}

fn badge(x: Int, y: Int, width: Int) -> Html {
  radius = badge_height / 2
  """
    <rect x="{x - width / 2}" y="{y - radius}" width="{width}" height="{badge_height}" rx="{radius}" fill="{badge_color}"/>

    """
}

// Puts them beyond `text_right`, and returns how far right the columns then reach.
fn add_arrows(
  marked: Marked,
  numbering: Numbering,
  columns: [Column],
  text_right: Int,
  edit drawings: List<Drawing>,
) -> Int {
  var right = text_right
  edge = text_right + clearance
  lane_pitch = max(min_lane_pitch, numbering.width + 2 * label_padding)
  for index, lane in lanes.assign(marked.returns, marked.marks.size) {
    back = marked.returns[index]
    arrow = Arrow {
      back,
      edge,
      x: edge + first_lane + lane * lane_pitch,
      color: Edition.beginner.mark_color(level_of(back, marked)),
      label: numbering.numbers[back.to].last()
        else panic("a return leads to a character that's read"),
    }

    for spanned in column_index(columns, back.to)..=column_index(columns, back.from) {
      arrow.draw(columns[spanned], edit drawings[spanned])
    }

    right = max(right, arrow.x + lane_pitch / 2)
  }

  right
}

fn column_index(columns: [Column], at: Size) -> Size {
  columns.partition_point(column => column.end <= at)
}

fn level_of(back: Return, marked: Marked) -> Size? {
  if back.is_reversal { none } else { marked.marks[back.to].numeral?.level }
}

// It runs out from `edge` to its lane at `x`. `label` is the number of the reading that it leads
// to.
data Arrow { back: Return, edge: Int, x: Int, color: Str, label: Size }

// Draws the part that's in one column. An arrow that leaves by the top comes back in at the bottom
// of the column before, in the same lane, with its label at both ends.
fn Arrow.draw(self, column: Column, edit drawing: Drawing) {
  var path = ""
  if @back.from < column.end {
    y = drawing.centers[@back.from - column.start] - end_offset
    path.add("M{@edge} {y}H{@x - bend}Q{@x} {y} {@x} {y - bend}")
  } else {
    path.add("M{@x} {drawing.bottom}")
    drawing.body.add(
      small_text("continued", "{@label}", @x, drawing.bottom + entry_label_drop, @color)
    )
  }

  var head = ""
  if @back.to >= column.start {
    y = drawing.centers[@back.to - column.start] + end_offset
    tip_x = @edge - head_overshoot
    path.add("V{y + bend}Q{@x} {y} {@x - bend} {y}H{tip_x + line_end_at_character}")
    head = "M{tip_x} {y}{head_pointing_left}"
  } else {
    path.add("V{exit_tip_y + line_end_at_exit}")
    head = "M{@x} {exit_tip_y}{head_pointing_up}"
    drawing.body.add(small_text("continued", "{@label}", @x, exit_label_y, @color))
  }

  drawing.body.add("""
    <path class="arrow" d="{path}" fill="none" stroke="{@color}" stroke-width="1.6"/>
    <path d="{head}" fill="{@color}"/>

    """)
}

fn small_text(role: Str, text: Str, x: Int, y: Int, color: Str) -> Html {
  """
    <text class="{role}" x="{x}" y="{y + baseline_drop}" font-family="sans-serif" font-size="12" fill="{color}">{text}</text>

    """
}
