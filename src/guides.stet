// Adds the beginner's guides to a sentence: on the left of each character its places in the reading
// order, and on the right an arrow for each return.
import markup
import ./columns { Column }
import ./edition { Edition, faint, ink }
import ./lanes
import ./marking { Marked }
import ./returns { Return }
import ./sentence { Sentence }
import ./typeset { Reach, Drawing }

const clearance = 5    // Guides keep this far from the characters and their kana.
const first_lane = 16  // From where the arrows start.
const end_offset = 7   // An arrow leaves above a character's center, and arrives below it.
const bend = 6
const digit_width = 7
const badge_pitch = 22  // Between the two numbers of a character that's read twice.

// `drawings` has one item for each of `columns`, and `text` is how far they reach so far. Returns
// how far they reach with their guides.
pub fn add(marked: Marked, columns: [Column], text: Reach, edit drawings: List<Drawing>) -> Reach {
  numbering = Numbering(marked.sentence)
  Reach {
    left: add_badges(numbering, columns, text.left, edit drawings),
    right: add_arrows(marked, numbering, columns, text.right, edit drawings),
  }
}

data Numbering {
  numbers: List<List<Size>>,  // For each character, its places in the reading, counting from 1.
  width: Int,                 // Of the longest number.
}

fn Numbering.new(sentence: Sentence) -> Numbering {
  var numbers = List.filled(sentence.characters.size, List<Size>())
  for step, at in sentence.readings { numbers[at].push(step + 1) }
  Numbering { numbers, width: "{sentence.readings.size}".size * digit_width }
}

// Puts them beyond `text_left`, and returns how far left they reach.
fn add_badges(
  numbering: Numbering,
  columns: [Column],
  text_left: Int,
  edit drawings: List<Drawing>,
) -> Int {
  width = max(20, numbering.width + 6)
  x = -text_left - clearance - width / 2
  for index, column in columns {
    edit drawing = drawings[index]
    for at in column.start..column.end {
      drawing.body.add(badges(numbering.numbers[at], x, drawing.centers[at - column.start], width))
    }
  }

  text_left + clearance + width
}

// A silent character has a cross in place of a number.
fn badges(numbers: [Size], x: Int, y: Int, width: Int) -> Html {
  if numbers.is_empty() { return small_text("number", "×", x, y, faint) }

  var drawn: Html = ""
  top = y - (numbers.size - 1) * badge_pitch / 2
  for index, step in numbers { drawn.add(badge(step, x, top + index * badge_pitch, width)) }
  drawn
}

fn badge(step: Size, x: Int, y: Int, width: Int) -> Html {
  """
    <rect x="{x - width / 2}" y="{y - 10}" width="{width}" height="20" rx="10" fill="#efe8d8"/>
    {small_text("number", "{step}", x, y, ink)}
    """
}

// Puts them beyond `text_right`, and returns how far right they reach, or that if there are none.
fn add_arrows(
  marked: Marked,
  numbering: Numbering,
  columns: [Column],
  text_right: Int,
  edit drawings: List<Drawing>,
) -> Int {
  var right = text_right
  edge = text_right + clearance
  lane_pitch = max(14, numbering.width + 4)
  for index, lane in lanes.assign(marked.returns, marked.marks.size) {
    back = marked.returns[index]
    arrow = Arrow {
      back,
      edge,
      x: edge + first_lane + lane * lane_pitch,
      color: Edition.beginner.mark_color(level_of(back, marked)),
      label: numbering.numbers[back.to].last()
        else panic("a return leads to a character that's read"),
    }

    for spanned in column_index(columns, back.to)..=column_index(columns, back.from) {
      arrow.draw(columns[spanned], edit drawings[spanned])
    }

    right = max(right, arrow.x + lane_pitch / 2)
  }

  right
}

fn column_index(columns: [Column], at: Size) -> Size {
  columns.partition_point(column => column.end <= at)
}

fn level_of(back: Return, marked: Marked) -> Size? {
  if back.is_reversal { none } else { marked.marks[back.to].numeral?.level }
}

// It runs out from `edge` to its lane at `x`. `label` is the number of the reading that it leads
// to.
data Arrow { back: Return, edge: Int, x: Int, color: Str, label: Size }

// Draws the part that's in one column. An arrow that leaves by the top comes back in at the bottom
// of the column before, in the same lane, with its label at both ends.
fn Arrow.draw(self, column: Column, edit drawing: Drawing) {
  var path = ""
  if @back.from < column.end {
    y = drawing.centers[@back.from - column.start] - end_offset
    path.add("M{@edge} {y}H{@x - bend}Q{@x} {y} {@x} {y - bend}")
  } else {
    path.add("M{@x} {drawing.bottom}")
    drawing.body.add(small_text("continued", "{@label}", @x, drawing.bottom + 11, @color))
  }

  var head = ""
  if @back.to >= column.start {
    y = drawing.centers[@back.to - column.start] + end_offset
    path.add("V{y + bend}Q{@x} {y} {@x - bend} {y}H{@edge + 5}")
    head = "M{@edge - 1} {y}l8 -4v8z"
  } else {
    path.add("V-6")
    head = "M{@x} -13l4 8h-8z"
    drawing.body.add(small_text("continued", "{@label}", @x, -23, @color))
  }

  drawing.body.add("""
    <path class="arrow" d="{path}" fill="none" stroke="{@color}" stroke-width="1.6"/>
    <path d="{head}" fill="{@color}"/>

    """)
}

fn small_text(role: Str, text: Str, x: Int, y: Int, color: Str) -> Html {
  """
    <text class="{role}" x="{x}" y="{y + 4}" font-family="sans-serif" font-size="12" fill="{color}">{text}</text>

    """
}
