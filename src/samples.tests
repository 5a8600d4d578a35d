// Inputs and helpers for the tests of several modules.
import ./sentence { Character, Sentence }
import ./source
import ./symbols { Series, Symbol, Symbols }

// `order` counts from 1, as an editor does. The characters that it leaves out are silent, and those
// that it names twice have a second reading.
pub fn try_sample(text: Str, order: [Int]) -> Sentence {
  var characters = text.char_list().map(c => Character { glyph: "{c}" })
  positions = order.map(number => Size(number - 1))
  var silent = List<Size>()
  for at in 0..characters.size {
    if not positions.has(at) { silent.push(at) }
    if positions.count(other => other == at) == 2 { characters[at].kana.second_reading = "ず" }
  }

  Sentence(characters, positions, silent)
}

pub fn sample(text: Str, order: [Int]) -> Sentence {
  try_sample(text, order) catch _ { panic("a sample's order is valid") }
}

// Visits every way to read some of `size` characters in some order, with the rest silent.
pub fn each_sentence(size: Size, visit: fn(Sentence)) {
  var orders: List<List<Int>> = [[]]
  while orders.pop() is some(order) {
    visit(sample("字".repeat(size), order))
    for number in 1..=size {
      if not order.has(number) { orders.push(order + [number]) }
    }
  }
}

pub type Move = read_next | skip | keep_silent | go_back | go_back_to_pair

// Acts out a reader's moves, which gives a long order whose returns nest.
pub fn nested_sentence(moves: [Move]) -> Sentence {
  var order = List<Int>(), skipped = List<Int>(), size = 0
  for move in moves {
    match move {
      :read_next => {
        size += 1
        order.push(size)
      }
      :skip => {
        size += 1
        skipped.push(size)
      }
      :keep_silent => size += 1
      :go_back => if skipped.pop() is some(number) { order.push(number) }
      :go_back_to_pair => if skipped.pop() is some(number) {
        if skipped.last() == number - 1 {
          _ = skipped.pop()
          order.push(number - 1)
        }

        order.push(number)
      }
    }
  }

  sample("字".repeat(size), order + skipped.reversed())
}

// Enough series, and long enough ones, for any sentence of `count` characters.
pub fn ample_symbols(count: Size) -> Symbols {
  levels = List.filled_by(count, level => {
    Series(List.filled_by(max(count, 2), place => Symbol { text: "{level}.{place}" }))
  })

  Symbols { reversal: "レ", levels, link: "-" }
}

// Every list of up to `max_size` of these items, with repeats, from the empty one up.
pub fn short_lists<T: Copy>(items: [T], max_size: Size) -> List<List<T>> {
  var lists: List<List<T>> = [[]], longest: List<List<T>> = [[]]
  for _ in 0..max_size {
    longest = longest.flat_map(list => items.map(item => list + [item]))
    lists.extend(longest)
  }

  lists
}

// The kinds of thing that a text is typed from.
pub table Piece   | text: Str {
  character       | "字"
  other_character | "習"
  space           | "\u{3000}"
  dash            | "―"
  stop            | "。"
  open            | "「"
  close           | "」"
}

// The texts that a drawing has with any of these classes, in the order that they're drawn.
pub fn drawn_texts(roles: [Str], body: Str) -> List<Text> {
  lines = body.lines().filter(line => roles.any(role => line.contains("class=\"{role}\"")))
  lines.map(line => "{line.cut_text("</text>").0.cut_last('>').1 else ""}")
}

pub fn texts_of(role: Str, body: Str) -> Text { drawn_texts([role], body).join(" ") }

// The line and the message of the mistake that's reported, or "none".
pub fn problem_in(input: Str) -> Text {
  _ = source.parse(input) catch e {
    return if e.line is some(line) { "{line}: {e.message}" } else { e.message }
  }

  "none"
}
