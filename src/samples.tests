// Sentences for the tests of several modules.
import ./sentence { Character, Sentence }

// `order` counts from 1, as an editor does. The characters that it leaves out are silent.
pub fn sample(text: Str, order: [Int]) -> Sentence {
  characters = text.char_list().map(c => Character { glyph: "{c}" })
  positions = order.map(number => Size(number - 1))
  var silent = List<Size>()
  for at in 0..characters.size {
    if not positions.has(at) { silent.push(at) }
  }

  Sentence(characters, positions, silent) catch _ { panic("a sample's order is valid") }
}
