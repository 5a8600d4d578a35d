// Groups the fields of the editor's file into its settings and its sentences, and has each read.
import ./entries { Entry }
import ./fields { Field, Problem, find_once }
import ./settings
import ./symbols { Symbols }

pub data Source { title: Text?, symbols: Symbols, entries: List<Entry> }

pub fn parse(input: [u8]) -> Source {
  grouped = group(fields.parse(input))
  Source {
    title: find_once(grouped.settings, :title)?.value,
    symbols: settings.parse_symbols(grouped.settings),
    entries: grouped.blocks.map(block => entries.parse(block)),
  }
}

data Groups {
  settings: List<Field> = [],  // The fields before the first text, which hold for the whole page.
  blocks: List<List<Field>> = [],  // Each is a text, and the fields that follow it.
}

fn group(take all: List<Field>) -> Groups {
  var grouped = Groups {}
  for field in take all {
    match field.key {
      :title | :reversal | :link | :level => {
        if not grouped.blocks.is_empty() {
          fail field.problem("{field.key.name}: has to come before the first text:")
        }

        grouped.settings.push(field)
      }
      :text => grouped.blocks.push([field])
      :order | :silent | :kana => {
        edit block =
          grouped.blocks.last() else fail field.problem("{field.key.name}: has to follow a text:")
        block.push(field)
      }
    }
  }

  if grouped.blocks.is_empty() {
    fail Problem { message: "there's no text: line in the input" }
  }

  grouped
}
