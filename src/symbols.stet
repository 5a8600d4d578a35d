// The symbols that marks are printed with.
import unicode
import ./marks { Mark, Numeral }

// An optional symbol is left out of a run that's short enough to do without it, as 中 is in 上 下.
pub data Symbol { text: Text, is_optional: Bool = false }

// The symbols for long returns at one level of nesting, in the order that they're followed.
pub type Series = List<Symbol> where it.size >= 2 and not it[0].is_optional

pub data Symbols {
  reversal: Text,
  levels: List<Series>,  // The innermost comes first.
  link: Text?,           // Without it, a return can't lead to a compound word.
}

pub fn Symbols.textbook() -> Symbols {
  Symbols {
    reversal: "レ",
    levels: [
      plain_series("一二三四五六七八九十"),
      [Symbol { text: "上" }, Symbol { text: "中", is_optional: true }, Symbol { text: "下" }],
      plain_series("甲乙丙丁戊己庚辛壬癸"),
      plain_series("天地人"),
    ],
    link: none,
  }
}

fn plain_series(glyphs: Str) -> Series { glyphs.char_list().map(c => Symbol { text: "{c}" }) }

// `level` is none for a reversal.
pub data Printed { text: Text, level: Size? }

// The symbols that are printed below a character on its left, from the top: 一 and then レ.
pub fn Symbols.printed(self, mark: Mark) -> List<Printed> {
  var shown = List<Printed>()
  if mark.numeral is some(Numeral { level, place }) {
    shown.push(Printed { text: @levels[level][place].text, level })
  }

  if mark.is_reversed { shown.push(Printed { text: @reversal, level: none }) }
  shown
}

// Returns a symbol that has two meanings, which a reader couldn't tell apart.
pub fn Symbols.find_ambiguous(self) -> Text? {
  var texts: List<Text> = [@reversal]
  if @link is some(link) { texts.push(link) }
  for series in @levels { texts.append(series.map(symbol => symbol.text)) }

  var seen = Set<Look>()
  for text in texts {
    if not seen.add(look_of(text)) { return text }
  }

  none
}

// What a reader knows a symbol by. Its size and style don't count, so Unicode's return mark ㆒ is
// just 一, but a circle or a box does, so ① isn't 1.
data Look { plain: Text, framed: List<Char> }

fn look_of(text: Str) -> Look {
  visible = text.char_list().filter(c => not unicode.is_default_ignorable(c))
  Look {
    plain: unicode.nfkc(visible.map(c => "{c}").join("")),
    framed: visible.filter(c => is_framed(c)),
  }
}

// The characters that NFKC takes out of a circle or a box.
fn is_framed(c: Char) -> Bool {
  is_circled = c is '①'..='⑳' | 'Ⓐ'..='⓪' | '〶' | '㉄'..='㉇' | '㉑'..='㉾' | '㊀'..='㊿'
    | '㋐'..='㋾' | '🄫'..='🄮' | '🉐' | '🉑'
  is_circled or c is '🄰'..='🅏' | '🈁'..='🈻'
}

// Symbols come into use from the start of a series, and the optional ones after all the others.
spec fn is_used_before(series: Series, first: Size, second: Size) -> Bool {
  require first < series.size and second < series.size

  (series[first].is_optional, first) < (series[second].is_optional, second)
}

// Chooses the symbols for a run of `count` marks, and returns their places in the series.
pub fn choose(series: Series, count: Size) -> List<Size> {
  require 1 <= count <= series.size
  claim result.size == count and result[0] == 0
  claim every place in result { place < series.size }
  claim every i in 1..count { result[i - 1] < result[i] }

  // No symbol is left out in favor of one that a reader would expect less.
  claim every unused in 0..series.size {
    result.has(unused) or every used in result { is_used_before(series, used, unused) }
  }

  // Optional symbols only make up for what the others lack.
  var places = List<Size>(), lacking = count - series.count(symbol => not symbol.is_optional)
  for place, symbol in series {
    invariant places.size + lacking + series[place..].count(each => not each.is_optional) == count
    invariant lacking <= series[place..].count(each => each.is_optional)
    invariant every used in places { used < place }
    invariant every j in 0..places.size {
      every i in 0..j { places[i] < places[j] }
    }

    invariant place == 0 or (places.size > 0 and places[0] == 0)
    invariant every unused in 0..place {
      places.has(unused)
        or (series[unused].is_optional
          and lacking <= 0
          and every used in places { is_used_before(series, used, unused) })
    }

    invariant lacking >= 0 or every used in places { not series[used].is_optional }

    if symbol.is_optional {
      if lacking <= 0 { continue }
      lacking -= 1
    }

    places.push(place)
  }

  // Only a choice with no optional symbols is ever cut short.
  prove places.size == count or every i in 0..places.size { not series[places[i]].is_optional }
  prove every j in 0..places.size {
    every i in 0..j { places[i] < places[j] }
  }

  places.truncate(count)
  places
}
