import ./characters
import ./sentence { Sentence }

fn whole(text: Str, order: [Size]) -> Drawing {
  marked = marking.derive(Sentence(characters.split(text), order, []), Symbols.textbook())
  draw_column(marked, Column { start: 0, end: order.size }, Symbols.textbook(), :marks)
}

test "marks and a stop fit in the gap, so rows stay level across columns" {
  expect whole("従心所欲", [0, 1, 2, 3]).centers == [20, 90, 160, 230]
  expect whole("従心、所。欲", [1, 3, 2, 0]).centers == [20, 90, 160, 230]
}

test "brackets take room of their own" {
  expect whole("曰「学。」而", [0, 1, 2]).centers == [20, 110, 200]
}

test "a numeral is set above a reversal, below the character and on its left" {
  body = whole("従心所欲", [1, 3, 2, 0]).body.xml()
  expect body.contains(`x="-15" y="193" font-size="15" fill="#1c1917">一<`)
  expect body.contains(`x="-15" y="207" font-size="15" fill="#1c1917">レ<`)
}

test "a half-width bracket is centered in the half square that it's given" {
  body = whole("従心所(欲)", [1, 3, 2, 0]).body.xml()
  expect body.contains(`y="207" font-size="15" fill="#1c1917">レ<`)
  expect body.contains("rotate(90 0 220)") and body.contains("rotate(90 0 280)")
}

// Sets 学 with the kana of this item, then any punctuation, and then 而.
fn with_kana(item: Str, after: Str = "") -> Drawing {
  var text = characters.split("学{after}而")
  text[0].kana = kana.parse_item(item).kana
  marked = marking.derive(Sentence(text, [0, 1], []), Symbols.textbook())
  draw_column(marked, Column { start: 0, end: 2 }, Symbols.textbook(), :marks)
}

test "furigana are on the right, and okurigana at the lower right" {
  body = with_kana(each("学=(ま)ブ", "学=[ま]ブ")).body.xml()
  expect body.contains(`class="furigana" x="30" y="12" font-size="14" fill="#1c1917">ま<`)
  expect body.contains(`class="okurigana" x="30" y="38" font-size="14" fill="#1c1917">ブ<`)
}

test "only long kana push the next character down" {
  expect with_kana(each("学=ビテ", "学=(まな)ビテ", "学=(まなびて)")).centers == [20, 90]
  expect with_kana("学=(まな)バザルベカラズ").centers == [20, 156]
}

test "a second reading is on the left, and a long one pushes the next character down too" {
  var drawing = Drawing { bottom: em }
  drawing.add_kana(Kana { second_reading: "ごとクナル" })
  expect drawing.body.xml().contains(`x="-30" y="12" font-size="14" fill="#1c1917">ご<`)
  expect drawing.bottom == 70
}

test "punctuation comes below the kana" {
  expect with_kana("学=ブ", "。").centers == [20, 90]
  expect with_kana("学=ビテ", "。").centers == [20, 104]
}
