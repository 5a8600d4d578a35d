import ./samples { Piece }

fn written(character: Character) -> Text {
  character.before.join("") + character.glyph + character.after.join("")
}

fn pieces(text: Str) -> Text { split(text).map(character => written(character)).join("/") }

test "punctuation stays with the character that it belongs to" {
  expect pieces("子曰、「学而」。") == "子/曰、/「学/而」。"
  expect pieces("…子「…曰「") == "…子/「…曰「"
  expect pieces("。、") == ""
}

test "spaces are dropped, and a variation selector isn't a character" {
  expect pieces(" 葛\u{e0100}\u{3000}𠮷 □") == "葛\u{e0100}/𠮷/□"
}

test "nothing but spaces is lost, and nothing is moved" (before: List<Piece>, after: List<Piece>) {
  text = (before + [Piece.character] + after).map(piece => piece.text).join("")
  expect pieces(text).replace("/", "") == text.replace(Piece.space.text, "")
}
