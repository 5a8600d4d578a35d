test "furigana and okurigana are each optional" {
  expect parse_item("学=(まな)ビテ")
    == Item { name: "学", kana: Kana { furigana: "まな", okurigana: "ビテ" } }
  expect parse_item("12=ニ") == Item { name: "12", kana: Kana { okurigana: "ニ" } }
  expect parse_item("不=[ず]").kana == Kana { furigana: "ず", replaces_character: true }
}

test "each sign may be full-width" {
  (equals, open, close) = (each("=", "＝"), each(0, 1), each(0, 1))
  expect parse_item("吾{equals}{["(", "（"][open]}わ{[")", "）"][close]}ガ")
    == parse_item("吾=(わ)ガ")
  expect parse_item("不{equals}{["[", "［"][open]}ざ{["]", "］"][close]}ル")
    == parse_item("不=[ざ]ル")
}

test "a name is kept as it was typed, even if it's an equals sign" {
  name = each("=", "＝", "葛\u{e0100}", "１２")
  expect parse_item("{name}=ニ").name == name
}

test "an item that's empty or out of order is refused" {
  expect parse_item(each("学", "ビテ", "=", "=ニ")) fails Malformed.no_name
  expect parse_item("学=") fails Malformed.empty
  expect parse_item(each("学=()", "学=[]ブ")) fails Malformed.empty_furigana
  expect parse_item(
    each("学=(まな", "学=(まな]", "学=[まな)", "学=((まな))", "学=(学)")
  ) fails Malformed.bad_furigana
  expect parse_item(
    each("学=ブ(まな)", "学=(ま)(な)", "学=まな)", "学=ビ=テ", "学=ﾆ", "学=ブ。")
  ) fails Malformed.bad_okurigana
}

test "kana are ぁ to ゖ, ァ to ヶ, and ー" {
  for code in 0x3001..0x3200 {
    c = Char.of(u32(code)) else panic("it's no surrogate")
    is_kana = 0x3041 <= code <= 0x3096 or 0x30a1 <= code <= 0x30f6 or code == 0x30fc
    for word in ["学=({c})", "学=[{c}]", "学={c}", "学=/{c}"] {
      if is_kana { expect parse_item(word).name == "学" } else { expect parse_item(word) fails _ }
    }
  }
}

test "a second reading follows a slash of either width" {
  expect parse_item("未=(いま)ダ{each("/", "\u{ff0f}")}ず").kana
    == Kana { furigana: "いま", okurigana: "ダ", second_reading: "ず" }
  expect parse_item("未=/ず").kana == Kana { second_reading: "ず" }
  expect parse_item(
    each("未=/", "未=ダ/", "未=/ず/ず", "未=/(ず)")
  ) fails Malformed.bad_second_reading
  expect parse_item("未=(いま/ず)") fails Malformed.bad_furigana
}

test "katakana become hiragana" {
  expect to_hiragana("ァアガッヰンヴヵヶーぁずゖ") == "ぁあがっゐんゔゕゖーぁずゖ"
}
