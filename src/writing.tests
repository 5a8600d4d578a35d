import ./source

fn written(text: Str, order: Str, more: Str = "") -> Text {
  write(source.parse("text: {text}\norder: {order}\n{more}").entries[0].sentence)
}

test "a reading is the character and its okurigana, unless its furigana replace it" {
  expect written("不学", "2 1", "kana: 不=[ザ]ル 学=(マナ)バ") == "学ばざる"
  expect written("学而習", "1 3", "silent: 而") == "学習"
  expect written("而", "", "silent: 而") == ""
}

test "a second reading is just its kana" {
  expect written("将至", "1 2 1", "kana: 将=(まさ)ニ/スルヲ 至=ラント") == "将に至らんとするを"
  expect written("未来", "1 2 1", "kana: 未=[いま]ダ/ず") == "いまだ来ず"
}

test "katakana in the text stay as they are" {
  expect written("ア・イ", "1 2", "kana: ア=ア") == "アあ・イ"
}

test "punctuation comes before the first reading of anything below it, or else at the end" {
  expect written("読書、学礼。", "2 1 4 3") == "書読、礼学。"
  expect written("不読、学。", "2 3 1") == "読、学不。"
  expect written("学、未成", "1 2 3 2", "kana: 未=ダ/ず") == "学、未だ成ず"
  expect written("読書、也。", "2 1", "silent: 也") == "書読、。"
  expect written("…読書", "2 1") == "…書読"
}
