fn chosen(level: Size, count: Size) -> Text {
  series = Symbols.textbook().levels[level]
  choose(series, count).map(place => series[place].text).join("")
}

test "the default series are the textbook's" {
  written = Symbols.textbook().levels.map(series => series.map(symbol => symbol.text).join(""))
  expect written == ["一二三四五六七八九十", "上中下", "甲乙丙丁戊己庚辛壬癸", "天地人"]
}

test "a run takes the first symbols of its series" {
  expect chosen(0, 2) == "一二"
  expect chosen(0, 4) == "一二三四"
  expect chosen(3, 2) == "天地"
}

test "an optional symbol is only used when the run needs it" {
  expect chosen(1, 2) == "上下"
  expect chosen(1, 3) == "上中下"
}

test "the last optional symbols are the ones that are left out" {
  series =
    Series(plain_series("一二") + ["三", "四"].map(text => Symbol { text, is_optional: true }))
  expect choose(series, 3).map(place => series[place].text) == ["一", "二", "三"]
}

test "a symbol with two meanings is found" {
  textbook = Symbols.textbook()
  expect textbook.find_ambiguous() is none
  expect Symbols { ..textbook, reversal: "下" }.find_ambiguous() == "下"
  expect Symbols { ..textbook, reversal: "㆒" }.find_ambiguous() == "一"
  expect Symbols { ..textbook, link: "レ" }.find_ambiguous() == "レ"
  expect Symbols { ..textbook, levels: textbook.levels + [plain_series("a地")] }.find_ambiguous()
    == "地"
}
