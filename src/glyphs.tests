fn drawn(text: Str) -> Text {
  draw(text, 0, 100, Style { role: "mark", size: 40, color: "red" }).xml()
}

test "a character is centered in its square" {
  expect drawn("学")
    == `<text class="mark" x="0" y="115" font-size="40" fill="red">学</text>` + "\n"
}

test "stops are moved, and brackets and dashes are turned" {
  expect drawn(each("、", "。")).starts_with(`<g transform="translate(24 -24)">`)
  expect drawn(each("「", "』", "-", "…")).starts_with(`<g transform="rotate(90 0 100)">`)
  expect drawn(each("？", "一", "(a")).starts_with("<text")
}

test "a stroke runs down the column, whether it was typed across or already upright" {
  expect drawn("─").starts_with(`<g transform="rotate(90 0 100)">`)
  expect drawn(each("︱", "﹁")).starts_with("<text")
}

test "a wide symbol is shrunk, and markup is escaped" {
  expect drawn("<ii>").contains(`font-size="20" fill="red">&lt;ii&gt;</text>`)
}
