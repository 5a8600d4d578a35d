import ./characters
import ./samples { each_sentence, short_lists }
import ./source

fn written(text: Str, order: Str, more: Str = "") -> Text {
  write(source.parse("text: {text}\norder: {order}\n{more}").entries[0].sentence)
}

test "a reading is the character and its okurigana, unless its furigana replace it" {
  expect written("不学", "2 1", "kana: 不=[ザ]ル 学=(マナ)バ") == "学ばざる"
  expect written("学而習", "1 3", "silent: 而") == "学習"
  expect written("而", "", "silent: 而") == ""
}

test "a second reading is just its kana" {
  expect written("将至", "1 2 1", "kana: 将=(まさ)ニ/スルヲ 至=ラント") == "将に至らんとするを"
  expect written("未来", "1 2 1", "kana: 未=[いま]ダ/ず") == "いまだ来ず"
}

test "katakana in the text stay as they are" {
  expect written("ア・イ", "1 2", "kana: ア=ア") == "アあ・イ"
}

test "punctuation comes before the first reading of anything below it, or else at the end" {
  expect written("読書、学礼。", "2 1 4 3") == "書読、礼学。"
  expect written("不読、学。", "2 3 1") == "読、学不。"
  expect written("学、未成", "1 2 3 2", "kana: 未=ダ/ず") == "学、未だ成ず"
  expect written("読書、也。", "2 1", "silent: 也") == "書読、。"
  expect written("…読書", "2 1") == "…書読"
}

test "a closing bracket comes straight after the last reading in its pair, if that's sooner" {
  expect written("読『論語』。", "2 3 1", "kana: 読=ム 語=ヲ") == "『論語を』読む。"
  expect written("読“論語”。", "2 3 1") == "“論語”読。"
  expect written("曰「読『書』。」", "3 2 1") == "「『書』読。」曰"
  expect written("曰「未来。」", "2 3 2 1", "kana: 未=ダ/ず") == "「未だ来ず。」曰"
}

test "a pair waits for the first reading inside it to open, and for the last to close" {
  expect written("「読」書", "2 1") == "書「読」"
  expect written("「不知」人", "3 2 1") == "人「知不」"
  expect written("「吾不」知", "1 3 2") == "「吾知不」"
  expect written("「『読』」書", "2 1") == "書「『読』」"
  expect written("三「省」吾身", "3 4 1 2") == "吾身三「省」"
  expect written("「未」来", "1 2 1", "kana: 未=ダ/ず") == "「未だ来ず」"
}

test "punctuation after a waiting bracket waits with it, and that before it doesn't" {
  expect written("曰、「読」、書", "1 3 2") == "曰、書「読」、"
  expect written("「不、読」書", "3 2 1") == "書「、読不」"
  expect written("「読」『書』。", "2 1") == "書「読」『』。"
}

test "a bracket doesn't wait if it has no partner, or nothing is read in its pair" {
  expect written("「読、書", "2 1") == "「、書読"
  expect written("読」書", "2 1") == "」書読"
  expect written("読「於」書", "3 1", "silent: 於") == "「」書読"
}

// This tries every order, whether or not it can be marked, with the brackets in every place.
test "a lone pair starts and ends with its own characters, and none of them is left outside" {
  glyphs = ["a", "b", "c", "d", "e"]
  each_sentence(glyphs.size, plain => {
    for end in 1..=glyphs.size {
      for start in 0..end {
        own = glyphs[start..end].join("")
        text = "{glyphs[..start].join("")}({own}){glyphs[end..].join("")}"
        line = write(Sentence(characters.split(text), plain.readings, plain.silent))
        (before, some(rest)) = line.cut('(') else panic("it has an opening bracket")
        (inside, some(after)) = rest.cut(')') else panic("it has a closing bracket")
        expect not (before + after).bytes.any(glyph => own.has(glyph))
        expect inside.is_empty() or (own.has(inside[0]) and own.has(inside[inside.size - 1]))
      }
    }
  })
}

test "a closing bracket pairs with the nearest opening one that's unpaired, if any" {
  expect written("曰「読『書」。", "3 2 1") == "「『書」読曰。"
  expect written("読書」。", "2 1") == "書読」。"
  expect written("読書「也」", "2 1", "silent: 也") == "書読「」"
}

// The rest is a slow model of README.md's rules for where punctuation comes in the reading. It
// shares no code with punctuation.stet, so that one slip can't change both.

table Token   | text: Str {
  plain       | "字"
  silent      | "而"
  skipped     | "読"
  read_twice  | "未"
  stop        | "、"
  open        | "「"
  close       | "」"
  open_quote  | "“"
  close_quote | "”"
}

// `order` has the indexes of the tokens that are read. `spelled` has the text of each reading.
fn model(tokens: [Token], order: [Size], spelled: [Text]) -> Text {
  var waiting = List<Size>(), unpaired = List<Size>(), opened_at = Map<Size, Size>()
  for at, token in tokens {
    if token is :stop | :open | :close | :open_quote | :close_quote { waiting.push(at) }
    if token is :open | :open_quote { unpaired.push(at) }
    if token is :close | :close_quote and unpaired.pop() is some(start) { opened_at[at] = start }
  }

  // A sign is due once it would have been written if no bracket ever waited.
  var line = "", due_above = 0
  for step, at in order {
    due_above = max(due_above, at)
    while waiting.first() is some(sign)
        and sign < due_above
        and not has_to_wait(sign, opened_at, order, step) {
      line.add(tokens[waiting.remove(0)].text)
    }

    line.add(spelled[step])
    for end, start in opened_at {
      if start < at < end and not order[step + 1..].any(later => start < later < end) {
        due_above = max(due_above, end + 1)
      }
    }
  }

  line + waiting.map(sign => tokens[sign].text).join("")
}

// Whether the sign is a bracket that can't yet be written, just before the reading at this step.
fn has_to_wait(sign: Size, opened_at: Map<Size, Size>, order: [Size], step: Size) -> Bool {
  opened_at.any((end, start) => {
    has_more = order[step..].any(at => start < at < end)
    has_begun = order[..step + 1].any(at => start < at < end)
    has_more and (sign == end or (sign == start and not has_begun))
  })
}

// After each plain character, the reader goes back to as many skipped ones as `returns` says.
fn expect_model_agrees(given: [Token], returns: Size) {
  tokens = given + [Token.plain]
  var order = List<Size>(), skipped = List<Size>()
  for at, token in tokens {
    if token is :plain | :read_twice { order.push(at) }
    if token is :skipped | :read_twice { skipped.push(at) }
    if token is :plain {
      order.append(skipped.split_off(max(skipped.size - returns, 0)).reversed())
    }
  }

  order.append(skipped.reversed())
  for ending in [tokens, tokens + [Token.stop, Token.close]] {
    var text = characters.split(ending.map(token => token.text).join(""))
    var positions = Map<Size, Size>(), silent = List<Size>()
    for at, token in ending {
      if token is not :plain | :silent | :skipped | :read_twice { continue }
      position = positions.size
      positions[at] = position
      if token is :silent { silent.push(position) } else { text[position].glyph = "{at};" }
      if token is :read_twice { text[position].kana.second_reading = "ズ" }
    }

    spelled = List.filled_by(order.size, step => {
      if order[..step].has(order[step]) { "ず" } else { "{order[step]};" }
    })

    readings = order.map(at => positions.get(at) else panic("it's a character"))
    expect write(Sentence(text, readings, silent)) == model(ending, order, spelled)
  }
}

test "every short sentence is written as the model writes it" {
  set_time_limit(120s)
  returns = each(0, 1, 9)
  kinds = Token.all.filter(token => token is not :open_quote | :close_quote)
  for tokens in short_lists(kinds, 5) { expect_model_agrees(tokens, returns) }
}

test "a long sentence is written as the model writes it" (tokens: List<Token>) {
  expect_model_agrees(tokens, each(0, 1, 2, 9))
}
