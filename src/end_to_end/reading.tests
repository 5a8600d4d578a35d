// Tests what the command writes for --reading.
import server/scenarios { CommandResult, run_command, write_file }
import ../main { with_tool }

test "--reading gives a line for each sentence, without the title" with scenarios {
  with_tool(() => {
    input = """
      title: 故事成語
      text: 子曰、「学而時習之。」
      order: 子 曰 学 時 之 習
      silent: 而
      kana: 曰=(い)ハク 学=(まな)ビテ 時=ニ 習=フ 之=(これ)ヲ
      text: 不入虎穴、不得虎子。
      order: 3 4 2 1 7 8 6 5
      kana: 1=[ず]ンバ 入=ラ 穴=ニ 5=[ず] 得=(え) 子=ヲ

      """

    expect run_command("--reading", input: input) == CommandResult {
      stdout: "子曰はく、「学びて時に之を習ふ。」\n虎穴に入らずんば、虎子を得ず。\n",
    }
  })
}

test "--reading writes out both readings of a character" with scenarios {
  with_tool(() => {
    input = """
      text: 未知生、焉知死。
      order: 1 3 2 1 4 6 5
      kana: 未=(いま)ダ/ず 2=ラ 生=ヲ 焉=(いづ)クンゾ 5=ラン 死=ヲ
      text: 不知老之将至。
      order: 老 之 将 至 将 知 不
      kana: 不=[ず] 知=ラ 老=イ 之=[の] 将=(まさ)ニ/すルヲ 至=ラント
      text: 過猶不及。
      order: 過 猶 及 不 猶
      kana: 過=ギタルハ 猶=(な)ホ/ごとシ 不=[ざ]ルガ 及=バ

      """

    expect run_command("--reading", input: input) == CommandResult {
      stdout: "未だ生を知らず、焉くんぞ死を知らん。\n老いの将に至らんとするを知らず。\n過ぎたるは猶ほ及ばざるがごとし。\n",
    }
  })
}

test "--reading has brackets wait for what's read inside them" with scenarios {
  with_tool(() => {
    input = """
      text: 「読」書
      order: 2 1
      text: 「吾不知」其人。
      order: 吾 其 人 知 不
      kana: 不=[ず] 知=ラ 其=ノ 人=ヲ
      text: 曰、「『好』学、不倦。」
      order: 曰 学 好 倦 不
      kana: 曰=ハク 好=ミ 学=ヲ 不=[ず] 倦=マ

      """

    expect run_command("--reading", input: input) == CommandResult {
      stdout: "書「読」\n「吾其の人を知らず」。\n曰はく、「学を『好み』、倦まず。」\n",
    }

    reversed = "text: 「学」於『師』。\norder: 師 学\nsilent: 於\nkana: 学=ブ 師=ニ\n"
    expect run_command("--reading", input: reversed)
      == CommandResult { stdout: "師に「学ぶ」『』。\n" }
  })
}

test "punctuation lands badly in just the ways that README.md gives as limits" with scenarios {
  with_tool(() => {
    input = """
      text: 聞、「王好楽。」
      order: 王 楽 好 聞
      text: 「不」『知者』
      order: 2 1 3
      text: 読"論語"。
      order: 2 3 1
      text: 曰、「読”論語”也。」
      order: 曰 論 語 読 也

      """

    expect run_command("--reading", input: input) == CommandResult {
      stdout: "、「王楽好。」聞\n知「不」『者』\n\"論語読\"。\n曰、論語「読””也。」\n",
    }
  })
}

test "--edition and --height don't change the reading" with scenarios {
  with_tool(() => {
    input = """
      link: ―
      text: 吾日三省吾身。
      order: 1 2 5 6 3 4
      kana：１＝（われ）　日＝ニ　５＝(わ）ガ　身＝ヲ　省＝ス
      text: 読『論語』、学礼。
      order: 論 語 読 礼 学

      """

    write_file("in.txt", input)
    options = each("", " --edition marks --height 2")
    expect run_command("in.txt --reading{options}")
      == CommandResult { stdout: "吾日に吾が身を三省す。\n『論語』読、礼学。\n" }
  })
}

test "--no-kana doesn't change the reading" with scenarios {
  with_tool(() => {
    input = "text: 不入虎穴。\norder: 3 4 2 1\nkana: 不=[ず] 入=(い)ラ 穴=ニ\n"
    expect run_command("--reading --no-kana", input: input)
      == CommandResult { stdout: "虎穴に入らず。\n" }
  })
}
