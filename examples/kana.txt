title: 再読文字

text: 未知生、焉知死。
order: 1 3 2 1 4 6 5
kana: 未=(いま)ダ/ず 2=ラ 生=ヲ 焉=(いづ)クンゾ 5=ラン 死=ヲ

text: 不知老之将至。
order: 老 之 将 至 将 知 不
kana: 不=[ず] 知=ラ 老=イ 之=[の] 将=(まさ)ニ/すルヲ 至=ラント

text: 子曰、「過猶不及。」
order: 子 曰 過 猶 及 不 猶
kana: 曰=(い)ハク 過=ギタルハ 猶=(な)ホ/ごとシ 不=[ざ]ルガ 及=バ
