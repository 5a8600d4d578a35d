title: 故事成語

# These are the defaults, apart from the link and the length of the series.
reversal: レ
level: 一 二 三 四
level: 上 (中) 下
level: 甲 乙 丙 丁
level: 天 地 人
link: ―

text: 子曰、「学而時習之。」
order: 子 曰 学 時 之 習
silent: 而

text: 不入虎穴、不得虎子。
order: 3 4 2 1 7 8 6 5

text: 吾日三省吾身。
order: 1 2 5 6 3 4

text: 不為児孫買美田。
order: 児 孫 為 美 田 買 不

text: 知我不羞小節、而恥功名不顕于天下也。
order: 2 5 6 4 3 9 10 14 15 12 11 8 1 16
silent: 而 于
