<svg xmlns="http://www.w3.org/2000/svg" xml:lang="ja" width="740" height="376" viewBox="0 0 740 376" font-family="&#39;Noto Serif CJK JP&#39;, &#39;Noto Serif JP&#39;, &#39;Hiragino Mincho ProN&#39;, &#39;Yu Mincho&#39;, serif" text-anchor="middle">
<title>「学」</title>
<rect width="740" height="376" fill="#fffdf7"/>
<g class="heading" transform="translate(627 48)">
<g transform="rotate(90 0 13)"><text class="title" x="0" y="22" font-size="26" fill="#1c1917">「</text></g>
<text class="title" x="0" y="54" font-size="26" fill="#1c1917">学</text>
<g transform="rotate(90 0 77)"><text class="title" x="0" y="86" font-size="26" fill="#1c1917">」</text></g>
</g>
<g class="column" transform="translate(448 48)">
<text class="character" x="0" y="35" font-size="40" fill="#1c1917">未</text>
<text class="mark" x="-15" y="53" font-size="15" fill="#1d5fb8">三</text>
<text class="furigana" x="30" y="12" font-size="14" fill="#1c1917">い</text>
<text class="furigana" x="30" y="26" font-size="14" fill="#1c1917">ま</text>
<text class="okurigana" x="30" y="40" font-size="14" fill="#1c1917">ダ</text>
<text class="second_reading" x="-30" y="12" font-size="14" fill="#1c1917">ず</text>
<text class="character" x="0" y="105" font-size="40" fill="#1c1917">三</text>
<text class="mark" x="-15" y="123" font-size="15" fill="#1d5fb8">二</text>
<g transform="rotate(90 0 125)"><text class="link" x="0" y="134" font-size="24" fill="#1c1917">―</text></g>
<text class="character" x="0" y="175" font-size="40" fill="#1c1917">省</text>
<text class="okurigana" x="30" y="178" font-size="14" fill="#1c1917">セ</text>
<text class="character" x="0" y="245" font-size="40" fill="#1c1917">身</text>
<text class="mark" x="-15" y="263" font-size="15" fill="#1d5fb8">一</text>
<text class="okurigana" x="30" y="248" font-size="14" fill="#1c1917">ヲ</text>
<g transform="translate(24 -24)"><text class="punctuation" x="0" y="285" font-size="40" fill="#1c1917">。</text></g>
<rect x="-62" y="-1" width="20" height="20" rx="10" fill="#efe8d8"/>
<text class="number" x="-52" y="13" font-family="sans-serif" font-size="12" fill="#1c1917">1</text>
<rect x="-62" y="21" width="20" height="20" rx="10" fill="#efe8d8"/>
<text class="number" x="-52" y="35" font-family="sans-serif" font-size="12" fill="#1c1917">5</text>
<rect x="-62" y="80" width="20" height="20" rx="10" fill="#efe8d8"/>
<text class="number" x="-52" y="94" font-family="sans-serif" font-size="12" fill="#1c1917">3</text>
<rect x="-62" y="150" width="20" height="20" rx="10" fill="#efe8d8"/>
<text class="number" x="-52" y="164" font-family="sans-serif" font-size="12" fill="#1c1917">4</text>
<rect x="-62" y="220" width="20" height="20" rx="10" fill="#efe8d8"/>
<text class="number" x="-52" y="234" font-family="sans-serif" font-size="12" fill="#1c1917">2</text>
<path class="arrow" d="M42 223H52Q58 223 58 217V103Q58 97 52 97H47" fill="none" stroke="#1d5fb8" stroke-width="1.6"/>
<path d="M41 97l8 -4v8z" fill="#1d5fb8"/>
<path class="arrow" d="M42 83H52Q58 83 58 77V33Q58 27 52 27H47" fill="none" stroke="#1d5fb8" stroke-width="1.6"/>
<path d="M41 27l8 -4v8z" fill="#1d5fb8"/>
</g>
<g class="column" transform="translate(269 48)">
<text class="character" x="0" y="35" font-size="40" fill="#1c1917">勿</text>
<text class="mark" x="-15" y="53" font-size="15" fill="#1b7f45">下</text>
<text class="character" x="0" y="105" font-size="40" fill="#1c1917">以</text>
<text class="mark" x="-15" y="123" font-size="15" fill="#1d5fb8">二</text>
<text class="character" x="0" y="175" font-size="40" fill="#1c1917">悪</text>
<text class="character" x="0" y="245" font-size="40" fill="#1c1917">小</text>
<text class="mark" x="-15" y="263" font-size="15" fill="#1d5fb8">一</text>
<rect x="-45" y="10" width="20" height="20" rx="10" fill="#efe8d8"/>
<text class="number" x="-35" y="24" font-family="sans-serif" font-size="12" fill="#1c1917">6</text>
<rect x="-45" y="80" width="20" height="20" rx="10" fill="#efe8d8"/>
<text class="number" x="-35" y="94" font-family="sans-serif" font-size="12" fill="#1c1917">3</text>
<rect x="-45" y="150" width="20" height="20" rx="10" fill="#efe8d8"/>
<text class="number" x="-35" y="164" font-family="sans-serif" font-size="12" fill="#1c1917">1</text>
<rect x="-45" y="220" width="20" height="20" rx="10" fill="#efe8d8"/>
<text class="number" x="-35" y="234" font-family="sans-serif" font-size="12" fill="#1c1917">2</text>
<path class="arrow" d="M25 223H35Q41 223 41 217V103Q41 97 35 97H30" fill="none" stroke="#1d5fb8" stroke-width="1.6"/>
<path d="M24 97l8 -4v8z" fill="#1d5fb8"/>
<text class="continued" x="55" y="295" font-family="sans-serif" font-size="12" fill="#1b7f45">6</text>
<path class="arrow" d="M55 280V33Q55 27 49 27H30" fill="none" stroke="#1b7f45" stroke-width="1.6"/>
<path d="M24 27l8 -4v8z" fill="#1b7f45"/>
</g>
<g class="column" transform="translate(110 48)">
<text class="character" x="0" y="35" font-size="40" fill="#9a938c">而</text>
<text class="character" x="0" y="105" font-size="40" fill="#1c1917">為</text>
<text class="mark" x="-15" y="123" font-size="15" fill="#1b7f45">上</text>
<text class="mark" x="-15" y="137" font-size="15" fill="#c2361c">レ</text>
<text class="character" x="0" y="175" font-size="40" fill="#1c1917">之</text>
<text class="number" x="-35" y="24" font-family="sans-serif" font-size="12" fill="#9a938c">×</text>
<rect x="-45" y="80" width="20" height="20" rx="10" fill="#efe8d8"/>
<text class="number" x="-35" y="94" font-family="sans-serif" font-size="12" fill="#1c1917">5</text>
<rect x="-45" y="150" width="20" height="20" rx="10" fill="#efe8d8"/>
<text class="number" x="-35" y="164" font-family="sans-serif" font-size="12" fill="#1c1917">4</text>
<path class="arrow" d="M25 153H35Q41 153 41 147V103Q41 97 35 97H30" fill="none" stroke="#c2361c" stroke-width="1.6"/>
<path d="M24 97l8 -4v8z" fill="#c2361c"/>
<text class="continued" x="55" y="-19" font-family="sans-serif" font-size="12" fill="#1b7f45">6</text>
<path class="arrow" d="M25 83H49Q55 83 55 77V-6" fill="none" stroke="#1b7f45" stroke-width="1.6"/>
<path d="M55 -13l4 8h-8z" fill="#1b7f45"/>
</g>
</svg>
