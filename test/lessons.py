"""Makes random sentences whose orders can be marked, and types them up as an editor would."""
import collections
import itertools

SERIES = ["一二三四五六七八九十", "上中下", "甲乙丙丁戊己庚辛壬癸", "天地人"]
# The orders below nest five deep, with runs of up to six marks, which may need these as well.
SERIES += ["子丑寅卯辰巳", "いろはにほへ", "abcdef", "αβγδεζ"]
SETTINGS = "link: ―\n" + "".join(
    "level: " + " ".join(series).replace("中", "(中)") + "\n" for series in SERIES
)
OPENING, CLOSING = "「『（《【([{｢", "」』）》】)]}｣"
KANA = [chr(code) for code in (*range(0x3041, 0x3097), *range(0x30A1, 0x30F7))] + ["ー"] * 9

Kana = collections.namedtuple("Kana", "furigana okurigana second_reading", defaults=["", "", ""])


def nested_order(size, rng):
    """Returns a random order whose returns nest. The positions that it leaves out are silent."""
    order, skipped = [], []
    for at in range(size):
        is_last = at == size - 1
        if not is_last and rng.random() < 0.1:
            continue
        if not is_last and len(skipped) < 5 and rng.random() < 0.5:
            skipped.append(at)
            continue
        order.append(at)
        while skipped and (is_last or rng.random() < 0.5):
            word = [skipped.pop()]
            if skipped and skipped[-1] == word[0] - 1 and rng.random() < 0.2:
                word.insert(0, skipped.pop())
            order += word
    return order


def returned_to_alone(order):
    """Returns the characters that could be read twice: those returned to, but not in a word."""
    late = {at for at, lowest in zip(order, itertools.accumulate(order, max)) if at < lowest}
    words = [pair for pair in zip(order, order[1:]) if pair[1] == pair[0] + 1 and pair[1] in late]
    return late - set(itertools.chain(*words))


def punctuated(glyph, rng):
    before = rng.choices(OPENING, k=rng.choice([0, 0, 0, 1, 2]))
    after = rng.choices("、。？…" * 2 + CLOSING, k=rng.randint(0, 3))
    return "".join([*before, glyph, *after])


def some_kana(rng):
    return "".join(rng.choices(KANA, k=rng.choice([1, 1, 2, 2, 3, 4, 9])))


class Sentence:
    """A random sentence. `written` has its punctuation too, and `text` doesn't."""

    def __init__(self, size, has_kana, rng):
        self.text = [chr(0x4E00 + rng.randrange(20000)) for _ in range(size)]
        self.order = nested_order(size, rng)
        self.silent = set(range(size)) - set(self.order)
        self.written = "".join(
            punctuated(glyph, rng) if rng.random() < 0.3 else glyph for glyph in self.text
        )
        self.kana, self.replaced = [Kana()] * size, set()
        if has_kana:
            self.add_kana(rng)

    def add_kana(self, rng):
        chances = [rng.choice([0, 0.3, 0.9]) for _ in Kana._fields]
        returned_to = returned_to_alone(self.order)
        for at in self.order:
            kana = Kana(*(some_kana(rng) if rng.random() < p else "" for p in chances))
            self.kana[at] = kana if at in returned_to else kana._replace(second_reading="")
        self.replaced = {at for at in self.order if self.kana[at].furigana and rng.random() < 0.3}

        order, reached = [], 0
        for at in self.order:
            order += [passed for passed in range(reached, at) if self.kana[passed].second_reading]
            order.append(at)
            reached = max(reached, at + 1)
        self.order = order

    def item(self, at):
        furigana, okurigana, second_reading = self.kana[at]
        brackets = "[{}]" if at in self.replaced else "({})" if furigana else ""
        slash = "/" if second_reading else ""
        return f"{at + 1}={brackets.format(furigana)}{okurigana}{slash}{second_reading}"


def source_of(title, sentences):
    source = SETTINGS + (f"title: {title}\n" if title else "")
    for sentence in sentences:
        source += f"text: {sentence.written}\n"
        for key, positions in ("order", sentence.order), ("silent", sentence.silent):
            source += f"{key}: {' '.join(str(at + 1) for at in positions)}\n"
        if items := [sentence.item(at) for at, kana in enumerate(sentence.kana) if any(kana)]:
            source += f"kana: {' '.join(items)}\n"
    return source
