#!/usr/bin/env python3
"""Reads the built program's pictures as a pupil would, going only by what's printed and where."""
import bisect
import collections
import copy
import itertools
import os
import random
import re
import subprocess
import xml.etree.ElementTree as ET

import layout
from layout import numbers_in

SERIES = ["一二三四五六七八九十", "上中下", "甲乙丙丁戊己庚辛壬癸", "天地人"]
# The orders below nest five deep, with runs of up to six marks, which may need these as well.
SERIES += ["子丑寅卯辰巳", "いろはにほへ", "abcdef", "αβγδεζ"]
SETTINGS = "link: ―\n" + "".join(
    "level: " + " ".join(series).replace("中", "(中)") + "\n" for series in SERIES
)
NUMERALS = {
    symbol: (level, place)
    for level, series in enumerate(SERIES)
    for place, symbol in enumerate(series)
}
OPENING, CLOSING = "「『（《【([{｢", "」』）》】)]}｣"
PUNCTUATION = "[" + re.escape("、。？…" + OPENING + CLOSING) + "]"
TO_HIRAGANA = dict(zip(range(0x30A1, 0x30F7), range(0x3041, 0x3097)))
KANA = [chr(code) for code in (*range(0x3041, 0x3097), *range(0x30A1, 0x30F7))] + ["ー"] * 9
INK, GRAY = "#1c1917", "#9a938c"

Kana = collections.namedtuple("Kana", "furigana okurigana second_reading", defaults=["", "", ""])


def nested_order(size, rng):
    """Returns a random order whose returns nest. The positions that it leaves out are silent."""
    order, skipped = [], []
    for at in range(size):
        is_last = at == size - 1
        if not is_last and rng.random() < 0.1:
            continue
        if not is_last and len(skipped) < 5 and rng.random() < 0.5:
            skipped.append(at)
            continue
        order.append(at)
        while skipped and (is_last or rng.random() < 0.5):
            word = [skipped.pop()]
            if skipped and skipped[-1] == word[0] - 1 and rng.random() < 0.2:
                word.insert(0, skipped.pop())
            order += word
    return order


def returned_to_alone(order):
    """Returns the characters that could be read twice: those returned to, but not in a word."""
    late = {at for at, lowest in zip(order, itertools.accumulate(order, max)) if at < lowest}
    words = [pair for pair in zip(order, order[1:]) if pair[1] == pair[0] + 1 and pair[1] in late]
    return late - set(itertools.chain(*words))


def punctuated(glyph, rng):
    before = rng.choices(OPENING, k=rng.choice([0, 0, 0, 1, 2]))
    after = rng.choices("、。？…" * 2 + CLOSING, k=rng.randint(0, 3))
    return "".join([*before, glyph, *after])


def some_kana(rng):
    return "".join(rng.choices(KANA, k=rng.choice([1, 1, 2, 2, 3, 4, 9])))


class Sentence:
    """A random sentence. `written` has its punctuation too, and `text` doesn't."""

    def __init__(self, size, has_kana, rng):
        self.text = [chr(0x4E00 + rng.randrange(20000)) for _ in range(size)]
        self.order = nested_order(size, rng)
        self.silent = set(range(size)) - set(self.order)
        self.written = "".join(
            punctuated(glyph, rng) if rng.random() < 0.3 else glyph for glyph in self.text
        )
        self.kana, self.replaced = [Kana()] * size, set()
        if has_kana:
            self.add_kana(rng)

    def add_kana(self, rng):
        chances = [rng.choice([0, 0.3, 0.9]) for _ in Kana._fields]
        returned_to = returned_to_alone(self.order)
        for at in self.order:
            kana = Kana(*(some_kana(rng) if rng.random() < p else "" for p in chances))
            self.kana[at] = kana if at in returned_to else kana._replace(second_reading="")
        self.replaced = {at for at in self.order if self.kana[at].furigana and rng.random() < 0.3}

        order, reached = [], 0
        for at in self.order:
            order += [passed for passed in range(reached, at) if self.kana[passed].second_reading]
            order.append(at)
            reached = max(reached, at + 1)
        self.order = order

    def item(self, at):
        furigana, okurigana, second_reading = self.kana[at]
        brackets = "[{}]" if at in self.replaced else "({})" if furigana else ""
        slash = "/" if second_reading else ""
        return f"{at + 1}={brackets.format(furigana)}{okurigana}{slash}{second_reading}"


def run(title, sentences, *options):
    source = SETTINGS + (f"title: {title}\n" if title else "")
    for sentence in sentences:
        source += f"text: {sentence.written}\n"
        for key, positions in ("order", sentence.order), ("silent", sentence.silent):
            source += f"{key}: {' '.join(str(at + 1) for at in positions)}\n"
        if items := [sentence.item(at) for at, kana in enumerate(sentence.kana) if any(kana)]:
            source += f"kana: {' '.join(items)}\n"
    command = [os.environ["PROGRAM"], *options]
    return subprocess.run(command, input=source.encode(), stdout=subprocess.PIPE, check=True).stdout


def draw(title, sentences, edition, height, *more):
    options = "--edition", edition, "--height", str(height), *more
    svg = ET.fromstring(run(title, sentences, *options))
    layout.check(svg)
    return svg


def printed(group, *roles):
    """Returns the group's text elements that have one of these classes, from the top."""
    found = [item for item in group.iter() if item.get("class") in roles]
    return sorted(found, key=lambda item: int(item.get("y")))


def kana_beside(characters, column):
    """Returns each character's kana: those from its top down to the top of the next."""
    squares = [layout.square_of(item) for item in characters]
    tops, found = [square.top for square in squares], [Kana() for _ in squares]
    ends = {}  # For each side of each character, where its kana have reached.
    for item in printed(column, *Kana._fields):
        box, role = layout.square_of(item), item.get("class")
        at = bisect.bisect(tops, box.top) - 1
        square, is_left = squares[at], role == "second_reading"
        assert at >= 0 and (at + 1 == len(tops) or box.bottom < tops[at + 1])
        assert box.right - box.left < (square.right - square.left) / 2
        assert 0 < (square.left - box.right if is_left else box.left - square.right) < 10
        if role == "okurigana":
            assert box.top > (square.top + square.bottom) / 2
        elif role == "furigana":
            assert not found[at].okurigana

        # Kana start level with their character, and run on down from there without a break.
        assert box.bottom <= square.bottom or box.top - ends[at, is_left] < 5
        ends[at, is_left] = box.bottom
        found[at] = found[at]._replace(**{role: getattr(found[at], role) + item.text})
    return found


def numbers_beside(characters, column):
    """Returns each character's numbers from the top. All are level with it, and on its left."""
    squares = [layout.square_of(item) for item in characters]
    tops, found = [square.top for square in squares], [[] for _ in squares]
    for item in printed(column, "number"):
        at = bisect.bisect(tops, int(item.get("y"))) - 1
        assert at >= 0 and int(item.get("y")) < squares[at].bottom
        assert int(item.get("x")) < squares[at].left
        found[at].append(item.text)
    return found


class Page:
    """What's printed, with the characters counted from the top right."""

    def __init__(self, svg):
        self.text, self.marks, self.numbers, self.arrows = [], [], [], {}
        self.title, self.written, self.colors, self.starts = "", "", [], []
        self.kana = []
        self.mark_colors = {}  # The color of each character's lowest mark, which leads to it.
        self.arriving = {}  # For each lane, the target of the arrow that comes from further on.
        groups = [group for group in svg if group.get("class")]
        for group in sorted(groups, key=lambda group: -numbers_in(group.get("transform"))[0]):
            if group.get("class") == "column":
                self.read_column(group)
            else:
                assert not self.starts, "the title is on the right"
                self.title += "".join(item.text for item in printed(group, "title"))
        assert not self.arriving

    def read_column(self, column):
        start, characters = len(self.text), printed(column, "character")
        baselines = [int(item.get("y")) for item in characters]
        self.starts.append(start)
        self.text += [item.text for item in characters]
        self.written += "".join(item.text for item in printed(column, "character", "punctuation"))
        self.colors += [item.get("fill") for item in characters]
        self.marks += [[] for _ in characters]
        self.kana += kana_beside(characters, column)
        self.numbers += numbers_beside(characters, column)
        for item in printed(column, "mark", "link"):
            at = start + bisect.bisect(baselines, int(item.get("y"))) - 1
            self.marks[at].append(item.text)
            if item.get("class") == "mark":
                self.mark_colors[at] = item.get("fill")

        arriving, labels = {}, []
        for path in column.findall("*[@class='arrow']"):
            steps, points = path.get("d"), numbers_in(path.get("d"))
            starts_here, ends_here = "H" in steps.split("V")[0], "H" in steps.split("V")[1]
            lane = points[3] if starts_here else points[0]
            if ends_here:
                target = start + bisect.bisect(baselines, points[-2])
            else:
                target = self.arriving.pop(lane)
                labels.append((lane, "top", self.numbers[target][-1]))
            assert path.get("stroke") == self.mark_colors[target]
            if starts_here:
                self.arrows[start + bisect.bisect(baselines, points[1])] = target
            else:
                assert lane not in arriving
                arriving[lane] = target
                labels.append((lane, "bottom", self.numbers[target][-1]))
        assert sorted(labels) == sorted(
            (int(item.get("x")), "top" if int(item.get("y")) < 0 else "bottom", item.text)
            for item in printed(column, "continued")
        )
        assert not self.arriving
        self.arriving = arriving


def follow(marks, kana, silent):
    """Returns the order that the marks and kana give, and where each return goes from and to."""
    order, returns, waiting = [], {}, [[] for _ in SERIES]
    for at, here in enumerate(marks):
        if kana[at].second_reading:
            order.append(at)
        if at in silent or (at > 0 and "―" in marks[at - 1]):
            continue
        level, place = NUMERALS.get(here[0], (0, 0)) if here else (0, 0)
        if place > 0:
            # No return of this series or an earlier one may enclose this one.
            assert not any(waiting[:level])
            assert not waiting[level] or NUMERALS[marks[waiting[level][-1]][0]][1] > place
            waiting[level].append(at)
        if place > 0 or "レ" in here:
            continue
        word = at
        while word is not None:
            order.append(word)
            while "―" in marks[order[-1]]:
                order.append(order[-1] + 1)
            numeral = NUMERALS.get(marks[word][0]) if marks[word] else None
            if word > 0 and "レ" in marks[word - 1]:
                returns[word] = word - 1
            elif numeral and waiting[numeral[0]]:
                returns[word] = waiting[numeral[0]].pop()
            word = returns.get(word)
    return order, returns


def check_breaks(starts, sentences, returns, height):
    """Each sentence starts a column, and a column only ends early to keep a return whole."""
    ends = set(itertools.accumulate(len(sentence.text) for sentence in sentences))
    splitting = {at for source, target in returns.items() for at in range(target + 1, source + 1)}
    assert ends <= {*starts, max(ends)}
    for start, end in zip(starts, starts[1:] + [max(ends)]):
        assert 1 <= end - start <= height
        if end not in ends:
            allowed = set(range(start + (height + 1) // 2, start + height + 1))
            assert end == max(allowed - splitting, default=start + height)


def check_reading(lines, sentences, page, order):
    """The written-out reading is what a pupil reads from the page, with all its punctuation."""
    replaced = [at in each.replaced for each in sentences for at in range(len(each.text))]
    spoken, begun = [], set()
    for at in order:
        furigana, okurigana, second_reading = page.kana[at]
        first_reading = (furigana if replaced[at] else page.text[at]) + okurigana
        spoken.append((second_reading if at in begun else first_reading).translate(TO_HIRAGANA))
        begun.add(at)

    words = iter(spoken)
    assert lines.pop() == "" and len(lines) == len(sentences)
    for line, sentence in zip(lines, sentences):
        assert re.sub(PUNCTUATION, "", line) == "".join(next(words) for _ in sentence.order)
        assert re.findall(PUNCTUATION, line) == re.findall(PUNCTUATION, sentence.written)


def check_exercise(title, sentences, edition, height, lesson):
    """The sheet is the lesson, closed up as though it had no kana but its second readings."""
    bare = [copy.copy(sentence) for sentence in sentences]
    for sentence in bare:
        sentence.kana = [Kana(second_reading=kana.second_reading) for kana in sentence.kana]
        sentence.replaced = set()

    svg = draw(title, sentences, edition, height, "--no-kana")
    expected = run(title, bare, "--edition", edition, "--height", str(height))
    assert ET.tostring(svg) == ET.tostring(ET.fromstring(expected))
    assert vars(Page(svg)) == vars(lesson) | {"kana": [kana for each in bare for kana in each.kana]}


def check(title, sizes, height, has_kana, rng):
    sentences = [Sentence(size, has_kana, rng) for size in sizes]
    text, order = [], []
    for sentence in sentences:
        order += [len(text) + at for at in sentence.order]
        text += sentence.text
    silent = set(range(len(text))) - set(order)

    beginner = Page(draw(title, sentences, "beginner", height))
    plain = Page(draw(title, sentences, "marks", height))
    assert beginner.title == plain.title == title
    assert beginner.text == plain.text == text
    assert beginner.written == plain.written == "".join(each.written for each in sentences)
    assert beginner.kana == plain.kana == [kana for each in sentences for kana in each.kana]
    assert beginner.marks == plain.marks and not any(plain.numbers) and not plain.arrows
    assert follow(plain.marks, plain.kana, silent) == (order, beginner.arrows)
    check_reading(run(title, sentences, "--reading").decode().split("\n"), sentences, plain, order)

    numbers = []
    for sentence in sentences:
        steps = collections.defaultdict(list)
        for step, at in enumerate(sentence.order):
            steps[at].append(str(step + 1))
        numbers += [steps.get(at, ["×"]) for at in range(len(sentence.text))]
    assert beginner.numbers == numbers
    assert beginner.colors == [GRAY if at in silent else INK for at in range(len(text))]
    assert set(plain.colors) == {INK}

    assert beginner.starts == plain.starts
    check_breaks(plain.starts, sentences, beginner.arrows, height)
    if has_kana:
        check_exercise(title, sentences, "beginner", height, beginner)
        check_exercise(title, sentences, "marks", height, plain)


rng = random.Random(1)
for has_kana in False, True:
    for _ in range(200):
        sizes = [rng.randint(1, 40) for _ in range(rng.randint(1, 4))]
        title = rng.choice(["", "論語", "「故事」<成語>(一)"])
        check(title, sizes, rng.randint(1, 12), has_kana, rng)
    check("", [50_000], 20, has_kana, rng)  # Three times the Analects, as one sentence.
