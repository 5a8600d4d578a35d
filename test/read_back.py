#!/usr/bin/env python3
"""Reads the built program's pictures as a pupil would, going only by what's printed and where."""
import bisect
import os
import random
import re
import subprocess
import xml.etree.ElementTree as ET

SERIES = ["一二三四五六七八九十", "上中下", "甲乙丙丁戊己庚辛壬癸", "天地人"]
# The orders below nest five deep, with runs of up to six marks, which may need these as well.
SERIES += ["子丑寅卯辰巳", "いろはにほへ", "abcdef", "αβγδεζ"]
SETTINGS = "link: ―\n" + "".join(
    "level: " + " ".join(series).replace("中", "(中)") + "\n" for series in SERIES
)
NUMERALS = {
    symbol: (level, place)
    for level, series in enumerate(SERIES)
    for place, symbol in enumerate(series)
}


def nested_order(size, rng):
    """Returns a random order whose returns nest. The positions that it leaves out are silent."""
    order, skipped = [], []
    for at in range(size):
        is_last = at == size - 1
        if not is_last and rng.random() < 0.1:
            continue
        if not is_last and len(skipped) < 5 and rng.random() < 0.5:
            skipped.append(at)
            continue
        order.append(at)
        while skipped and (is_last or rng.random() < 0.5):
            word = [skipped.pop()]
            if skipped and skipped[-1] == word[0] - 1 and rng.random() < 0.2:
                word.insert(0, skipped.pop())
            order += word
    return order


def draw(text, order, edition, height):
    silent = set(range(len(text))) - set(order)
    source = f"{SETTINGS}text: {text}\n"
    for key, positions in ("order", order), ("silent", silent):
        source += f"{key}: {' '.join(str(at + 1) for at in positions)}\n"
    command = [os.environ["PROGRAM"], "--edition", edition, "--height", str(height)]
    done = subprocess.run(command, input=source.encode(), stdout=subprocess.PIPE, check=True)
    return ET.fromstring(done.stdout)


def numbers_in(text):
    return [int(number) for number in re.findall(r"-?\d+", text)]


class Page:
    """What's printed, with the characters counted from the top right."""

    def __init__(self, svg):
        self.text, self.marks, self.numbers, self.arrows = [], [], [], {}
        self.arriving = {}  # For each lane, the target of the arrow that comes from further on.
        columns = [group for group in svg if group.get("class") == "column"]
        for column in sorted(columns, key=lambda group: -numbers_in(group.get("transform"))[0]):
            self.read_column(column)
        assert not self.arriving

    def read_column(self, column):
        def printed(*roles):
            found = [item for item in column.iter() if item.get("class") in roles]
            return sorted((int(item.get("y")), item.text) for item in found)

        start, characters = len(self.text), printed("character")
        baselines = [y for y, _ in characters]
        self.text += [glyph for _, glyph in characters]
        self.marks += [[] for _ in characters]
        self.numbers += [number for _, number in printed("number")]
        for y, symbol in printed("mark", "link"):
            self.marks[start + bisect.bisect(baselines, y) - 1].append(symbol)

        arriving = {}
        for path in column.findall("*[@class='arrow']"):
            steps, points = path.get("d"), numbers_in(path.get("d"))
            starts_here, ends_here = "H" in steps.split("V")[0], "H" in steps.split("V")[1]
            lane = points[3] if starts_here else points[0]
            if ends_here:
                target = start + bisect.bisect(baselines, points[-2])
            else:
                target = self.arriving.pop(lane)
            if starts_here:
                self.arrows[start + bisect.bisect(baselines, points[1])] = target
            else:
                assert lane not in arriving
                arriving[lane] = target
        assert not self.arriving
        self.arriving = arriving


def follow(marks, silent):
    """Returns the order that the marks give, and where each return goes from and to."""
    order, returns, waiting = [], {}, [[] for _ in SERIES]
    for at, here in enumerate(marks):
        if at in silent or (at > 0 and "―" in marks[at - 1]):
            continue
        level, place = NUMERALS.get(here[0], (0, 0)) if here else (0, 0)
        if place > 0:
            # No return of this series or an earlier one may enclose this one.
            assert not any(waiting[:level])
            assert not waiting[level] or NUMERALS[marks[waiting[level][-1]][0]][1] > place
            waiting[level].append(at)
        if place > 0 or "レ" in here:
            continue
        word = at
        while word is not None:
            order.append(word)
            while "―" in marks[order[-1]]:
                order.append(order[-1] + 1)
            numeral = NUMERALS.get(marks[word][0]) if marks[word] else None
            if word > 0 and "レ" in marks[word - 1]:
                returns[word] = word - 1
            elif numeral and waiting[numeral[0]]:
                returns[word] = waiting[numeral[0]].pop()
            word = returns.get(word)
    return order, returns


def check(size, height, rng):
    text = [chr(0x4E00 + rng.randrange(20000)) for _ in range(size)]
    order = nested_order(size, rng)
    silent = set(range(size)) - set(order)
    beginner = Page(draw("".join(text), order, "beginner", height))
    plain = Page(draw("".join(text), order, "marks", height))
    assert beginner.text == plain.text == text
    assert beginner.marks == plain.marks and not plain.numbers and not plain.arrows
    assert follow(plain.marks, silent) == (order, beginner.arrows)
    steps = {at: str(step + 1) for step, at in enumerate(order)}
    assert beginner.numbers == [steps.get(at, "×") for at in range(size)]


rng = random.Random(1)
for _ in range(200):
    check(rng.randint(1, 40), rng.randint(1, 12), rng)
check(50_000, 20, rng)  # Three times the length of the Analects, as one sentence.
