#!/usr/bin/env python3
"""Has the built program draw random lessons, and checks what a pupil reads back from them.

lessons.py makes the lessons, pupil.py reads the pictures, and layout.py checks where their ink is.
"""
import collections
import copy
import itertools
import os
import random
import re
import subprocess
import xml.etree.ElementTree as ET

import layout
from lessons import CLOSING, OPENING, Kana, Sentence, source_of
from pupil import Page, follow

PUNCTUATION = "[" + re.escape("、。？…" + OPENING + CLOSING) + "]"
TO_HIRAGANA = dict(zip(range(0x30A1, 0x30F7), range(0x3041, 0x3097)))
INK, GRAY = "#1c1917", "#9a938c"


def run(title, sentences, *options):
    source = source_of(title, sentences)
    command = [os.environ["PROGRAM"], *options]
    return subprocess.run(command, input=source.encode(), stdout=subprocess.PIPE, check=True).stdout


def draw(title, sentences, edition, height, *more):
    options = "--edition", edition, "--height", str(height), *more
    svg = ET.fromstring(run(title, sentences, *options))
    layout.check(svg)
    return svg


def check_breaks(starts, sentences, returns, height):
    """Each sentence starts a column, and a column only ends early to keep a return whole."""
    ends = set(itertools.accumulate(len(sentence.text) for sentence in sentences))
    splitting = {at for source, target in returns.items() for at in range(target + 1, source + 1)}
    assert ends <= {*starts, max(ends)}
    for start, end in zip(starts, starts[1:] + [max(ends)]):
        assert 1 <= end - start <= height
        if end not in ends:
            allowed = set(range(start + (height + 1) // 2, start + height + 1))
            assert end == max(allowed - splitting, default=start + height)


def check_reading(lines, sentences, page, order):
    """The written-out reading is what a pupil reads from the page, with all its punctuation."""
    replaced = [at in each.replaced for each in sentences for at in range(len(each.text))]
    spoken, begun = [], set()
    for at in order:
        furigana, okurigana, second_reading = page.kana[at]
        first_reading = (furigana if replaced[at] else page.text[at]) + okurigana
        spoken.append((second_reading if at in begun else first_reading).translate(TO_HIRAGANA))
        begun.add(at)

    words = iter(spoken)
    assert lines.pop() == "" and len(lines) == len(sentences)
    for line, sentence in zip(lines, sentences):
        assert re.sub(PUNCTUATION, "", line) == "".join(next(words) for _ in sentence.order)
        assert re.findall(PUNCTUATION, line) == re.findall(PUNCTUATION, sentence.written)


def check_exercise(title, sentences, edition, height, lesson):
    """The sheet is the lesson, closed up as though it had no kana but its second readings."""
    bare = [copy.copy(sentence) for sentence in sentences]
    for sentence in bare:
        sentence.kana = [Kana(second_reading=kana.second_reading) for kana in sentence.kana]
        sentence.replaced = set()

    svg = draw(title, sentences, edition, height, "--no-kana")
    expected = run(title, bare, "--edition", edition, "--height", str(height))
    assert ET.tostring(svg) == ET.tostring(ET.fromstring(expected))
    assert vars(Page(svg)) == vars(lesson) | {"kana": [kana for each in bare for kana in each.kana]}


def check(title, sizes, height, has_kana, rng):
    sentences = [Sentence(size, has_kana, rng) for size in sizes]
    text, order = [], []
    for sentence in sentences:
        order += [len(text) + at for at in sentence.order]
        text += sentence.text
    silent = set(range(len(text))) - set(order)

    beginner = Page(draw(title, sentences, "beginner", height))
    plain = Page(draw(title, sentences, "marks", height))
    assert beginner.title == plain.title == title
    assert beginner.text == plain.text == text
    assert beginner.written == plain.written == "".join(each.written for each in sentences)
    assert beginner.kana == plain.kana == [kana for each in sentences for kana in each.kana]
    assert beginner.marks == plain.marks and not any(plain.numbers) and not plain.arrows
    assert follow(plain.marks, plain.kana, silent) == (order, beginner.arrows)
    check_reading(run(title, sentences, "--reading").decode().split("\n"), sentences, plain, order)

    numbers = []
    for sentence in sentences:
        steps = collections.defaultdict(list)
        for step, at in enumerate(sentence.order):
            steps[at].append(str(step + 1))
        numbers += [steps.get(at, ["×"]) for at in range(len(sentence.text))]
    assert beginner.numbers == numbers
    assert beginner.colors == [GRAY if at in silent else INK for at in range(len(text))]
    assert set(plain.colors) == {INK}

    assert beginner.starts == plain.starts
    check_breaks(plain.starts, sentences, beginner.arrows, height)
    if has_kana:
        check_exercise(title, sentences, "beginner", height, beginner)
        check_exercise(title, sentences, "marks", height, plain)


rng = random.Random(1)
for has_kana in False, True:
    for _ in range(200):
        sizes = [rng.randint(1, 40) for _ in range(rng.randint(1, 4))]
        title = rng.choice(["", "論語", "「故事」<成語>(一)"])
        check(title, sizes, rng.randint(1, 12), has_kana, rng)
    check("", [50_000], 20, has_kana, rng)  # Three times the Analects, as one sentence.
