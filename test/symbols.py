#!/usr/bin/env python3
"""Tries the built program on Unicode's many forms of the symbols, going by Python's tables."""
import os
import re
import subprocess
import sys
import unicodedata

NAMES = {c: name for c in map(chr, range(sys.maxunicode + 1)) if (name := unicodedata.name(c, ""))}


def run(source):
    command = [os.environ["PROGRAM"]]
    return subprocess.run(command, input=source, capture_output=True, encoding="utf-8")


def can_tell_apart(first, second):
    done = run(f"reversal: back\nlevel: {first} inner\nlevel: {second} outer\ntext: 学\norder: 1")
    assert done.returncode == 0 or "would have two meanings" in done.stderr, (first, done.stderr)
    return done.returncode == 0


def check_forms():
    """A circle or a box makes another symbol. A change of size, width or style doesn't."""
    wrong = []
    for form, name in NAMES.items():
        # The Hangul fillers are invisible, so they're refused as any symbol.
        if not unicodedata.decomposition(form) or name.endswith("HANGUL FILLER"):
            continue
        plain = unicodedata.normalize("NFKC", form)
        # A level: line would read these as several symbols, or as an optional one.
        if plain == form or " " in plain or plain.startswith("("):
            continue
        if plain == ")":
            assert ") has a parenthesis" in run(f"level: ) {form}\ntext: 学\norder: 1").stderr
        elif can_tell_apart(plain, form) != name.startswith(("CIRCLED ", "SQUARED ")):
            wrong.append(form)
    assert not wrong, f"{len(wrong)} forms: {''.join(wrong[:20])}"


def check_variants():
    selectors = [c for c, name in NAMES.items() if name.startswith("VARIATION SELECTOR")]
    wrong = [c for c in selectors if can_tell_apart("一", "一" + c) or can_tell_apart("①" + c, "①")]
    assert selectors and not wrong, f"{len(wrong)} variation selectors"


def is_turned(link):
    done = run(f"link: {link}\ntext: 三省身\norder: 3 1 2")
    assert f">{link}<" in done.stdout, (link, done.stderr)
    return "rotate(90" in done.stdout


def check_strokes():
    """Whatever line is the link, it runs down the column. Nothing that's vertical is turned."""
    line = r"BOX DRAWINGS (LIGHT|HEAVY|DOUBLE)( \w+ DASH)? "
    across = line + "HORIZONTAL|HORIZONTAL LINE EXTENSION|MINUS SIGN|(FULLWIDTH )?TILDE"
    across += "|.*PROLONGED SOUND MARK"
    down = line + "VERTICAL|(FULLWIDTH )?VERTICAL LINE|.* LINKING MARK|.* FOR VERTICAL .*"
    wrong = []
    for c, name in NAMES.items():
        if re.fullmatch(down, name):
            if is_turned(c):
                wrong.append(c)
        elif re.fullmatch(across, name) or unicodedata.category(c) == "Pd":
            if not is_turned(c):
                wrong.append(c)
    assert not wrong, f"{len(wrong)} strokes: {''.join(wrong)}"


def check_dashes():
    """Any punctuation but a dash may follow a character, and so may a character that's a line."""
    wrong = []
    for c in NAMES:
        category = unicodedata.category(c)
        if category.startswith("P") or c in "一ー−～─":
            done = run(f"text: 学{c}\norder: {'1' if category.startswith('P') else '1 2'}")
            if category == "Pd":
                is_right = done.returncode == 1 and "学 (1) is followed by a dash" in done.stderr
            else:
                is_right = done.returncode == 0
            if not is_right:
                wrong.append(c)
    assert not wrong, f"{len(wrong)} after a character: {''.join(wrong)}"


check_forms()
check_variants()
check_strokes()
check_dashes()
