#!/usr/bin/env python3
"""Tries the built program on Unicode's many forms of the symbols, going by Python's tables."""
import re
import sys
import unicodedata

from program import run

NAMES = {c: name for c in map(chr, range(sys.maxunicode + 1)) if (name := unicodedata.name(c, ""))}


def can_tell_apart(first, second):
    done = run(f"reversal: back\nlevel: {first} inner\nlevel: {second} outer\ntext: 学\norder: 1")
    assert done.returncode == 0 or "would have two meanings" in done.stderr, (first, done.stderr)
    return done.returncode == 0


def other_forms():
    """Yields each character that's another form of some plainer text, with that text."""
    for form, name in NAMES.items():
        plain = unicodedata.normalize("NFKC", form)
        # The Hangul fillers are invisible, so they're refused as any symbol.
        if unicodedata.decomposition(form) and plain != form and not name.endswith("HANGUL FILLER"):
            yield form, plain


def check_forms():
    """A circle or a box makes another symbol. A change of size, width or style doesn't."""
    wrong = []
    for form, plain in other_forms():
        # No symbol has a space or a parenthesis, so these have no plain symbol to be compared with.
        if any(c in plain for c in " ()"):
            continue
        if can_tell_apart(plain, form) != NAMES[form].startswith(("CIRCLED ", "SQUARED ")):
            wrong.append(form)
    assert not wrong, f"{len(wrong)} forms: {''.join(wrong[:20])}"


def check_closing_parentheses():
    """Beside one of its other forms, ) is refused as a parenthesis, and not for two meanings."""
    forms = [form for form, plain in other_forms() if plain == ")"]
    assert forms
    for form in forms:
        assert ") has a parenthesis" in run(f"level: ) {form}\ntext: 学\norder: 1").stderr, form


def check_variants():
    selectors = [c for c, name in NAMES.items() if name.startswith("VARIATION SELECTOR")]
    wrong = [c for c in selectors if can_tell_apart("一", "一" + c) or can_tell_apart("①" + c, "①")]
    assert selectors and not wrong, f"{len(wrong)} variation selectors"


def is_turned(link):
    done = run(f"link: {link}\ntext: 三省身\norder: 3 1 2")
    assert f">{link}<" in done.stdout, (link, done.stderr)
    return "rotate(90" in done.stdout


def check_strokes():
    """Whatever line is the link, it runs down the column. Nothing that's vertical is turned."""
    line = r"BOX DRAWINGS (LIGHT|HEAVY|DOUBLE)( \w+ DASH)? "
    across = line + "HORIZONTAL|HORIZONTAL LINE EXTENSION|MINUS SIGN|(FULLWIDTH )?TILDE"
    across += "|.*PROLONGED SOUND MARK"
    down = line + "VERTICAL|(FULLWIDTH )?VERTICAL LINE|.* LINKING MARK|.* FOR VERTICAL .*"
    wrong = []
    for c, name in NAMES.items():
        if re.fullmatch(down, name):
            if is_turned(c):
                wrong.append(c)
        elif re.fullmatch(across, name) or unicodedata.category(c) == "Pd":
            if not is_turned(c):
                wrong.append(c)
    assert not wrong, f"{len(wrong)} strokes: {''.join(wrong)}"


check_forms()
check_closing_parentheses()
check_variants()
check_strokes()
