#!/usr/bin/env python3
"""Tries the built program on each of Unicode's punctuation signs, straight after a character.

Only a dash is refused there, since it would pass for a link.
"""
import sys
import unicodedata

from program import run

LINES = "一ー−～─"  # These look like dashes, but are characters, and so have a place in the order.

wrong = []
for c in map(chr, range(sys.maxunicode + 1)):
    category = unicodedata.category(c)
    if category.startswith("P") or c in LINES:
        done = run(f"text: 学{c}\norder: {'1 2' if c in LINES else '1'}")
        if category == "Pd":
            is_right = done.returncode == 1 and "学 (1) is followed by a dash" in done.stderr
        else:
            is_right = done.returncode == 0
        if not is_right:
            wrong.append(c)
assert not wrong, f"{len(wrong)} after a character: {''.join(wrong)}"
