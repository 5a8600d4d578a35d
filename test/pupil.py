"""Reads a picture as a pupil would, going only by what's printed and where."""
import bisect

import layout
from layout import numbers_in
from lessons import SERIES, Kana

NUMERALS = {
    symbol: (level, place)
    for level, series in enumerate(SERIES)
    for place, symbol in enumerate(series)
}


def printed(group, *roles):
    """Returns the group's text elements that have one of these classes, from the top."""
    found = [item for item in group.iter() if item.get("class") in roles]
    return sorted(found, key=lambda item: int(item.get("y")))


def kana_beside(characters, column):
    """Returns each character's kana: those from its top down to the top of the next."""
    squares = [layout.square_of(item) for item in characters]
    tops, found = [square.top for square in squares], [Kana() for _ in squares]
    ends = {}  # For each side of each character, where its kana have reached.
    for item in printed(column, *Kana._fields):
        box, role = layout.square_of(item), item.get("class")
        at = bisect.bisect(tops, box.top) - 1
        square, is_left = squares[at], role == "second_reading"
        assert at >= 0 and (at + 1 == len(tops) or box.bottom < tops[at + 1])
        assert box.right - box.left < (square.right - square.left) / 2
        assert 0 < (square.left - box.right if is_left else box.left - square.right) < 10
        if role == "okurigana":
            assert box.top > (square.top + square.bottom) / 2
        elif role == "furigana":
            assert not found[at].okurigana

        # Kana start level with their character, and run on down from there without a break.
        assert box.bottom <= square.bottom or box.top - ends[at, is_left] < 5
        ends[at, is_left] = box.bottom
        found[at] = found[at]._replace(**{role: getattr(found[at], role) + item.text})
    return found


def numbers_beside(characters, column):
    """Returns each character's numbers from the top. All are level with it, and on its left."""
    squares = [layout.square_of(item) for item in characters]
    tops, found = [square.top for square in squares], [[] for _ in squares]
    for item in printed(column, "number"):
        at = bisect.bisect(tops, int(item.get("y"))) - 1
        assert at >= 0 and int(item.get("y")) < squares[at].bottom
        assert int(item.get("x")) < squares[at].left
        found[at].append(item.text)
    return found


class Page:
    """What's printed, with the characters counted from the top right."""

    def __init__(self, svg):
        self.text, self.marks, self.numbers, self.arrows = [], [], [], {}
        self.title, self.written, self.colors, self.starts = "", "", [], []
        self.kana = []
        self.mark_colors = {}  # The color of each character's lowest mark, which leads to it.
        self.arriving = {}  # For each lane, the target of the arrow that comes from further on.
        groups = [group for group in svg if group.get("class")]
        for group in sorted(groups, key=lambda group: -numbers_in(group.get("transform"))[0]):
            if group.get("class") == "column":
                self.read_column(group)
            else:
                assert not self.starts, "the title is on the right"
                self.title += "".join(item.text for item in printed(group, "title"))
        assert not self.arriving

    def read_column(self, column):
        start, characters = len(self.text), printed(column, "character")
        baselines = [int(item.get("y")) for item in characters]
        self.starts.append(start)
        self.text += [item.text for item in characters]
        self.written += "".join(item.text for item in printed(column, "character", "punctuation"))
        self.colors += [item.get("fill") for item in characters]
        self.marks += [[] for _ in characters]
        self.kana += kana_beside(characters, column)
        self.numbers += numbers_beside(characters, column)
        for item in printed(column, "mark", "link"):
            at = start + bisect.bisect(baselines, int(item.get("y"))) - 1
            self.marks[at].append(item.text)
            if item.get("class") == "mark":
                self.mark_colors[at] = item.get("fill")

        arriving, labels = {}, []
        for path in column.findall("*[@class='arrow']"):
            steps, points = path.get("d"), numbers_in(path.get("d"))
            starts_here, ends_here = "H" in steps.split("V")[0], "H" in steps.split("V")[1]
            lane = points[3] if starts_here else points[0]
            if ends_here:
                target = start + bisect.bisect(baselines, points[-2])
            else:
                target = self.arriving.pop(lane)
                labels.append((lane, "top", self.numbers[target][-1]))
            assert path.get("stroke") == self.mark_colors[target]
            if starts_here:
                self.arrows[start + bisect.bisect(baselines, points[1])] = target
            else:
                assert lane not in arriving
                arriving[lane] = target
                labels.append((lane, "bottom", self.numbers[target][-1]))
        assert sorted(labels) == sorted(
            (int(item.get("x")), "top" if int(item.get("y")) < 0 else "bottom", item.text)
            for item in printed(column, "continued")
        )
        assert not self.arriving
        self.arriving = arriving


def follow(marks, kana, silent):
    """Returns the order that the marks and kana give, and where each return goes from and to."""
    order, returns, waiting = [], {}, [[] for _ in SERIES]
    for at, here in enumerate(marks):
        if kana[at].second_reading:
            order.append(at)
        if at in silent or (at > 0 and "―" in marks[at - 1]):
            continue
        level, place = NUMERALS.get(here[0], (0, 0)) if here else (0, 0)
        if place > 0:
            # No return of this series or an earlier one may enclose this one.
            assert not any(waiting[:level])
            assert not waiting[level] or NUMERALS[marks[waiting[level][-1]][0]][1] > place
            waiting[level].append(at)
        if place > 0 or "レ" in here:
            continue
        word = at
        while word is not None:
            order.append(word)
            while "―" in marks[order[-1]]:
                order.append(order[-1] + 1)
            numeral = NUMERALS.get(marks[word][0]) if marks[word] else None
            if word > 0 and "レ" in marks[word - 1]:
                returns[word] = word - 1
            elif numeral and waiting[numeral[0]]:
                returns[word] = waiting[numeral[0]].pop()
            word = returns.get(word)
    return order, returns
