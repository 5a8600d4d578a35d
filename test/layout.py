"""Checks where the ink is in a picture: all of it on the page, and none on top of any other."""
import collections
import itertools
import re
import unicodedata

Box = collections.namedtuple("Box", "left top right bottom what")


def numbers_in(text):
    return [int(number) for number in re.findall(r"-?\d+", text)]


def points_of(path):
    """Returns the points of a path, with each bend as a square corner."""
    points, x, y = [], 0, 0
    for command, operands in re.findall(r"([A-Za-z])([^A-Za-z]*)", path.get("d")):
        numbers = numbers_in(operands)
        if command == "Q":
            points.append(tuple(numbers[:2]))
        if command in "MQ":
            x, y = numbers[-2:]
        elif command == "H":
            x = numbers[0]
        elif command == "V":
            y = numbers[0]
        elif command in "lhv":
            dx, dy = {"l": numbers, "h": numbers + [0], "v": [0] + numbers}[command]
            x, y = x + dx, y + dy
        else:
            assert command == "z", command
        points.append((x, y))
    return points


def around(points, what, padding=0):
    xs, ys = zip(*points)
    return Box(min(xs) - padding, min(ys) - padding, max(xs) + padding, max(ys) + padding, what)


def square_of(item):
    """Returns the square of a full-width glyph, less the edge that a font leaves blank."""
    x, baseline, size = (int(item.get(name)) for name in ("x", "y", "font-size"))
    return around([(x, baseline - size * 38 // 100)], item.text, size / 2 - 1)


def text_box(item, transform):
    """Returns the part of its square that a glyph of a Japanese font fills."""
    x, baseline, size = (int(item.get(name)) for name in ("x", "y", "font-size"))
    y, half, what = baseline - size * 38 // 100, size / 2, f"{item.get('class')} {item.text}"
    if item.get("font-family") == "sans-serif":
        half_width = len(item.text) * size * 0.58 / 2
        return Box(x - half_width, y - half, x + half_width, y + half, what)

    half -= 1  # A font leaves the edge of the square blank.
    if item.text in "、。":
        dx, dy = numbers_in(transform)
        return Box(x - half + dx, y + size / 10 + dy, x - size / 10 + dx, y + half + dy, what)
    category = unicodedata.category(item.text[0])
    if category in ("Ps", "Pe") or item.text in "―…ー":
        assert transform == f"rotate(90 {x} {y})"
        if unicodedata.east_asian_width(item.text) in ("Na", "H"):
            top, bottom = 1 - size / 4, size / 4 - 1  # A half-width glyph is centered.
        else:
            top, bottom = 0 if category == "Ps" else -half, 0 if category == "Pe" else half
        half_width = size / 10 if item.text in "―…" else half
        return Box(x - half_width, y + top, x + half_width, y + bottom, what)
    return around([(x, y)], what, half)


def shapes_in(group):
    """Returns each thing that's drawn in a column or a heading, as a list of boxes."""
    shapes, items = [], iter(group)
    for item in items:
        tag = item.tag.split("}")[1]
        if tag == "g":
            shapes.append([text_box(item[0], item.get("transform"))])
        elif tag == "text":
            shapes.append([text_box(item, None)])
        elif tag == "rect":
            x, y, width, height = (int(item.get(name)) for name in ("x", "y", "width", "height"))
            badge, number = Box(x, y, x + width, y + height, "badge"), text_box(next(items), None)
            assert is_inside(number, badge), (number, badge)
            shapes.append([badge])
        else:
            assert item.get("class") == "arrow"
            line, head = points_of(item), points_of(next(items))
            shapes.append([around(pair, "arrow", 1) for pair in zip(line, line[1:])])
            shapes[-1].append(around(head, "arrowhead"))
            check_head(line, head)
    return shapes


def check_head(line, head):
    """An arrow's head is at the end of its line, and points the way that the line was going."""
    (last_x, last_y), (x, y), (tip_x, tip_y) = line[-2], line[-1], head[0]
    assert is_inside(around([(x, y)], "end"), around(head, "head"))
    assert (tip_x < x < last_x and tip_y == y) or (tip_y < y < last_y and tip_x == x)


def is_inside(inner, outer):
    return (
        outer.left <= inner.left <= inner.right <= outer.right
        and outer.top <= inner.top <= inner.bottom <= outer.bottom
    )


def overlap(a, b):
    return a.left < b.right and b.left < a.right and a.top < b.bottom and b.top < a.bottom


def extent(boxes, dx=0, dy=0):
    corners = [corner for box in boxes for corner in (box[:2], box[2:4])]
    return around([(x + dx, y + dy) for x, y in corners], "extent")


def check_apart(shapes):
    """Goes down the boxes, comparing each with those of other shapes that reach down to it."""
    boxes = sorted((box.top, index, box) for index, shape in enumerate(shapes) for box in shape)
    level = []
    for top, index, box in boxes:
        level = [(owner, other) for owner, other in level if other.bottom > top]
        for owner, other in level:
            assert owner == index or not overlap(box, other), (box, other)
        level.append((index, box))


def check(svg):
    width, height = int(svg.get("width")), int(svg.get("height"))
    assert svg.get("viewBox") == f"0 0 {width} {height}"
    room = Box(0, 0, width, height, "what's left of the page")
    for group in svg.findall("*[@class]"):
        shapes = shapes_in(group)
        check_apart(shapes)

        # Each column is wholly on the left of the one before, with its guides.
        taken = extent(itertools.chain(*shapes), *numbers_in(group.get("transform")))
        assert is_inside(taken, room), (taken, room)
        room = room._replace(right=taken.left)
