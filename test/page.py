"""Checks that everything on a saved sheet can be seen: it's on the page, and nothing covers it."""
import re
from collections import defaultdict, namedtuple

SVG = "{http://www.w3.org/2000/svg}"


def numbers(text):
    return [int(number) for number in re.findall(r"-?\d+", text)]


class Area(namedtuple("Area", "left top right bottom")):
    def holds(self, other):
        return self.left <= other.left <= other.right <= self.right and self.top <= other.top <= other.bottom <= self.bottom

    def overlaps(self, other):
        return self.left < other.right and other.left < self.right and self.top < other.bottom and other.top < self.bottom

    def moved(self, x, y):
        return Area(self.left + x, self.top + y, self.right + x, self.bottom + y)


def around(points):
    xs, ys = zip(*points)
    return Area(min(xs), min(ys), max(xs), max(ys))


def path_points(path):
    """Where each of a path's steps ends."""
    x, y, points = 0, 0, []
    for command, arguments in re.findall(r"([A-Za-z])([^A-Za-z]*)", path.get("d")):
        if command != "z":
            end = numbers(arguments)[-2:]
            end = {"H": [end[0], y], "V": [x, end[0]], "h": [end[0], 0]}.get(command, end)
            x, y = end if command.isupper() else (x + end[0], y + end[1])
            points.append((x, y))
    return points


def extent(shape):
    """The area of a shape. A text's width depends on the font, so layout.tests checks that."""
    x, y = int(shape.get("x", 0)), int(shape.get("y", 0))
    if shape.tag == SVG + "rect":
        return Area(x, y, x + int(shape.get("width")), y + int(shape.get("height")))
    if shape.tag == SVG + "text":
        size = int(shape.get("font-size"))
        assert size >= 10
        return Area(x, y - size, x + 1, y + size // 4)
    return around(path_points(shape))


def painted(element, x=0, y=0):
    """Each shape in the element with its area on the page, from back to front."""
    if element.tag not in (SVG + "g", SVG + "a"):
        return [(element, extent(element).moved(x, y))]
    across, down = map(int, re.fullmatch(r"translate\((\S+) (\S+)\)", element.get("transform", "translate(0 0)")).groups())
    return [shape for child in element for shape in painted(child, x + across, y + down)]


def check_panel(shapes):
    """A panel's words are on its background, in rows that are read downward."""
    kinds = [shape.tag for shape, _ in shapes]
    assert kinds == sorted(kinds, key=lambda kind: kind == SVG + "text")
    assert all(shapes[0][1].holds(area) for _, area in shapes)
    rows = defaultdict(list)
    for shape, area in shapes:
        if shape.tag == SVG + "text":
            rows[area.left].append(area)
    for column in rows.values():
        assert all(above.bottom <= below.top for above, below in zip(column, column[1:]))

    # The inks of a card's head and of its body can't be read on each other.
    for head in (area for shape, area in shapes if shape.get("class") == "head"):
        for shape, area in shapes:
            if shape.tag == SVG + "text":
                assert head.holds(area) if shape.get("class") == "ink-header" else area.top >= head.bottom


def check_page(root):
    _title, *_styles, paper, heading, drawing, rule, key = root
    width, height = int(root.get("width")), int(root.get("height"))
    page = Area(0, 0, width, height)
    assert numbers(root.get("viewBox")) == list(page) and extent(paper) == page

    heading_bottom = max(area.bottom for _, area in painted(heading))
    middle = Area(0, heading_bottom, width, extent(rule).top)
    assert page.holds(middle) and all(page.holds(area) for _, area in painted(heading))
    assert all(page._replace(top=middle.bottom).holds(area) for _, area in painted(key))
    for shape, area in painted(drawing):
        assert middle.holds(area), f"a {shape.tag} at {area} is outside {middle}"

    # Panels are opaque, so the strokes are painted after them all.
    is_stroke = [not item.get("transform") for item in drawing]
    assert is_stroke == sorted(is_stroke)

    # Only a box may be behind another panel. Panels are filed by height, since a sheet can have
    # thousands.
    solid, boxes = defaultdict(list), []
    for item in drawing:
        if item.get("transform"):
            shapes = painted(item)
            check_panel(shapes)
            area = shapes[0][1]
            is_box = "box" in item[0].get("class", "").split()
            if is_box:
                assert all(box.holds(area) for box in boxes if box.overlaps(area)), f"{area} covers a box"
                boxes.append(area)
            for band in range(area.top // 200, area.bottom // 200 + 1):
                assert not any(area.overlaps(other) for other in solid[band]), f"{area} covers a panel"
                if not is_box:
                    solid[band].append(area)
        elif item.get("id"):
            # An arrow's shaft runs down and across, and ends in its tip. Only its corners are curved.
            shaft, tip = item
            points = path_points(shaft)
            for command, a, b in zip(re.findall("[LQ]", shaft.get("d")), points, points[1:]):
                assert a[1] <= b[1] and (command == "Q" or a[0] == b[0] or a[1] == b[1])
            assert extent(tip).holds(around(points[-1:]))
