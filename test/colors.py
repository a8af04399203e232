#!/usr/bin/env python3
"""Applies each saved sheet's styles, and checks that it looks as README.md's key says it does."""
import colorsys
import re
import sys
import xml.etree.ElementTree as xml
from pathlib import Path

sys.dont_write_bytecode = True
from invent import invent, source
from page import SVG, painted
from program import printed

DEFAULTS = {"fill": "#000", "fill-opacity": "1", "stroke": "none", "stroke-width": "1", "stroke-dasharray": "none", "color": "#000"}

# These can't hide anything. A property that's in neither list has to be thought about first.
HARMLESS = {"font-family", "font-kerning", "white-space", "stroke-linecap", "stroke-linejoin"}


def read_rules(css):
    """Returns (selector, properties), weakest first. A selector is a list of sets of names."""
    rules = []
    for selectors, body in re.findall(r"([^{}]+)\{([^{}]*)\}", css):
        properties = dict(map(str.strip, declaration.split(":")) for declaration in body.split(";"))
        assert set(properties) <= set(DEFAULTS) | HARMLESS, properties
        for selector in selectors.split(","):
            assert re.fullmatch(r"[\w\s.-]+", selector.replace(":target", "")), selector
            strength = (len(re.findall(r"[.:]", selector)), len(re.findall(r"(?:^|\s)\w", selector)))
            rules.append((strength, [set(re.findall(r"[.:]?[\w-]+", part)) for part in selector.split()], properties))
    return [rule[1:] for rule in sorted(rules, key=lambda rule: rule[0])]


def apply_styles(element, rules, ancestors=(), inherited=DEFAULTS):
    """Gives the element, and all that's in it, an attribute for each property that it ends up with."""
    assert not set(element.attrib) & {*DEFAULTS, "style", "display", "opacity", "visibility"}
    names = {element.tag.removeprefix(SVG), *(f".{name}" for name in element.get("class", "").split())}
    style = dict(inherited)
    for (*outer, own), properties in rules:
        remaining = iter(ancestors)
        if own <= names and all(any(part <= ancestor for ancestor in remaining) for part in outer):
            style.update(properties)
    element.attrib.update({name: style["color"] if value == "currentColor" else value for name, value in style.items()})
    for child in element:
        apply_styles(child, rules, (*ancestors, names), style)


def channels(color):
    digits = color[1:] if len(color) == 7 else "".join(2 * digit for digit in color[1:])
    return [value / 255 for value in bytes.fromhex(digits)]


def color_name(color):
    hue, lightness, saturation = colorsys.rgb_to_hls(*channels(color))
    if saturation < 0.35:
        return "gray"
    if not 15 < 360 * hue < 345:
        return "pink" if lightness > 0.7 else "red"
    if 20 < 360 * hue < 35:
        return "orange"
    if 35 < 360 * hue < 65 and lightness > 0.7:
        return "yellow"
    return "navy" if 200 < 360 * hue < 250 and lightness < 0.35 else "another color"


def contrast(one, other):
    """The ratio that WCAG defines, from 1 to 21."""
    def luminance(color):
        linear = [c / 12.92 if c <= 0.04045 else ((c + 0.055) / 1.055) ** 2.4 for c in channels(color)]
        return 0.2126 * linear[0] + 0.7152 * linear[1] + 0.0722 * linear[2] + 0.05

    return max(luminance(one), luminance(other)) / min(luminance(one), luminance(other))


def blend(shape, behind):
    """The color that a shape's fill ends up with."""
    share = float(shape.get("fill-opacity"))
    mixed = (share * own + (1 - share) * other for own, other in zip(channels(shape.get("fill")), channels(behind)))
    return "#" + bytes(round(255 * value) for value in mixed).hex()


def find_boxes(drawing, paper):
    """Each box's area and the color inside it, from back to front."""
    boxes = []
    for item in drawing:
        if item.get("transform") and "box" in item[0].get("class", "").split():
            shape, area = painted(item)[0]
            around = [color for outer, color in boxes if outer.holds(area)]
            boxes.append((area, blend(shape, [paper, *around][-1])))
    return boxes


def check_readable(texts, background):
    for text in texts:
        assert contrast(text.get("fill"), background) >= 4 and text.get("fill-opacity") == "1", (background, text.attrib)


def check_stroke(shape, backgrounds):
    assert shape.get("stroke") != "none" and float(shape.get("stroke-width")) >= 1, shape.attrib
    for background in backgrounds:
        assert contrast(shape.get("stroke"), background) >= 1.5, (background, shape.attrib)


def is_dashed(shape):
    return shape.get("stroke-dasharray") != "none"


def check_card(card, words, backgrounds):
    """The words say what kind of card it is, and sheets.py checks that they're right."""
    body, head, edge, *texts = card
    color = "gray"
    if "inescapable loop" in words:
        color = "red"
    elif "no route to an ending" in words:
        color = "pink"
    elif "MUST PASS" in words or "on every route to an ending" in words:
        color = "navy"
    edge_color = "red" if color == "pink" else color
    if "can get stuck" in words.lower():
        color, edge_color = "orange", "navy" if color == "navy" else "orange"
    is_unreachable = "unreachable" in card.get("class")

    assert color_name(head.get("fill")) == color, (words, head.attrib)
    assert color_name(edge.get("stroke")) == edge_color, (words, edge.attrib)
    assert edge.get("fill") == "none" and is_dashed(edge) == is_unreachable
    check_stroke(edge, backgrounds)
    for text in texts:
        check_readable([text], (head if text.get("class") == "ink-header" else body).get("fill"))
    if (color, edge_color) == ("orange", "navy"):
        return "navy-edged orange card"
    return f"dashed {color} card" if is_unreachable else f"{color} card"


def check_sheet(root):
    """Returns the kinds of things that were on it."""
    apply_styles(root, read_rules("".join(style.text for style in root.findall(SVG + "style"))))
    _title, *_styles, background, heading, drawing, _rule, key = root
    paper, seen = background.get("fill"), set()
    check_readable([*heading.iter(SVG + "text"), *key.iter(SVG + "text")], paper)
    meanings = {swatch: meaning.text for swatch, meaning in key}

    # An arrow can run through any of the boxes, so what's drawn has to show up on them all.
    backgrounds = {paper, *(color for _, color in find_boxes(drawing, paper))}

    for item in root.iter():
        kind = item.get("class", "").split(" ")[0]
        texts = item.findall(SVG + "text")
        seen.add(kind)
        if kind == "card":
            seen.add(check_card(item, meanings.get(item) or " ".join(text.text for text in texts), backgrounds))
        elif kind in ("reply", "tag", "signpost", "caption", "end"):
            check_readable(texts, item[0].get("fill"))
            assert kind != "reply" or color_name(item[0].get("fill")) == "yellow"
        elif kind == "box":
            for color in backgrounds:
                check_readable(texts, color)
            check_stroke(item[0], backgrounds)
            assert is_dashed(item[0]) == any(text.text.startswith("part of") for text in texts)
            seen.add("dashed box" if is_dashed(item[0]) else "solid box")
        elif kind in ("shaft", "stem"):
            check_stroke(item, backgrounds)
            assert item.get("fill") == "none"
        elif kind == "tip":
            assert all(contrast(item.get("fill"), color) >= 3 for color in backgrounds)
    return seen


def check(conversation, limit):
    """Returns the kinds of things that were on its sheets."""
    printed(conversation, "-o", "out", "--lines", str(limit))
    return {kind for path in Path("out").iterdir() for kind in check_sheet(xml.parse(path).getroot())}


example = (Path(__file__).parent / "../examples/ferry.txt").read_text(encoding="utf-8")
example += "== lost\n-> stuck\n== stuck\n-> stuck\n"
seen = check(example, 3) | check(example, 20)
cards = {f"{look} card" for look in ["gray", "navy", "pink", "red", "dashed gray", "dashed pink", "dashed red"]}
missing = {*cards, "reply", "tag", "signpost", "caption", "end", "solid box", "dashed box", "shaft", "stem", "tip"} - seen
assert not missing, missing

locked = "given: key\n== cell\n> Ask. -> answer\n-> free: if key\n== answer\n-> cell: once\n== free\n"
assert {"orange card", "navy-edged orange card"} <= check(locked, 1) & check(locked, 20)

check(source(invent("nest", 10)), 20)
check(source(invent("nest", 100)), 1000)
for seed in range(3):
    check(source(invent("story", 200, seed)), 1000)
