#!/usr/bin/env python3
"""Runs the built program, and checks the rules on nothing but what it prints and saves."""
import os
import re
import sys
import xml.etree.ElementTree as xml
from collections import defaultdict, namedtuple

sys.dont_write_bytecode = True
from invent import invent, source
from page import SVG, check_page, numbers
from program import printed
from routes import Routes

Panel = namedtuple("Panel", "sheet left top right bottom classes texts link")


def read_panel(sheet, placed):
    link = placed.find(SVG + "a")
    group = (placed if link is None else link)[0]
    left, top = numbers(placed.get("transform"))
    rect = group.find(SVG + "rect")
    if rect is None:
        _, _, width, _, _, height, *_ = numbers(group[0].get("d"))
    else:
        width, height = int(rect.get("width")), int(rect.get("height"))
    texts = [(text.get("class"), text.text or "") for text in group.findall(SVG + "text")]
    href = None if link is None else link.get("href")
    return group.get("id"), Panel(sheet, left, top, left + width, top + height, group.get("class").split(), texts, href)


def read_sheets(folder):
    """Returns what has an id, and the panels of each sheet."""
    named, panels = {}, defaultdict(list)
    for name in os.listdir(folder):
        [sheet] = numbers(name.removeprefix("sheet-"))
        root = xml.parse(f"{folder}/{name}").getroot()
        check_page(root)
        for item in root.findall(SVG + "g")[1]:
            if item.get("transform"):
                key, value = read_panel(sheet, item)
                panels[sheet].append(value)
            elif item.get("id"):
                key, value = item.get("id"), (sheet, numbers(item[0].get("d"))[:2], numbers(item[1].get("d"))[:2])
            else:
                continue
            assert key is None or key not in named, f"{key} is drawn twice"
            named[key] = value
    return named, panels


def said(panel, *inks):
    """The panel's rows in these inks, or else all of them, joined into one."""
    return " ".join(text for classes, text in panel.texts if not inks or classes.removeprefix("ink-") in inks)


def is_short_for(shown, whole):
    return shown == whole or shown.endswith("…") and whole.startswith(shown[:-1]) and " " in shown


def whereabouts(panel, card):
    return "on this sheet" if card.sheet == panel.sheet else f"on sheet {card.sheet}"


def check_table(table, routes, cards, labels):
    rows = [re.split(r"  +", row.strip()) + [""] for row in table.splitlines()[3:]]
    line_of = {label: line for line, label in labels.items()}
    assert sorted(row[1] for row in rows) == sorted(line_of)
    for sheet, label, gate, notes, *_ in rows:
        line = line_of[label]
        assert sheet == str(cards[line].sheet)
        assert gate == (labels[routes.gates[line]] if line in routes.gates else "-")
        assert ("must pass" in notes) == (line in routes.required)
        assert ("unreachable" in notes) == (line not in routes.playable)
        assert ("inescapable loop" in notes) == (line in routes.in_loop)
        assert ("no route to an ending" in notes) == (line not in routes.can_end and line not in routes.in_loop)


def check_marks(card, line, routes, labels):
    is_trapped, is_unreachable = line not in routes.can_end, line not in routes.playable
    badge = "NO WAY OUT" if is_trapped else "UNREACHABLE" if is_unreachable else "MUST PASS" * (line in routes.required)
    assert said(card, "header") == f"{labels[line]} {badge}".strip()
    assert ("trapped" in card.classes) == bool(said(card, "warning")) == is_trapped
    assert ("loop" in card.classes) == ("inescapable loop" in said(card, "warning")) == (line in routes.in_loop)
    assert ("required" in card.classes) == (line in routes.required)
    assert ("unreachable" in card.classes) == is_unreachable
    if not is_unreachable:
        for gate in re.findall(r"Branches from (.*) meet here", said(card, "quiet")):
            assert gate == labels[routes.gates[line]]


def check(label, lines, *options):
    table = printed(source(lines), "-o", "out", *options)
    print(label, len(lines), "lines")
    named, panels = read_sheets("out")

    # The sheets number the lines in their own way, so find each one by its name.
    cards, number_of = {}, {}
    for key, panel in named.items():
        if key and key.startswith("line-"):
            line = int(re.search(r"n(\d+)", said(panel, "header"))[1])
            assert line not in cards
            cards[line], number_of[line] = panel, int(key.removeprefix("line-"))
    assert sorted(cards) == list(range(len(lines)))

    def leads_to(panel, line):
        file = "" if cards[line].sheet == panel.sheet else f"./sheet-{cards[line].sheet}.svg"
        return panel.link == f"{file}#line-{number_of[line]}"

    routes = Routes(lines)
    labels = {line: f"{number} n{line}" for line, number in number_of.items()}
    check_table(table, routes, cards, labels)
    tops = {(p.sheet, (p.left + p.right) // 2, p.top): p for sheet in panels.values() for p in sheet}
    signposted_from, returns_to = defaultdict(set), defaultdict(int)

    for line, (text, replies) in enumerate(lines):
        card = previous = cards[line]
        assert said(card, "speech") == text and said(card, "speaker") == f"Speaker {line}"
        assert ("The conversation ends here" in said(card)) == (not replies)
        check_marks(card, line, routes, labels)
        for position, (words, to) in enumerate(replies, 1):
            key = f"{number_of[line]}-{position}"
            reply = named[f"reply-{key}"] if words else card
            if words:
                assert said(reply) == f"{position} {words}" and reply.sheet == card.sheet
                assert (reply.top, reply.left) > (previous.top, previous.left)
            previous, middle = reply, (reply.left + reply.right) // 2
            assert (f"arrow-{key}" in named) != (f"tag-{key}" in named)
            if f"tag-{key}" in named:
                tag = named[f"tag-{key}"]
                name, _, sheet = said(tag).partition(" · sheet ")
                assert leads_to(tag, to) and is_short_for(name, labels[to])
                assert sheet == ("" if cards[to].sheet == tag.sheet else str(cards[to].sheet))
                assert tag.sheet == card.sheet and ((tag.left + tag.right) // 2, tag.top) == (middle, reply.bottom + 6)
                returns_to[to] += 1
                continue
            sheet, start, tip = named[f"arrow-{key}"]
            assert sheet == card.sheet and start == [middle, reply.bottom]
            hit = tops[(sheet, *tip)]
            if to is None:
                assert "end" in hit.classes and said(hit) == "END"
            elif hit != cards[to]:
                assert "signpost" in hit.classes and leads_to(hit, to)
                assert said(hit, "speech") == labels[to] and said(hit, "accent") == whereabouts(hit, cards[to])
                assert bool(said(hit, "warning")) == (to not in routes.can_end)
                signposted_from[to].add(number_of[line])
    assert sum(key.startswith(("arrow-", "tag-")) for key in named if key) == sum(len(r) for _, r in lines)

    # No arrow shows that a tag or a sign leads to a card, so the card says so.
    for line, card in cards.items():
        assert numbers(said(card, "quiet").partition("Signposted from")[2]) == sorted(signposted_from[line])
        assert sum(numbers(said(card, "returns").replace(",", ""))) == returns_to[line]

    # A caption is about the card that's painted next, and names the last line on every route to it.
    line_of = {number: line for line, number in number_of.items()}
    for sheet in panels.values():
        for at, caption in enumerate(sheet):
            if "caption" not in caption.classes:
                continue
            card = next(panel for panel in sheet[at:] if "card" in panel.classes)
            line = line_of[numbers(said(card, "header"))[0]]
            assert (said(caption) == "START") == (line == 0)
            if line in routes.gates:
                gate = routes.gates[line]
                assert said(caption, "accent") == f"After {labels[gate]}, {whereabouts(caption, cards[gate])}"
                assert leads_to(caption, gate)
                quote = said(caption, "reply")
                assert not quote or any(to == line and is_short_for(quote, words) for words, to in lines[gate][1])

    # A whole box says how many lines its topic has, and they're numbered from its top card on.
    for sheet in panels.values():
        for box in (panel for panel in sheet if panel.classes == ["box", "whole"]):
            inside = [p for p in sheet if "card" in p.classes and box.left < p.left < box.right and box.top < p.top < box.bottom]
            first, *rest = [numbers(said(card, "header"))[0] for card in sorted(inside, key=lambda card: card.top)]
            topic = range(first, first + numbers(said(box).replace(",", ""))[0])
            assert all(number in topic for number in rest)
            assert all(number_of[line] in topic for number in topic[1:] for line in routes.sources[line_of[number]])


if __name__ == "__main__":
    for seed in range(6):
        check("story", invent("story", 600, seed), "--lines", str([20, 1, 7, 1000][seed % 4]))
        check("tangle", invent("tangle", 300, seed), "--lines", str([20, 1000][seed % 2]))
    check("deepest sheet", invent("nest", 600), "--lines", "1000")
    check("nest", invent("nest", 2000))
    for shape in ["ring", "recap"]:
        check(shape, invent(shape, 500))
