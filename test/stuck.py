#!/usr/bin/env python3
"""Runs the built program on large conversations with terms, and plays the walkthroughs it prints."""
import re
import sys
import xml.etree.ElementTree as xml
from pathlib import Path

sys.dont_write_bytecode = True
import reported
from page import SVG, check_page
from player import choose, heeding_only, is_stuck
from program import printed
from talks import Talk, any_bar, any_rooms, bar, inn, odometer, saga, story


def findings(talk, *options):
    """Returns the end of the summary, the marked lines and the walkthrough's rows."""
    summary, table, *walkthrough = printed(talk.source(), *options).split("\n\n")
    marked = {row.split()[2] for row in table.splitlines() if row.endswith("can get stuck")}
    return summary.split(", ")[-1], marked, "".join(walkthrough).splitlines()


def check(talk, expected, *options):
    """Returns how many replies the walkthrough has."""
    summary, marked, walkthrough = findings(talk, *options)
    assert summary == f"{len(expected):,} where a player can get stuck" and marked == expected, summary
    assert bool(walkthrough) == bool(expected)
    if not walkthrough:
        return None
    start, *steps, end = walkthrough
    on = frozenset(start.removeprefix("starting flags: ").split(", ")) - {"none"}
    assert on <= set(talk.given)
    state = next(iter(talk.lines)), on
    for step in steps:
        name, number = re.fullmatch(r"\d+ (\S+), reply (\d+)", step).groups()
        assert name == state[0]
        state = choose(talk.lines, state, int(number) - 1)
    assert end.split()[-1] == state[0] and state[0] in marked
    assert is_stuck(heeding_only(talk.trap_flag, talk.lines) if talk.trap_flag else talk.lines, state)
    return len(steps)


def check_story(rooms):
    """A player is stuck after selling a key, and takes two replies in each room until then."""
    traps = [n for n, letters in enumerate(rooms) if "S" in letters]
    assert check(story(rooms), {f"room{n}" for n in traps}) == (2 * traps[0] + 2 if traps else None)


def check_sheets(lines, marked):
    """Each marked line has the badge, and each reply's terms are on its slip."""
    groups = {}
    for path in Path("out").iterdir():
        root = xml.parse(path).getroot()
        check_page(root)
        groups |= {group.get("id"): group for group in root.iter(SVG + "g") if group.get("id")}
    cards = [group for key, group in groups.items() if key.startswith("line-")]
    assert len(cards) == len(lines)
    for card in cards:
        label, *words = [text.text for text in card.iter(SVG + "text")]
        number, name = label.split()
        assert ("CAN GET STUCK" in words) == ("stuck" in card.get("class").split()) == (name in marked)
        for position, (_, terms) in enumerate(lines[name], 1):
            slip = groups.get(f"reply-{number}-{position}", [])
            assert " ".join(text.text for text in slip if text.get("class") == "ink-accent") == ", ".join(terms)


for seed in range(12):
    check(inn(80, seed), {"cellar", "well"})

talk = bar([[n - 10] * (n >= 10) for n in range(30)], [[("if", (n + 1) % 30)] for n in range(30)])
assert check(talk, set(talk.lines)) == 1

# Three answers ask about a question that can only come later.
talk = bar([[]] * 33 + [[it] for it in reported.UNLOCKERS], [[("if", it)] for it in reported.ASKED_ABOUT])
assert check(talk, set(talk.lines) - {"more19", "more40", "more41"}) == 1

for seed in range(36):
    talk, expected, drink_needs = any_bar(100, seed)
    replies = check(talk, expected)
    assert drink_needs or replies == 1

check_story(["LTSU"] * 100)
check_story(["LTU"] * 1500)
check_story(reported.ROOMS)
for seed in range(12):
    check_story(any_rooms(100, seed))
    check_story(any_rooms(1500, seed))

# 10,000 lines. Once the key can be dropped in the second act, a player can be stuck from there on.
talk = saga(1000)
check(talk, set())
talk.lines["m1"].append(("m1", ["clear key"]))
marked = {name for name in talk.lines if not re.match("start|[am]0", name)}
assert check(talk, marked, "-o", "out") == 3
check_sheets(talk.lines, marked)

# Plays reach exactly 1,000,000 combinations, and then one more.
assert check(odometer(), {"count"}) == 999_999
assert findings(Talk({"start": [("count", [])]} | odometer().lines)) == ("conditions not checked", set(), [])
