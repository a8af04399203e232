#!/usr/bin/env python3
"""Runs the built program on large conversations with terms, and plays the walkthroughs it prints.

A conversation is its given flags and a dict of lines. A line is a list of (target, terms).
"""
import random
import re
import sys
import xml.etree.ElementTree as xml
from pathlib import Path

sys.dont_write_bytecode = True
from page import SVG, check_page
from program import printed


def choose(lines, state, position):
    """A state is a line, and a set of the flags that are on and the replies that are used."""
    line, before = state
    (to, terms), on = lines[line][position], set(before)
    for verb, _, flag in (term.partition(" ") for term in terms):
        flag = flag or (line, position)
        if verb in ("if", "unless", "once") and (flag in before) != (verb == "if"):
            return None
        if verb in ("set", "once"):
            on.add(flag)
        if verb == "clear":
            on.discard(flag)
    return to, frozenset(on)


def is_stuck(lines, state):
    """If there's a key or a debt, the other terms are left out. That only gives more ways to end."""
    if any({"set key", "set owing"} & set(terms) for replies in lines.values() for _, terms in replies):
        lines = {
            name: [(to, [term for term in terms if term.endswith((" key", " owing"))]) for to, terms in replies]
            for name, replies in lines.items()
        }
    found, seen = [state], {state}
    for state in found:
        if state[0] == "END" or not lines[state[0]]:
            return False
        for position in range(len(lines[state[0]])):
            if (after := choose(lines, state, position)) and after not in seen:
                seen.add(after)
                found.append(after)
    return True


def run(given, lines, *options):
    """Returns the end of the summary, the marked lines and the walkthrough's rows."""
    rows = [f"given: {flag}" for flag in given]
    for name, replies in lines.items():
        rows += [f"== {name}", *(f"-> {to}: {', '.join(terms)}".rstrip(": ") for to, terms in replies)]
    summary, table, *walkthrough = printed("\n".join(rows), *options).split("\n\n")
    marked = {row.split()[2] for row in table.splitlines() if row.endswith("can get stuck")}
    return summary.split(", ")[-1], marked, "".join(walkthrough).splitlines()


def check(given, lines, expected, *options):
    """Returns how many replies the walkthrough has."""
    summary, marked, walkthrough = run(given, lines, *options)
    assert summary == f"{len(expected):,} where a player can get stuck" and marked == expected, summary
    assert bool(walkthrough) == bool(expected)
    if not walkthrough:
        return None
    start, *steps, end = walkthrough
    on = frozenset(start.removeprefix("starting flags: ").split(", ")) - {"none"}
    assert on <= set(given)
    state = next(iter(lines)), on
    for step in steps:
        name, number = re.fullmatch(r"\d+ (\S+), reply (\d+)", step).groups()
        assert name == state[0]
        state = choose(lines, state, int(number) - 1)
    assert end.split()[-1] == state[0] and state[0] in marked and is_stuck(lines, state)
    return len(steps)


def inn(count, seed):
    """Questions that unlock each other at random, and a cellar whose key takes two of them."""
    rng = random.Random(seed)
    given, menu = [f"g{n}" for n in range(30)], []
    lines = {"menu": menu}
    for n in range(count):
        needs = [f"if h{rng.randrange(n)}" for _ in range(rng.choice([0, 1, 1, 2]) if n else 0)]
        menu.append((f"a{n}", ["once", f"set h{n}", *needs]))
        flag = rng.choice([f"h{rng.randrange(count)}", rng.choice(given)])
        either = [("menu", [f"if {flag}"]), ("menu", [f"unless {flag}"])]
        lines[f"a{n}"] = rng.choice([either, [("menu", [])], [("menu", ["once"])]])
    menu.append(("menu", ["once", "set key", *(f"if h{n}" for n in rng.sample(range(count), 2))]))
    menu += [("cellar", ["if key"]), ("END", [])]
    return given, lines | {"cellar": [("well", ["clear key"]), ("menu", ["if key"])], "well": [("cellar", [])]}


def saga(count):
    """One menu after another, and a door at the end that needs the key from the start."""
    lines = {"start": [("m0", ["set key"])]}
    for act in range(count):
        lines[f"m{act}"] = [(f"m{act + 1}", [])]
        for n in range(9):
            needs = [f"if h{act}_{n - 1}"] * (n % 3 > 0)
            lines[f"m{act}"].append((f"a{act}_{n}", ["once", f"set h{act}_{n}", *needs]))
            lines[f"a{act}_{n}"] = [(f"m{act}", [f"{verb} h{act}_2"]) for verb in ("if", "unless")]
    return lines | {f"m{count}": [("END", ["if key"])]}


def bar(needs, tests, drink=()):
    """Questions that need the answers to others, and a drink that blocks the goodbye.

    An answer goes on to another line if its tests pass, and otherwise goes straight back.
    """
    menu = [(f"a{n}", ["once", f"set h{n}", *(f"if h{it}" for it in own)]) for n, own in enumerate(needs)]
    menu += [("menu", ["set owing", *(f"if h{it}" for it in drink)]), ("END", ["unless owing"])]
    lines = {"menu": menu}
    for n, own in enumerate(tests):
        lines[f"a{n}"] = [(f"more{n}", [f"{verb} h{it}" for verb, it in own])]
        lines[f"a{n}"] += [("menu", [f"{'unless' if verb == 'if' else 'if'} h{it}"]) for verb, it in own]
        lines[f"more{n}"] = [("menu", [])]
    return lines


def check_any_bar(count, seed):
    """Draws who unlocks whom, and works out the traps from the order that questions must come in."""
    rng = random.Random(seed)
    unlockers = [
        lambda n: [n - 1] * (n > 0),
        lambda n: rng.sample(range(n), min(n, rng.randrange(2))),
        lambda n: rng.sample(range(n), min(n, rng.randrange(5))),
        lambda n: rng.sample(range(max(0, n - 8), n), min(n, 2)),
        lambda n: rng.sample(range(n), n // 2),
        lambda n: rng.sample(range(count), rng.choice([0, 1, 1])),  # These can form rings.
    ][seed % 6]
    needs = [unlockers(n) for n in range(count)]
    verbs, test_count = rng.choice([["if"], ["if", "unless"]]), rng.choice([1, 2])
    tests = [[(rng.choice(verbs), it) for it in rng.sample(range(count), test_count)] for _ in needs]
    drink = rng.sample(range(10), seed // 6 % 2)

    # All that has to be asked before each question that can be asked at all.
    before = {}
    for _ in needs:
        for n, own in enumerate(needs):
            if n not in before and all(it in before for it in own):
                before[n] = set(own).union(*(before[it] for it in own))

    def can_ask_owing(n, own_tests):
        first = [*needs[n], *drink, *(it for verb, it in own_tests if verb == "if" and it != n)]
        if not all(it in before for it in first):
            return False
        asked = set(first).union(*(before[it] for it in first))
        return n not in asked and not any(verb == "unless" and it in asked | {n} for verb, it in own_tests)

    expected = {"menu"} if all(it in before for it in drink) else set()
    expected |= {f"a{n}" for n in range(count) if can_ask_owing(n, [])}
    expected |= {f"more{n}" for n in range(count) if can_ask_owing(n, tests[n])}
    lines = bar(needs, tests, drink)
    for replies in lines.values():
        rng.shuffle(replies)

    # Half of the time, the game may have set some flags of its own that answers test.
    given = [f"g{n}" for n in range(20)] if rng.randrange(2) else []
    for n, flag in zip(rng.sample(range(count), 20), given):
        lines[f"more{n}"] = [(f"aside{n}", [f"if {flag}"]), ("menu", [f"unless {flag}"])]
        lines[f"aside{n}"] = [("menu", [])]
        expected |= {f"aside{n}"} if f"more{n}" in expected else set()
    replies = check(given, lines, expected)
    assert drink or replies == 1


def story(rooms):
    """Each room's replies are letters, for Look around, Take the key, Sell it and Unlock the door."""
    lines = {}
    for n, letters in enumerate(rooms):
        room, key = f"room{n}", f"key{n}"
        replies = {"L": (room, ["once"]), "T": (room, ["once", f"set {key}"]), "S": (room, [f"clear {key}"])}
        lines[room] = [replies.get(letter, (f"room{n + 1}", [f"if {key}"])) for letter in letters]
    return lines | {f"room{len(rooms)}": []}


def check_story(rooms):
    """A player is stuck after selling a key, and takes two replies in each room until then."""
    traps = [n for n, letters in enumerate(rooms) if "S" in letters]
    assert check([], story(rooms), {f"room{n}" for n in traps}) == (2 * traps[0] + 2 if traps else None)


def check_any_story(count, seed):
    """Draws which keys can be sold, from some room on, and the order of each room's replies."""
    rng = random.Random(seed)
    share, first = [0, 0.01, 0.3, 1][seed % 4], [0, count // 2, count - 1][seed % 3]
    rooms = ["TU" + "L" * rng.randrange(6) + "S" * (n >= first and rng.random() < share) for n in range(count)]
    check_story([rng.sample(letters, len(letters)) for letters in rooms])


def odometer():
    """Counts from 0 to 999,999, and can end at any number but the last. Every flag bears on that."""
    replies = [("END", [f"unless d{digit}_9"]) for digit in range(6)]
    for digit in range(6):
        carry = [f"if d{low}_9" for low in range(digit)]
        carry += [f"clear d{low}_{n}" for low in range(digit) for n in range(1, 10)]
        for n in range(1, 10):
            step = [f"if d{digit}_{n - 1}"] * (n > 1) + [f"unless d{digit}_{n}", f"set d{digit}_{n}"]
            replies.append(("count", step + carry))
    return {"count": replies}


def check_sheets(lines, marked):
    """Each marked line has the badge, and each reply's terms are on its slip."""
    groups = {}
    for path in Path("out").iterdir():
        root = xml.parse(path).getroot()
        check_page(root)
        groups |= {group.get("id"): group for group in root.iter(SVG + "g") if group.get("id")}
    cards = [group for key, group in groups.items() if key.startswith("line-")]
    assert len(cards) == len(lines)
    for card in cards:
        label, *words = [text.text for text in card.iter(SVG + "text")]
        number, name = label.split()
        assert ("CAN GET STUCK" in words) == ("stuck" in card.get("class").split()) == (name in marked)
        for position, (_, terms) in enumerate(lines[name], 1):
            slip = groups.get(f"reply-{number}-{position}", [])
            assert " ".join(text.text for text in slip if text.get("class") == "ink-accent") == ", ".join(terms)


for seed in range(12):
    check(*inn(80, seed), {"cellar", "well"})

lines = bar([[n - 10] * (n >= 10) for n in range(30)], [[("if", (n + 1) % 30)] for n in range(30)])
assert check([], lines, set(lines)) == 1

# Three answers ask about a question that can only come later.
needs = """
    24 26 2 16 32 31 25 19 30 22 37 13 32 8 18 8 48 6 39 51 16 34 45 51 38 57 9 19 6 46 4 42 60 12 45 55
    40 26 70 61 56 66 33 7 70 1 11 51 80 0 78 63 42 31 41 8 24 72 28 30 18 69 57 11 10 40 65
""".split()
tests = """
    62 13 38 70 37 90 15 70 42 69 26 77 70 75 36 56 11 76 49 40 73 30 37 23 24 23 4 78 84 33 60 8 11 86
    96 16 19 4 10 89 69 87 50 90 67 35 66 30 27 86 75 53 74 35 57 63 84 82 89 45 10 41 78 14 62 75 80 42
    24 31 2 93 34 14 90 28 47 21 42 54 7 12 18 89 28 5 73 81 68 77 87 9 3 15 81 24 77 73 15 50
""".split()
lines = bar([[]] * 33 + [[it] for it in needs], [[("if", it)] for it in tests])
assert check([], lines, set(lines) - {"more19", "more40", "more41"}) == 1

check_story(["LTSU"] * 100)
check_story(["LTU"] * 1500)
check_story("""
    ULTLL TLLU TULL ULT LLTU LUTL LUTL LSLTLU UT TUL TLLUL LUSTL TLLU ULT UTSL UT UT LLTLU LTLLU TULL
    UTLL UT LUT UT TUL SUTL UT TUL UT TU TSU UTL TSU ULTLS UT ULLT TU LULT UTS TU LLTUSL LTU LTLUL TUL
    LLLTU LUTLL LTSU UT TLLU STU LULLT STU ULTS TLLSLU TU TUSLL LTUS TU LLULT TSULL TULL LUST ULT UTL
    TUS LTLU ULLLT ULLLT UTL UT TLU UST TLLU TLUL LTUL TLULL SUT SULLLT LLLSTU LTLUL LULT LUT LTLUL SUTL
    UTLLL LTLLU TU LUT ULLLT ULLT LULT UT UTL TLUL LTLLU TLLU UT TUL LTU TLUSL LLTLU LTUL UT LSULLT UT
    TU STU ULTLLS LTLUL USTL TU ULLT SULTL TULS TUSL STU ULT UTLL LLTUL UST SULT UTL UT LLTUL LLSTLU
    TSLLLU LTULS UT LUTL LLULT LUTLSL TU ULTL UT LTSLU LLUTSL UST ULLLT TLU LSLUT UTL ULTL LLLTU STLLU
    LLLUT LLULT LLTU LTU USTL UT TU SUT TULL SLLULT ULLTL TUL LLLUT LTULL UST LUST LULT LLLUTS LTSUL
    LTUL LTU ULT UT LTLU UST LTSUL ULLTL UST ULLTL UT STLU LLLTU LSUT LUTLL LLLTU SUT SLTLUL TLLUL USLTL
    LUSLT SULT UT TUL TLSU LSUT LTU UT LTLU LUST LLTLU LTSLLU UTL LUT LUT TULL ULT UT UST TUS SLTU LTU
    ULLLT TLLUL SULT USLT TLU TU TU LTLUL ULT LTU ULLLT TU TU TU UT TUS LTU TULL LTU TLUS UT LLUT LLLTU
    TU TSU TULL USLT LULLT SLLUT UTLLL ULLTL UTL TLU TULLL LLUTSL UT TUS LTLU UTS LUT LULTL ULLT TUL
    LULT TSU TUS LLTU LUTLL TLLUL LTUL LUT LLUT ULT SUTL ULLTLS ULT LTUL LTLU UT UT TU UTL LTLU TU LLSTU
    LULLT ULT UT ULT LLULT LUTL TU TU LTU TU TUL TLU UTLL ULTS TULL ULT TSU TUL LTSLU UT ULLTL ULT UT
    UTLL LSLUTL TU ULTL ULTL LLTUL LLLSTU
""".split())

for seed in range(36):
    check_any_bar(100, seed)
for seed in range(12):
    check_any_story(100, seed)
    check_any_story(1500, seed)

# 10,000 lines. Once the key can be dropped in the second act, a player can be stuck from there on.
lines = saga(1000)
check([], lines, set())
lines["m1"].append(("m1", ["clear key"]))
marked = {name for name in lines if not re.match("start|[am]0", name)}
assert check([], lines, marked, "-o", "out") == 3
check_sheets(lines, marked)

# Plays reach exactly 1,000,000 combinations, and then one more.
assert check([], odometer(), {"count"}) == 999_999
assert run([], {"start": [("count", [])]} | odometer()) == ("conditions not checked", set(), [])
