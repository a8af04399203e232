"""Makes large conversations with terms, for stuck.py."""
import random
from collections import namedtuple


class Talk(namedtuple("Talk", "lines given trap_flag", defaults=[(), None])):
    """Lines as player.py takes them, the given flags, and the one flag that all its traps rest on, if any."""

    def source(self):
        rows = [f"given: {flag}" for flag in self.given]
        for name, replies in self.lines.items():
            rows += [f"== {name}", *(f"-> {to}: {', '.join(terms)}".rstrip(": ") for to, terms in replies)]
        return "\n".join(rows)


def inn(count, seed):
    """Questions that unlock each other at random, and a cellar whose key takes two of them."""
    rng = random.Random(seed)
    given, menu = [f"g{n}" for n in range(30)], []
    lines = {"menu": menu}
    for n in range(count):
        needs = [f"if h{rng.randrange(n)}" for _ in range(rng.choice([0, 1, 1, 2]) if n else 0)]
        menu.append((f"a{n}", ["once", f"set h{n}", *needs]))
        flag = rng.choice([f"h{rng.randrange(count)}", rng.choice(given)])
        either = [("menu", [f"if {flag}"]), ("menu", [f"unless {flag}"])]
        lines[f"a{n}"] = rng.choice([either, [("menu", [])], [("menu", ["once"])]])
    menu.append(("menu", ["once", "set key", *(f"if h{n}" for n in rng.sample(range(count), 2))]))
    menu += [("cellar", ["if key"]), ("END", [])]
    lines |= {"cellar": [("well", ["clear key"]), ("menu", ["if key"])], "well": [("cellar", [])]}
    return Talk(lines, given, trap_flag="key")


def saga(count):
    """One menu after another, and a door at the end that needs the key from the start."""
    lines = {"start": [("m0", ["set key"])]}
    for act in range(count):
        lines[f"m{act}"] = [(f"m{act + 1}", [])]
        for n in range(9):
            needs = [f"if h{act}_{n - 1}"] * (n % 3 > 0)
            lines[f"m{act}"].append((f"a{act}_{n}", ["once", f"set h{act}_{n}", *needs]))
            lines[f"a{act}_{n}"] = [(f"m{act}", [f"{verb} h{act}_2"]) for verb in ("if", "unless")]
    return Talk(lines | {f"m{count}": [("END", ["if key"])]}, trap_flag="key")


def bar(needs, tests, drink=()):
    """Questions that need the answers to others, and a drink that blocks the goodbye.

    An answer goes on to another line if its tests pass, and otherwise goes straight back.
    """
    menu = [(f"a{n}", ["once", f"set h{n}", *(f"if h{it}" for it in own)]) for n, own in enumerate(needs)]
    menu += [("menu", ["set owing", *(f"if h{it}" for it in drink)]), ("END", ["unless owing"])]
    lines = {"menu": menu}
    for n, own in enumerate(tests):
        lines[f"a{n}"] = [(f"more{n}", [f"{verb} h{it}" for verb, it in own])]
        lines[f"a{n}"] += [("menu", [f"{'unless' if verb == 'if' else 'if'} h{it}"]) for verb, it in own]
        lines[f"more{n}"] = [("menu", [])]
    return Talk(lines, trap_flag="owing")


def any_bar(count, seed):
    """Draws who unlocks whom, and works out the traps from the order that questions must come in.

    Returns the conversation, the lines where a player can get stuck, and the answers that the drink needs.
    """
    rng = random.Random(seed)
    unlockers = [
        lambda n: [n - 1] * (n > 0),
        lambda n: rng.sample(range(n), min(n, rng.randrange(2))),
        lambda n: rng.sample(range(n), min(n, rng.randrange(5))),
        lambda n: rng.sample(range(max(0, n - 8), n), min(n, 2)),
        lambda n: rng.sample(range(n), n // 2),
        lambda n: rng.sample(range(count), rng.choice([0, 1, 1])),  # These can form rings.
    ][seed % 6]
    needs = [unlockers(n) for n in range(count)]
    verbs, test_count = rng.choice([["if"], ["if", "unless"]]), rng.choice([1, 2])
    tests = [[(rng.choice(verbs), it) for it in rng.sample(range(count), test_count)] for _ in needs]
    drink = rng.sample(range(10), seed // 6 % 2)

    # All that has to be asked before each question that can be asked at all.
    before = {}
    for _ in needs:
        for n, own in enumerate(needs):
            if n not in before and all(it in before for it in own):
                before[n] = set(own).union(*(before[it] for it in own))

    def can_ask_owing(n, own_tests):
        first = [*needs[n], *drink, *(it for verb, it in own_tests if verb == "if" and it != n)]
        if not all(it in before for it in first):
            return False
        asked = set(first).union(*(before[it] for it in first))
        return n not in asked and not any(verb == "unless" and it in asked | {n} for verb, it in own_tests)

    expected = {"menu"} if all(it in before for it in drink) else set()
    expected |= {f"a{n}" for n in range(count) if can_ask_owing(n, [])}
    expected |= {f"more{n}" for n in range(count) if can_ask_owing(n, tests[n])}
    talk = bar(needs, tests, drink)
    lines = talk.lines
    for replies in lines.values():
        rng.shuffle(replies)

    # Half of the time, the game may have set some flags of its own that answers test.
    given = [f"g{n}" for n in range(20)] if rng.randrange(2) else []
    for n, flag in zip(rng.sample(range(count), 20), given):
        lines[f"more{n}"] = [(f"aside{n}", [f"if {flag}"]), ("menu", [f"unless {flag}"])]
        lines[f"aside{n}"] = [("menu", [])]
        expected |= {f"aside{n}"} if f"more{n}" in expected else set()
    return talk._replace(given=given), expected, drink


def story(rooms):
    """Each room's replies are letters, for Look around, Take the key, Sell it and Unlock the door."""
    lines = {}
    for n, letters in enumerate(rooms):
        room, key = f"room{n}", f"key{n}"
        replies = {"L": (room, ["once"]), "T": (room, ["once", f"set {key}"]), "S": (room, [f"clear {key}"])}
        lines[room] = [replies.get(letter, (f"room{n + 1}", [f"if {key}"])) for letter in letters]
    return Talk(lines | {f"room{len(rooms)}": []})


def any_rooms(count, seed):
    """Draws which keys can be sold, from some room on, and the order of each room's replies."""
    rng = random.Random(seed)
    share, first = [0, 0.01, 0.3, 1][seed % 4], [0, count // 2, count - 1][seed % 3]
    rooms = ["TU" + "L" * rng.randrange(6) + "S" * (n >= first and rng.random() < share) for n in range(count)]
    return [rng.sample(letters, len(letters)) for letters in rooms]


def odometer():
    """Counts from 0 to 999,999, and can end at any number but the last. Every flag bears on that."""
    replies = [("END", [f"unless d{digit}_9"]) for digit in range(6)]
    for digit in range(6):
        carry = [f"if d{low}_9" for low in range(digit)]
        carry += [f"clear d{low}_{n}" for low in range(digit) for n in range(1, 10)]
        for n in range(1, 10):
            step = [f"if d{digit}_{n - 1}"] * (n > 1) + [f"unless d{digit}_{n}", f"set d{digit}_{n}"]
            replies.append(("count", step + carry))
    return Talk({"count": replies})
