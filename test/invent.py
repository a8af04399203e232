"""Prints a made-up conversation: python3 invent.py SHAPE LINES [SEED]."""
import random
import sys

WORDS = """the river abbey silver ferry lantern stranger remember never across beneath winter
promise garnet a of and you I was is not very old who <why> R&D naïve “so” 渡し守""".split()


def story(count, rng):
    """Menus of topics, with forks that meet again, shortcuts and a few traps."""
    targets = []

    def add():
        targets.append([])
        return len(targets) - 1

    def scene(budget, onward, menus):
        first, roll = add(), rng.random()
        if budget <= 1:
            targets[first] = [first if roll < 0.02 else onward]
        elif budget >= 5 and roll < 0.35:
            parts = rng.randint(2, min(6, budget - 2))
            share = (budget - 1) // (parts + 1)
            topics = [scene(rng.randint(1, 2 * share - 1), first, menus + [first]) for _ in range(parts)]
            if rng.random() < 0.3:
                targets[topics[0]].append(topics[-1])
            targets[first] = topics + [scene(share, onward, menus)]
        elif budget >= 4 and roll < 0.7:
            share = max(1, min(4, budget // 4))
            meeting = scene(budget - 1 - 2 * share, onward, menus)
            targets[first] = [scene(share, meeting, menus) for _ in range(2)]
        else:
            targets[first] = [scene(budget - 1, onward, menus)]
            if roll > 0.85:
                targets[first].append(rng.choice(menus + [onward]))
        return first

    scene(count, None, [])
    return targets


SHAPES = {
    "story": story,
    "chain": lambda n, _: [[i + 1] for i in range(n - 1)] + [[]],
    "menu": lambda n, _: [list(range(1, n)) + [None]] + [[0]] * (n - 1),
    "nest": lambda n, _: [[1, None]] + [[i + 1, i - 1] for i in range(1, n - 1)] + [[n - 2]],
    "ring": lambda n, _: [[(i + 1) % n, (i - 1) % n] + [None] * (i == n // 2) for i in range(n)],
    "recap": lambda n, _: [[1, n // 2]] + [[i + 1] for i in range(1, n - 1)] + [[*range(1, n // 2), None]],
    "tangle": lambda n, rng: [
        [rng.randrange(n) for _ in range(rng.choice([0, 1, 1, 2, 2, 3, 4]) if i else 3)] for i in range(n)
    ],
}


def sentence(rng, most):
    return " ".join(rng.choice(WORDS) for _ in range(rng.randint(2, most))).capitalize() + "."


def invent(shape, count, seed=1):
    """Returns each line's text and its replies, as (words, line or None)."""
    rng = random.Random(seed)
    lines = []
    for targets in SHAPES[shape](count, rng):
        is_silent = len(targets) == 1 and rng.random() < 0.6
        lines.append((sentence(rng, 28), [("" if is_silent else sentence(rng, 8), to) for to in targets]))
    return lines


def source(lines):
    rows = []
    for line, (text, replies) in enumerate(lines):
        rows += [f"== n{line}: Speaker {line}", text]
        rows += [f"> {words} -> {'END' if to is None else f'n{to}'}" for words, to in replies]
    return "\n".join(rows) + "\n"


if __name__ == "__main__":
    print(source(invent(sys.argv[1], *map(int, sys.argv[2:]))), end="")
