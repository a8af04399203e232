#!/usr/bin/env python3
"""Puts relays into large conversations, and checks that skipping them gives what there was before."""
import random
import sys
from pathlib import Path

sys.dont_write_bytecode = True
from invent import invent, source
from program import printed


def outputs(text, *options):
    """Returns the table, and each sheet by its name."""
    table = printed(text, "-o", "out", *options)
    return {"table": table} | {path.name: path.read_text(encoding="utf-8") for path in Path("out").iterdir()}


def check(lines, chain_length):
    """Sends each reply through a chain of relays, and scatters those through the file."""
    rng, blocks, relays = random.Random(1), [], []
    for line, (text, replies) in enumerate(lines):
        rows = [f"== n{line}: Speaker {line}", text]
        for words, to in replies:
            name = "END" if to is None else f"n{to}"
            for _ in range(chain_length(rng)):
                relays.append(f"== r{len(relays)}\n-> {name}")
                name = f"r{len(relays) - 1}"
            rows.append(f"> {words} -> {name}")
        blocks.append((line, "\n".join(rows)))
    blocks += [(rng.uniform(0.5, len(lines)), relay) for relay in relays]

    count = f" {len(lines):,} lines"
    summary = f"{count} ({len(relays):,} relays skipped), "
    plain = outputs(source(lines))
    skipped = outputs("\n".join(block for _, block in sorted(blocks)), "--skip-relays")
    assert skipped.keys() == plain.keys()
    for name, text in skipped.items():
        assert summary in text and text == plain[name].replace(f"{count}, ", summary, 1), name
    print(summary.strip(" ,"))


for shape in ["story", "menu", "tangle"]:
    check(invent(shape, 10_000), lambda rng: rng.choice([0, 1, 1, 3]))
check(invent("chain", 2), lambda _: 200_000)
