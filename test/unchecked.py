#!/usr/bin/env python3
"""Runs the built program on conversations that it gives up on."""
import os
import subprocess
import sys
from pathlib import Path

sys.dont_write_bytecode = True
from program import INPUT, WARNING, run

TABLE = """\
count: 1 line, 0 topics, 0 with no route to an ending, conditions not checked

sheet  line     only through  notes
    1  1 count  -             must pass, ending
"""


def counter(bits):
    """Counts in binary from any number of this many bits, and ends at the last."""
    rows = [f"given: b{bit}" for bit in range(bits)] + ["== count"]
    for bit in range(bits):
        rows.append(f"-> count: unless b{bit}, set b{bit}" + "".join(f", if b{low}, clear b{low}" for low in range(bit)))
    rows.append("-> END: " + ", ".join(f"if b{bit}" for bit in range(bits)))
    return "\n".join(rows)


def outcome(source, *options, **streams):
    done = run(source, *options, **streams)
    return done.returncode, done.stderr


# The warning follows the table.
for bits in 24, 60:
    done = run(counter(bits), stderr=subprocess.STDOUT)
    assert (done.returncode, done.stdout) == (0, TABLE + WARNING), done

too_large = counter(60)
for options in [], ["--skip-relays"], ["-o", "sheets"]:
    assert outcome(too_large, *options) == (0, WARNING), options
assert "conditions not checked" in Path("sheets/sheet-1.svg").read_text()

# A reader such as `head` may take the summary and leave the rest.
reader, writer = os.pipe()
os.close(reader)
assert outcome(too_large, stdout=writer) == (141, WARNING)

# If no summary is printed, there's just the reason for that.
with open("/dev/full", "w") as full:
    assert outcome(too_large, stdout=full) == (3, "dialogue-sheets: standard output: the disk is full\n")
code, error = outcome(too_large, "-o", INPUT)
assert code == 3 and error.startswith("dialogue-sheets: ") and error.count("\n") == 1

# It's the end of the summary that counts.
assert outcome("title: conditions not checked\n== a\n-> END: once") == (0, "")
