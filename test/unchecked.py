#!/usr/bin/env python3
"""Runs the built program on a conversation that it gives up on."""
import os
import subprocess
from pathlib import Path

COMMAND = [os.environ["PROGRAM"], "talk.txt"]
WARNING = "talk.txt: conditions weren't checked, so a player may get stuck at lines that aren't marked\n"

# Counts in binary from any number of 60 bits, and ends at the last.
rows = [f"given: b{bit}" for bit in range(60)] + ["== count"]
for bit in range(60):
    rows.append(f"-> count: unless b{bit}, set b{bit}" + "".join(f", if b{low}, clear b{low}" for low in range(bit)))
rows.append("-> END: " + ", ".join(f"if b{bit}" for bit in range(60)))
Path("talk.txt").write_text("\n".join(rows))

# The warning follows the table.
both = subprocess.check_output(COMMAND, encoding="utf-8", stderr=subprocess.STDOUT)
assert both == """\
count: 1 line, 0 topics, 0 with no route to an ending, conditions not checked

sheet  line     only through  notes
    1  1 count  -             must pass, ending
""" + WARNING, both


def run(*options, stdout=subprocess.PIPE):
    done = subprocess.run([*COMMAND, *options], encoding="utf-8", stdout=stdout, stderr=subprocess.PIPE)
    return done.returncode, done.stderr


for options in [], ["--skip-relays"], ["-o", "sheets"]:
    assert run(*options) == (0, WARNING), options
assert "conditions not checked" in Path("sheets/sheet-1.svg").read_text()

# A reader such as `head` may take the summary and leave the rest.
reader, writer = os.pipe()
os.close(reader)
assert run(stdout=writer) == (141, WARNING)

# If no summary is printed, there's just the reason for that.
with open("/dev/full", "w") as full:
    assert run(stdout=full) == (3, "dialogue-sheets: standard output: the disk is full\n")
code, error = run("-o", "talk.txt")
assert code == 3 and error.startswith("dialogue-sheets: ") and error.count("\n") == 1

# It's the end of the summary that counts.
Path("talk.txt").write_text("title: conditions not checked\n== a\n-> END: once")
assert run() == (0, "")
