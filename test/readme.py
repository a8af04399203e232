#!/usr/bin/env python3
"""Follows README.md's examples as a reader would, and expects the output that it shows.

A fenced block is a file to save if the words before it name one, and a command if it's marked `sh`.
The block after a command is its output.
"""
import os
import re
import subprocess
from pathlib import Path

readme = (Path(__file__).parent / "../README.md").read_text(encoding="utf-8")
Path("tmp").mkdir()
Path("tmp/main").symlink_to(os.environ["PROGRAM"])

files = re.findall(r" as `(\w+\.txt)`:\n\n```\n(.*?)```", readme, re.DOTALL)
runs = re.findall(r"```sh\n(.*?)```\n\n```\n(.*?)```", readme, re.DOTALL)
assert runs and readme.count("```") == 2 * len(files) + 4 * len(runs), "a block is neither a file nor part of a run"

for name, source in files:
    Path(name).write_text(source, encoding="utf-8")
for command, output in runs:
    done = subprocess.run(command, shell=True, encoding="utf-8", capture_output=True)
    assert (done.returncode, done.stdout, done.stderr) == (0, output, ""), done
assert os.listdir("tmp/sheets") == ["sheet-1.svg"]
