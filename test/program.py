"""Runs the built program on a conversation, for the scripts in this folder."""
import os
import subprocess
from pathlib import Path

INPUT = "talk.txt"
WARNING = f"{INPUT}: conditions weren't checked, so a player may get stuck at lines that aren't marked\n"


def run(source, *options, stdout=subprocess.PIPE, stderr=subprocess.PIPE):
    """Returns the finished process, however it ended."""
    Path(INPUT).write_text(source, encoding="utf-8")
    return subprocess.run([os.environ["PROGRAM"], INPUT, *options], encoding="utf-8", stdout=stdout, stderr=stderr)


def printed(source, *options):
    """Returns the output of a run that has to succeed, and to warn just if its summary calls for that."""
    done = run(source, *options)
    summary = done.stdout.partition("\n")[0]
    assert done.returncode == 0, (done.returncode, done.stderr)
    assert done.stderr == WARNING * summary.endswith("conditions not checked"), (summary, done.stderr)
    return done.stdout
