#!/usr/bin/env python3
"""Makes the checks of sheets.py on the largest conversations."""
import sys

sys.dont_write_bytecode = True
from invent import invent
from sheets import check

for shape in ["story", "chain", "menu", "tangle"]:
    check(shape, invent(shape, 10_000))
