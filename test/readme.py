#!/usr/bin/env python3
"""Runs each example in README.md, and checks that it prints just what's shown."""
import os
import re
import subprocess
from pathlib import Path

TOP = Path(__file__).resolve().parent.parent

# An example is a command after "$ ", and the indented or blank lines up to the next one.
examples = re.findall(r"^    \$ (.*)\n((?:    (?!\$ ).*\n|\n)*)", (TOP / "README.md").read_text(), re.MULTILINE)
assert examples
for command, shown in examples:
    words = [os.environ["PROGRAM"] if word == "tmp/main" else word for word in command.split()]
    done = subprocess.run(words, cwd=TOP, capture_output=True, text=True)
    printed = done.stdout + done.stderr
    assert printed.splitlines() == [line[4:] for line in shown.rstrip().splitlines()], f"{command}\n{printed}"
