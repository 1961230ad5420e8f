#!/usr/bin/env python3
"""Follows README.md's examples in a shell, as a reader would."""
import os
import re
import shutil
import subprocess
from pathlib import Path

PROJECT = Path(__file__).resolve().parent.parent

# Each command that's shown after a prompt, and the lines below it, which are what it prints.
EXAMPLES = [
    (re.sub(r"(?m)^    ", "", command), re.sub(r"(?m)^    ", "", shown).strip("\n"))
    for command, shown in re.findall(
        r"(?m)^    \$ (.*<<END\n(?:.*\n)*?    END|.*)\n((?:    (?!\$ ).*\n|\n)*)",
        (PROJECT / "README.md").read_text(encoding="utf-8"),
    )
]


def run(command):
    ran = subprocess.run(command, shell=True, capture_output=True, text=True, timeout=60)
    assert ran.returncode == 0, f"{command}\ngave\n{ran.stderr}"
    return ran.stdout.strip("\n")


def follow_examples():
    for command, shown in EXAMPLES:
        printed = run(command)
        assert printed == shown, f"{command}\ngave\n{printed}\nand not\n{shown}"


os.mkdir("out")
os.symlink(os.environ["PROGRAM"], "out/knockout")
shutil.copy(PROJECT / "example.txt", "example.txt")

# The reader's own pool ends up with just its real entrants.
follow_examples()
rows = [line.split() for line in run("out/knockout standings cup.txt").splitlines()[1:]]
wins = {row[1]: row[-1] for row in rows}
assert sorted(wins) == ["Ann", "Bob", "Cy", "Dee"] and wins["Ann"] == "35.6%", wins
