#!/usr/bin/env python3
"""Follows README.md's examples in a shell, as a reader would."""
import os
import re
import shutil
import subprocess
from pathlib import Path

PROJECT = Path(__file__).resolve().parent.parent

# Each command that's shown after a prompt, and the lines below it, which are what it prints.
EXAMPLES = [
    (command, re.sub(r"(?m)^    ", "", shown).strip("\n"))
    for command, shown in re.findall(
        r"(?m)^    \$ (.*)\n((?:    (?!\$ ).*\n|\n)*)",
        (PROJECT / "README.md").read_text(encoding="utf-8"),
    )
]


def run(command):
    ran = subprocess.run(command, shell=True, capture_output=True, text=True, timeout=60)
    assert ran.returncode == 0, f"{command}\ngave\n{ran.stderr}"
    return ran.stdout.strip("\n")


def follow_examples(ending):
    """Any file that an example adds to is first given this ending."""
    for command, shown in EXAMPLES:
        for name in re.findall(r">> (\S+)", command):
            Path(name).write_bytes(Path(name).read_bytes().rstrip() + ending.encode())
        printed = run(command)
        assert printed == shown, f"after {ending!r}, {command}\ngave\n{printed}\nand not\n{shown}"


os.mkdir("out")
os.symlink(os.environ["PROGRAM"], "out/knockout")
shutil.copy(PROJECT / "example.txt", "example.txt")

# However it ended, the reader's own pool is left with all of its real entrants, and no others.
headings = [f"\n[{name}]" for name in ["bracket", "rounds", "chances", "results", "sheets"]]
for last_line in ["", "\n# a comment", *headings]:
    for line_end in ["", "\n", "\r\n", "\r"]:
        follow_examples(last_line + line_end)
        rows = [line.split() for line in run("out/knockout standings cup.txt").splitlines()[1:]]
        wins = {row[1]: row[-1] for row in rows}
        assert sorted(wins) == ["Ann", "Bob", "Cy", "Dee"] and wins["Ann"] == "35.6%", wins
