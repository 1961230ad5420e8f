#!/usr/bin/env python3
"""Runs a bracket of 256 slots through the built program, and checks it with Python's fractions."""
import os
import random
import subprocess
from fractions import Fraction
from functools import cache
from math import comb

BEST_OF = [1, 1, 1, 3, 3, 5, 7, 7]
random.seed(1)
slots = [None if at % 10 == 1 else f"T{at}" for at in range(256)]
teams = [team for team in slots if team]
game = {}
for at, team in enumerate(teams):
    for rival in teams[at + 1:]:
        game[team, rival] = Fraction(random.randint(1, 19), 20)
        game[rival, team] = 1 - game[team, rival]

with open("pool.txt", "w") as file:
    print("[bracket]", *(team or "bye" for team in slots), "[rounds]", sep="\n", file=file)
    for number, games in enumerate(BEST_OF):
        print(f"R{number}, best of {games}, points {2 ** number}", file=file)
    print("[chances]\nvs", *teams, sep=",", file=file)
    for team in teams:
        print(team, *(game.get((team, rival), "-") for rival in teams), sep=",", file=file)


def run(command, *options):
    words = [os.environ["PROGRAM"], command, "pool.txt", *options]
    output = subprocess.run(words, check=True, capture_output=True, text=True).stdout
    return [line.split() for line in output.splitlines()[1:] if line]


@cache
def series(chance, games):
    return sum(
        comb(games, won) * chance**won * (1 - chance) ** (games - won)
        for won in range(games // 2 + 1, games + 1)
    )


def advance(half, rivals, games):
    if not rivals:
        return half
    return {
        team: chance * sum(p * series(game[team, rival], games) for rival, p in rivals.items())
        for team, chance in half.items()
    }


groups = [{team: Fraction(1)} if team else {} for team in slots]
expected = {team: [] for team in teams}
for games in BEST_OF:
    groups = [
        advance(upper, lower, games) | advance(lower, upper, games)
        for upper, lower in zip(groups[::2], groups[1::2])
    ]
    for group in groups:
        for team, chance in group.items():
            expected[team].append(chance)

printed = {team: [Fraction(cell) for cell in cells] for team, *cells in run("odds", "--exact")}
assert printed == expected
assert sum(chances[-1] for chances in printed.values()) == 1

assert len(run("meetings")) == len(game) // 2


def check_sheet(lines):
    """Returns the sheet's champion and its expected score."""
    *picks, champion, score = lines
    assert len(picks) == len(teams) - 1 and champion[1] == picks[-1][1]
    out, total = set(), 0
    for name, winner, loser, chance, points in picks:
        number = int(name[1:])
        assert winner not in out and loser not in out
        assert Fraction(chance) == expected[winner][number] == Fraction(points) / 2**number
        out.add(loser)
        total += Fraction(points)
    assert Fraction(score[-1]) == total
    return champion[1], total


_, best_score = check_sheet(run("picks", "--exact"))

long_shot = min(teams, key=lambda team: expected[team][-1])
*lines, cost = run("picks", "--exact", "--champion", long_shot)
assert check_sheet(lines) == (long_shot, best_score - Fraction(cost[-1]))
assert Fraction(cost[-1]) > 0
