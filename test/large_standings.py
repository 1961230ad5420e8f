#!/usr/bin/env python3
"""Runs the standings for 68 teams, 500 sheets and 15 matches left, and checks them in Python."""
import os
import random
import subprocess
from fractions import Fraction
from math import comb, lcm

ENTRANTS = 500
GAMES = 7
SECONDS = 30  # It takes about one, so this allows for a slow and busy machine.

random.seed(1)
slots = [f"T{at}" if at % 2 == 0 or at % 32 == 1 else None for at in range(128)]
teams = [team for team in slots if team]
seed = {team: random.randint(1, 16) for team in teams}
percent = {}
for at, team in enumerate(teams):
    for rival in teams[at + 1:]:
        percent[team, rival] = random.randint(0, 100)
        percent[rival, team] = 100 - percent[team, rival]


def fill_in():
    """Returns a random (round, winner, loser) for each match."""
    picks, sent = [], slots
    for number in range(7):
        pairs, sent = zip(sent[::2], sent[1::2]), []
        for pair in pairs:
            winner, *beaten = random.sample([team for team in pair if team], 2 - pair.count(None))
            picks += [(number, winner, loser) for loser in beaten]
            sent.append(winner)
    return picks


results = fill_in()[:-15]
different = [fill_in() for _ in range(400)]
sheets = [random.choice(different) for _ in range(ENTRANTS)]

with open("pool.txt", "w") as file:
    lines = ["[bracket]", *(f"{team}, {seed[team]}" if team else "bye" for team in slots)]
    lines += ["[rounds]"]
    lines += [f"R{r}, best of {GAMES}, points {2 ** r}, upset 2, per seed 1" for r in range(7)]
    lines += ["[chances]", ",".join(["vs", *teams])]
    for at, team in enumerate(teams):
        lines.append(",".join([team, *(f"{percent[team, rival]}%" for rival in teams[:at])]))
    lines += ["[results]", *(f"{winner}, knocked out, {loser}" for _, winner, loser in results)]
    lines += ["[sheets]"]
    lines += [",".join([f"E{n}", *(pick[1] for pick in picks)]) for n, picks in enumerate(sheets)]
    print(*lines, sep="\n", file=file)

backers = {}
for entrant, picks in enumerate(sheets):
    for number, winner, _ in picks:
        backers.setdefault((number, winner), []).append(entrant)


def after(scores, number, winner, loser):
    gap = seed[winner] - seed[loser]
    scores = scores.copy()
    for entrant in backers.get((number, winner), []):
        scores[entrant] += 2**number + (2 + gap if gap > 0 else 0)
    return scores


def series(chance):
    """The result is out of 100 ** GAMES."""
    wins = range(GAMES // 2 + 1, GAMES + 1)
    return sum(comb(GAMES, won) * chance**won * (100 - chance) ** (GAMES - won) for won in wins)


def finishes(queue, scores, weight):
    """The first two in the queue play next, and the winner goes to its end."""
    if len(queue) == 1:
        yield scores, weight
        return
    number = 7 - (len(queue) - 1).bit_length()
    for winner, loser in (queue[:2], queue[1::-1]):
        later = after(scores, number, winner, loser)
        yield from finishes(queue[2:] + [winner], later, weight * series(percent[winner, loser]))


points = [0] * ENTRANTS
for result in results:
    points = after(points, *result)

shares = lcm(*range(1, ENTRANTS + 1))
most, win = points, {}
for scores, weight in finishes([winner for _, winner, _ in results[-16:]], points, shares):
    most, highest = list(map(max, most, scores)), max(scores)
    first = [entrant for entrant, score in enumerate(scores) if score == highest]
    for entrant in first:
        win[entrant] = win.get(entrant, 0) + weight // len(first)

words = [os.environ["PROGRAM"], "standings", "pool.txt", "--exact"]
output = subprocess.run(words, check=True, capture_output=True, text=True, timeout=SECONDS).stdout
rows = {row[1]: row for row in map(str.split, output.splitlines()[1:])}
assert len(rows) == ENTRANTS
whole = shares * 100 ** (15 * GAMES)
for entrant in range(ENTRANTS):
    _, _, _, shown_points, _, shown_most, shown_win = rows[f"E{entrant}"]
    assert (shown_points, shown_most) == (str(points[entrant]), str(most[entrant]))
    assert shown_win == (str(Fraction(win[entrant], whole)) if entrant in win else "out")
assert sum(Fraction(row[-1]) for row in rows.values() if row[-1] != "out") == 1
