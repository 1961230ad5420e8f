#!/usr/bin/env python3
"""Plays random pools through the built program, and checks every cell that it prints.

The claims stop at the numbers. This covers the way from the file's text to them, and from them to
the tables, with up to 32 slots, series of up to nine games, and chances with any denominator.
"""
import os
import random
import re
import subprocess
from fractions import Fraction
from functools import cache
from math import floor

POOLS = 120
MOST_MATCHES_TRIED = 7  # The standings are checked against every way of finishing.


@cache
def series(game, needs, rival_needs):
    if not needs or not rival_needs:
        return Fraction(needs == 0)
    after_win = series(game, needs - 1, rival_needs)
    return game * after_win + (1 - game) * series(game, needs, rival_needs - 1)


def random_chance():
    bottom = random.choice([1, 2, 3, 7, 100, 997, 10000])
    top = random.choice([random.randint(0, bottom), 1, bottom - 1])
    forms = [f"{top}/{bottom}"]
    if 10000 % bottom == 0:
        forms += [f"{top / bottom:.4f}", f"{100 * top / bottom:.2f}%"]
    return Fraction(top, bottom), random.choice(forms)


def decimal(value, places):
    units, rest = divmod(floor(value * 10**places + Fraction(1, 2)), 10**places)
    return f"{units}.{rest:0{places}}"


def percent(value):
    if value in (0, 1):
        return f"{100 * value}%"
    digits = decimal(100 * value, 1)
    return {"0.0": "<0.1", "100.0": ">99.9"}.get(digits, digits) + "%"


class Pool:
    """A team is known by its slot. Group g of round r is the slots whose number >> r is g."""

    def __init__(self):
        self.rounds = random.randint(1, 5)
        slots = range(2**self.rounds)
        self.teams = sorted(random.sample(slots, random.randint(2, len(slots))))
        self.name = dict(zip(self.teams, (f"Club {n}" for n in random.sample(range(99), 32))))
        self.seed = {team: random.randint(1, 6) for team in self.teams}
        self.needs = [random.randint(1, 5) for _ in range(self.rounds)]
        amounts = [Fraction(amount) for amount in ["0", "0", "1", "4", "1/2", "5/3"]]
        self.prizes = [random.choices(amounts, k=3) for _ in range(self.rounds)]
        self.won = {}  # games, by round and team
        self.lost_in = {}  # the round, by team
        self.sheets = {}  # by entrant

        self.game, cells = {}, {}
        for pair in ((a, b) for a in self.teams for b in self.teams if a < b):
            team, rival = random.sample(pair, 2)
            self.game[team, rival], cells[team, rival] = random_chance()
            self.game[rival, team] = 1 - self.game[team, rival]
            if random.random() < 0.3:
                cells[rival, team] = str(self.game[rival, team])

        columns, rows = (random.sample(self.teams, len(self.teams)) for _ in range(2))
        sections = [
            ["[bracket]"]
            + [f"{self.name[at]}, {self.seed[at]}" if at in self.name else "bye" for at in slots],
            ["[rounds]"]
            + [
                f"R{r}, best of {2 * self.needs[r] - 1}, per seed {c}, points {a}, upset {b}"
                for r, (a, b, c) in enumerate(self.prizes)
            ],
            ["[chances]", ",".join(["vs"] + [self.name[team].upper() for team in columns])]
            + [",".join([self.name[a]] + [cells.get((a, b), "-") for b in columns]) for a in rows],
        ]
        random.shuffle(sections)
        self.text = "".join(f"{line}\n" for section in sections for line in section)

    def reaching(self, r, group):
        """The teams of a group that haven't lost before round r."""
        return [t for t in self.teams if t >> r == group and self.lost_in.get(t, r) >= r]

    def rivals(self, r, team):
        return self.reaching(r, (team >> r) ^ 1)

    def playing(self):
        return [
            (r, team, self.rivals(r, team)[0])
            for r in range(self.rounds)
            for team in self.teams
            if self.reaching(r, team >> r) == [team] and len(self.rivals(r, team)) == 1
            if not {team, self.rivals(r, team)[0]} & self.lost_in.keys()
        ]

    def play(self, r, winner, loser, is_series):
        """Returns the sentence that `result` begins with."""
        wins = self.needs[r] if is_series else self.won.get((r, winner), 0) + 1
        self.won[r, winner] = wins
        if wins == self.needs[r]:
            self.lost_in[loser] = r
            return f"R{r}: {self.name[winner]} knocked out {self.name[loser]}."
        score = f"{wins}-{self.won.get((r, loser), 0)}"
        return f"R{r}: {self.name[winner]} beat {self.name[loser]}, which makes it {score}."

    def work_out(self):
        self.reach = [dict.fromkeys(self.teams, Fraction(1))]
        self.worth = []
        for r, (points, upset, per_seed) in enumerate(self.prizes):
            before, after, worth = self.reach[r], {}, {}
            for team in self.teams:
                after[team] = 0 if self.rivals(r, team) else before[team]
                worth[team] = Fraction(0)
                for rival in self.rivals(r, team):
                    left = [self.needs[r] - self.won.get((r, t), 0) for t in (team, rival)]
                    chance = before[team] * before[rival] * series(self.game[team, rival], *left)
                    gap = self.seed[team] - self.seed[rival]
                    after[team] += chance
                    worth[team] += chance * (points + (upset + per_seed * gap if gap > 0 else 0))
            self.reach.append(after)
            self.worth.append(worth)

    def odds(self, show):
        rows = [["Team", *(f"R{r}" for r in range(1, self.rounds)), "Title"]]
        for team in sorted(self.teams, key=lambda t: [-by[t] for by in reversed(self.reach)]):
            is_out = team in self.lost_in
            cells = ["out" if is_out and not by[team] else show(by[team]) for by in self.reach[1:]]
            rows.append([self.name[team], *cells])
        return rows

    def meetings(self, show):
        rows = []
        for r, reach in enumerate(self.reach[:-1]):
            for group in range(0, 2 ** (self.rounds - r), 2):
                rows += [
                    [f"R{r}", self.name[a], self.name[b], show(reach[a] * reach[b])]
                    for a in sorted(self.reaching(r, group), key=lambda t: -reach[t])
                    for b in sorted(self.reaching(r, group + 1), key=lambda t: -reach[t])
                    if a not in self.lost_in and b not in self.lost_in
                ]
        if not rows:
            return [["Every match has been played."]]
        return [["Round", "Team", "Against", "Chance"], *rows]

    def picks(self, show, show_points, chosen=None):
        # Each team's best sheet up to this round. Only picks that can still happen are tried.
        sheets = {team: (Fraction(0), []) for team in self.teams}

        def best(r, teams):
            return max(teams, key=lambda t: (sheets[t][0], self.reach[r][t], -t))

        for r in range(self.rounds):
            after = dict(sheets)
            for team in self.teams:
                if self.rivals(r, team):
                    rival = best(r, self.rivals(r, team))
                    score = sheets[team][0] + sheets[rival][0] + self.worth[r][team]
                    after[team] = score, sheets[team][1] + sheets[rival][1] + [(r, team, rival)]
            sheets = after

        best_champion = best(self.rounds, self.reaching(self.rounds, 0))
        champion = best_champion if chosen is None else chosen
        score, picks = sheets[champion]
        rows = [["Round", "Pick", "Over", "Chance", "Points"]]
        for r, team, rival in sorted(picks):
            numbers = [show(self.reach[r + 1][team]), show_points(self.worth[r][team])]
            rows.append([f"R{r}", self.name[team], self.name[rival], *numbers])
        rows.append([f"Champion: {self.name[champion]}"])
        rows.append([f"Expected score: {show_points(score)}"])
        if chosen is not None:
            rows.append([f"Cost of this champion: {show_points(sheets[best_champion][0] - score)}"])
        return rows

    def fill_in(self, choices):
        """Lists ways to fill in the bracket, each as (round, winner, loser) for every match."""
        ways = [({team: team for team in self.teams}, [])]
        for r in range(self.rounds):
            for group in range(0, 2 ** (self.rounds - r), 2):
                later = []
                for sent, picks in ways:
                    pair = [sent[at] for at in (group, group + 1) if at in sent]
                    rest = {at: team for at, team in sent.items() if at >> 1 != group >> 1}
                    if len(pair) < 2:
                        later.append((rest | {group // 2: team for team in pair}, picks))
                        continue
                    for winner, loser in choices(r, [pair, pair[::-1]]):
                        later.append((rest | {group // 2: winner}, picks + [(r, winner, loser)]))
                ways = later
        return [picks for _, picks in ways]

    def add_sheets(self):
        """Returns their section of the file. Some entrants have the same picks."""
        drawn = [self.fill_in(lambda _, both: [random.choice(both)])[0] for _ in range(6)]
        self.sheets = {f"Fan {n}": random.choice(drawn) for n in range(random.randint(1, 8))}
        return "[sheets]\n" + "".join(
            ", ".join([name] + [self.name[team] for _, team, _ in picks]) + "\n"
            for name, picks in self.sheets.items()
        )

    def sheet(self, name, show, show_points):
        picks = self.sheets[name]
        rows = [["Round", "Pick", "Over", "Chance", "Points"]]
        for r, team, rival in picks:
            numbers = [show(self.reach[r + 1][team]), show_points(self.worth[r][team])]
            rows.append([f"R{r}", self.name[team], self.name[rival], *numbers])
        rows.append([f"Champion: {self.name[picks[-1][1]]}"])
        rows.append([f"Expected score: {show_points(sum(self.worth[r][t] for r, t, _ in picks))}"])
        return rows

    def matches_left(self):
        return len(self.teams) - 1 - len(self.lost_in)

    def score(self, picks, results):
        picked, score = {(r, team) for r, team, _ in picks}, Fraction(0)
        for r, winner, loser in results:
            if (r, winner) in picked:
                points, upset, per_seed = self.prizes[r]
                gap = self.seed[winner] - self.seed[loser]
                score += points + (upset + per_seed * gap if gap > 0 else 0)
        return score

    def standings(self, show, show_points):
        ways = self.fill_in(lambda r, both: [(a, b) for a, b in both if self.lost_in.get(a) != r])
        expected, most, win = (dict.fromkeys(self.sheets, 0), dict.fromkeys(self.sheets, 0), {})
        for way in ways:
            chance = Fraction(1)
            for r, winner, loser in way:
                left = [self.needs[r] - self.won.get((r, t), 0) for t in (winner, loser)]
                chance *= series(self.game[winner, loser], *left)
            scores = {name: self.score(picks, way) for name, picks in self.sheets.items()}
            first = [name for name in scores if scores[name] == max(scores.values())]
            for name in scores:
                expected[name] += chance * scores[name]
                most[name] = max(most[name], scores[name])
            for name in first:
                win[name] = win.get(name, 0) + chance / len(first)

        over = [(r, winner, loser) for r, winner, loser in ways[0] if loser in self.lost_in]
        points = {name: self.score(picks, over) for name, picks in self.sheets.items()}
        rows = [["Rank", "Entrant", "Champion", "Points", "Expected", "Most", "Win"]]
        for name in sorted(self.sheets, key=lambda name: (-points[name], -expected[name])):
            rank = 1 + sum(other > points[name] for other in points.values())
            numbers = [show_points(column[name]) for column in (points, expected, most)]
            numbers.append(show(win[name]) if name in win else "out")
            rows.append([str(rank), name, self.name[self.sheets[name][-1][1]], *numbers])
        return rows


def expect(arguments, rows, exit_code=0):
    command, *rest = arguments
    words = [os.environ["PROGRAM"], command, "pool.txt", *rest]
    ran = subprocess.run(words, capture_output=True, text=True, timeout=60)
    printed = [re.split("  +", line.strip()) for line in ran.stdout.splitlines() if line]
    assert (ran.returncode, printed) == (exit_code, rows), (
        f"{arguments} on\n{read()}\ngave\n{ran.stdout}{ran.stderr}\nand not\n{rows}"
    )


def read():
    with open("pool.txt") as file:
        return file.read()


def write(text):
    with open("pool.txt", "w") as file:
        file.write(text)


def check_champion(pool, options, show, show_points):
    """Tries a team that's still in, and one that's out. It leaves the random numbers alone."""
    dice = random.Random(read() + str(options))
    team = dice.choice(pool.reaching(pool.rounds, 0))
    picks = ["picks", *options, "--champion"]
    rows = pool.picks(show, show_points, chosen=team)
    expect([*picks, pool.name[team].upper()], rows)
    line = ", ".join([f"Best for {pool.name[team]}"] + [row[1] for row in rows[1:-3]])
    expect([*picks, pool.name[team].lower(), "--line"], [[line]])
    if pool.lost_in:
        expect([*picks, pool.name[dice.choice(list(pool.lost_in))]], [], exit_code=1)


def check_tables(pool):
    pool.work_out()
    styles = [(["--exact"], str, str), ([], percent, lambda points: decimal(points, 2))]
    for options, show, show_points in styles:
        expect(["odds", *options], pool.odds(show))
        expect(["meetings", *options], pool.meetings(show))
        expect(["picks", *options], pool.picks(show, show_points))
        check_champion(pool, options, show, show_points)
        if pool.sheets:
            name = random.choice(list(pool.sheets))
            expect(["sheet", name.upper(), *options], pool.sheet(name, show, show_points))
            if pool.matches_left() <= MOST_MATCHES_TRIED:
                expect(["standings", *options], pool.standings(show, show_points))


def check_refusal(pool):
    """Two teams that aren't playing are refused, by the command and if they're typed in."""
    pair = random.choices(pool.teams, k=2)
    if any([winner, loser] == pair for _, winner, loser in pool.playing()):
        return
    winner, loser = (pool.name[team] for team in pair)
    text = read()
    expect(["result", winner, loser], [], exit_code=1)
    assert read() == text
    write(f"{text}[results]\n{winner}, beat, {loser}\n")
    expect([random.choice(["odds", "meetings", "picks"])], [], exit_code=1)
    write(text)


def play_some(pool):
    for left in reversed(range(random.randint(1, len(pool.teams)))):
        if not pool.playing():
            return
        r, winner, loser = random.choice(pool.playing())
        is_series = random.random() < 0.6
        summary = pool.play(r, winner, loser, is_series)
        winner, loser = pool.name[winner], pool.name[loser]
        if left % 4:
            verb = "knocked out" if is_series else "beat"
            write(f"{read()}[results]\n{winner}, {verb}, {loser}\n")
        else:
            pool.work_out()
            options = ["--series"] if is_series else []
            expect(["result", winner.lower(), loser, *options], [[summary], *pool.odds(percent)])


for seed in range(POOLS):
    random.seed(seed)
    pool = Pool()
    write(pool.text)
    check_tables(pool)
    for _ in range(3):
        play_some(pool)
        check_refusal(pool)
        check_tables(pool)

    # The same pool again, from the start and with sheets.
    random.seed(seed)
    pool = Pool()
    write(pool.text + pool.add_sheets())
    check_tables(pool)
    while pool.playing():
        play_some(pool)
        check_tables(pool)
