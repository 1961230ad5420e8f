# knockout

This command is for the organizer of a prediction pool. You give it a knockout bracket, and your
estimate of each team's chance against every other. It works out each team's exact chance of
reaching each round, and fills in the prediction sheet with the highest expected score. As you enter
the real results, it updates the odds, scores the entrants' sheets, and says who can still win the
pool.

## From a pool file to the standings
Build the command with `stet release -o out/knockout`. A pool is one text file, so start with a copy
of [example.txt](example.txt):

    $ cp example.txt cup.txt
    $ cat cup.txt
    # The office table tennis cup.

    [bracket]
    # From top to bottom: team, seed. Neighbors meet first.
    Owls, 1
    bye
    Hares, 4
    Otters, 5
    Foxes, 2
    bye
    Badgers, 3
    Moles, 6

    [rounds]
    Quarterfinal, points 1, upset 1
    Semifinal, best of 3, points 2, per seed 0.5
    Final, best of 5, points 4

    [chances]
    # The chance that the row's team wins one game against the column's.
    vs,      Foxes, Badgers, Hares, Otters, Moles
    Owls,    55%,   60%,     2/3,   70%,    80%
    Foxes,   -,     50%,     60%,   65%,    75%
    Badgers, -,     -,       55%,   60%,    70%
    Hares,   -,     -,       -,     55%,    60%
    Otters,  -,     -,       -,     -,      55%

Six teams play in this cup, and the top two seeds skip the first round. The semifinals and the final
are series. A right pick earns its round's points, and in the first two rounds it earns a bonus if
it's an upset. [The pool file](#the-pool-file) explains each section.

### The odds
`odds` prints each team's chance of reaching each round, and of winning the title:

    $ out/knockout odds cup.txt
    Team     Semifinal  Final  Title
    Owls          100%  76.0%  48.7%
    Foxes         100%  60.3%  29.0%
    Badgers      70.0%  35.0%  13.7%
    Hares        55.0%  14.3%   5.2%
    Otters       45.0%   9.7%   2.7%
    Moles        30.0%   4.7%   0.6%

### The picks
`picks` prints the best sheet, with each pick's chance of being right and the points that it's
expected to earn. Here the upset bonus makes Otters a better pick than Hares:

    $ out/knockout picks cup.txt
    Round         Pick     Over     Chance  Points
    Quarterfinal  Otters   Hares     45.0%    0.90
    Quarterfinal  Badgers  Moles     70.0%    0.70
    Semifinal     Owls     Otters    76.0%    1.52
    Semifinal     Foxes    Badgers   60.3%    1.21
    Final         Owls     Foxes     48.7%    1.95

    Champion: Owls
    Expected score: 6.28

### A result
When a game has been played, give `result` its winner and then its loser. That adds a line to the
file, and prints the new odds:

    $ out/knockout result cup.txt Otters Hares
    Quarterfinal: Otters knocked out Hares.

    Team     Semifinal  Final  Title
    Owls          100%  78.4%  50.2%
    Foxes         100%  60.3%  29.2%
    Badgers      70.0%  35.0%  13.9%
    Otters        100%  21.6%   6.1%
    Moles        30.0%   4.7%   0.6%
    Hares          out    out    out

A result is refused unless both teams have reached the same match, and that match isn't over. To
undo a result, delete its line.

### The standings
An entrant is a person who has handed in a sheet. Add a line for each one, with their name and then
their picks, in the order that `picks` prints the matches. This `printf` starts a new line and
repeats the heading, so it works however the file ends:

    $ printf '\n[sheets]\n%s\n' "Ann, Hares, Badgers, Owls, Foxes, Owls" >> cup.txt
    $ printf '\n[sheets]\n%s\n' "Bob, Otters, Moles, Otters, Moles, Otters" >> cup.txt
    $ printf '\n[sheets]\n%s\n' "Cy, Otters, Badgers, Owls, Badgers, Badgers" >> cup.txt
    $ printf '\n[sheets]\n%s\n' "Dee, Hares, Moles, Hares, Foxes, Hares" >> cup.txt
    $ out/knockout standings cup.txt
    Rank  Entrant  Champion  Points  Expected   Most    Win
    1     Cy       Badgers     2.00      5.70  11.50  40.2%
    1     Bob      Otters      2.00      3.89  16.00  22.1%
    3     Ann      Owls        0.00      5.48   9.00  35.6%
    3     Dee      Hares       0.00      1.81   4.00   2.0%

- **Rank** goes by Points, and equal Points share a rank. Within one, higher Expected comes first,
  and then the file's order.
- **Points** is what the matches that are over have earned. An unfinished series has earned nothing.
- **Expected** is the expected final score.
- **Most** is the highest final score that any one way of finishing gives the sheet.
- **Win** is the chance of finishing with the highest score. Entrants who tie share that outcome's
  chance equally. It's `out` if no way of finishing leaves the entrant first, alone or tied.

A way of finishing is any that agrees with the results, even if its chance was given as zero. So an
entrant who needs such a way has a Win of 0%, and isn't `out`.

## The commands
| Command | What it does |
|-|-|
| `odds FILE` | Prints each team's chance of reaching each round, and of the title. |
| `meetings FILE` | Prints who may meet whom in the matches that aren't over, and how likely that is. |
| `picks FILE` | Prints the best sheet, given the results so far. With `--line`, it prints just a line for `[sheets]`, with the name `Best`. |
| `picks FILE --champion TEAM` | Prints the best sheet on which that team wins the final, and what that choice costs. |
| `result FILE WINNER LOSER` | Adds one game to the file, and prints the new odds. With `--series`, it adds a whole series. |
| `standings FILE` | Prints each entrant's rank and points, and who can still win. It's refused if there are no sheets. |
| `sheet FILE NAME` | Prints an entrant's sheet, as `picks` prints the best one. It's refused if nobody has that name. |

With `--exact`, any of them prints fractions in place of rounded numbers.

The exit code is 1 for a mistake in the file or a refusal, and 2 for a wrong command line or a file
that can't be read or locked. Neither changes the file. It's 3 if the save or the output failed.

### One entrant's sheet
`sheet` shows where an entrant's expected score comes from:

    $ out/knockout sheet cup.txt ann
    Round         Pick     Over     Chance  Points
    Quarterfinal  Hares    Otters       0%    0.00
    Quarterfinal  Badgers  Moles     70.0%    0.70
    Semifinal     Owls     Hares     78.4%    1.57
    Semifinal     Foxes    Badgers   60.3%    1.21
    Final         Owls     Foxes     50.2%    2.01

    Champion: Owls
    Expected score: 5.48

### A champion of your choice
Name the champion, and the rest is filled in as well as it can be. This uses example.txt, which has
no results yet:

    $ out/knockout picks example.txt --champion Hares
    Round         Pick     Over     Chance  Points
    Quarterfinal  Hares    Otters    55.0%    0.55
    Quarterfinal  Badgers  Moles     70.0%    0.70
    Semifinal     Hares    Owls      14.3%    0.50
    Semifinal     Foxes    Badgers   60.3%    1.21
    Final         Hares    Foxes      5.2%    0.21

    Champion: Hares
    Expected score: 3.16
    Cost of this champion: 3.11
    $ out/knockout picks example.txt --champion moles --line
    Best for Moles, Otters, Moles, Owls, Moles, Moles

The cost is the best sheet's expected score less this one's, and it's rounded only after the
subtraction. Any team that's still in can be chosen, even if its chance was given as zero. A team
that's unknown or has been knocked out is refused, with `--line` too.

### Trying the best sheet
Every line of `[sheets]` is an entrant. So the `Best` line from `picks --line` counts as an entrant
too, and it knows the results so far, which the real entrants didn't. Try it only on a copy:

    $ cp cup.txt trial.txt
    $ printf '\n[sheets]\n%s\n' "$(out/knockout picks cup.txt --line)" >> trial.txt
    $ out/knockout standings trial.txt
    Rank  Entrant  Champion  Points  Expected   Most    Win
    1     Best     Owls        2.00      7.48  11.00  67.7%
    1     Cy       Badgers     2.00      5.70  11.50  13.9%
    1     Bob      Otters      2.00      3.89  16.00  18.4%
    4     Ann      Owls        0.00      5.48   9.00    out
    4     Dee      Hares       0.00      1.81   4.00    out

Ann is `out` here only because of `Best`. In the real pool, she has 35.6%.

## The pool file
The file is plain text in sections, with commas between cells. Case doesn't matter, and a line that
starts with `#` is a comment. A line ends at a line feed, a carriage return, or the two together,
and a file may mix them.

- **`[bracket]`** lists the slots from top to bottom. Each is `bye`, or a team and its seed, as in
  `Owls, 1`. Seeds are optional unless a round has an upset bonus.
- **`[rounds]`** has a line for each round, from the first round to the last. Each gives the round's
  name, and then any of the settings below. Without this section, every match is a single game.
  - `best of 5` makes each match a series.
  - `points 2` is what a right pick earns. `picks`, `standings` and `sheet` need it for every round.
  - `upset 1` is a bonus if the pick beats a team with a better seed, which is a lower number.
  - `per seed 0.5` adds to that bonus for each place between the two seeds.
- **`[chances]`** is a table of the chance that the row's team wins one game against the column's,
  as `60%`, `0.6` or `3/5`. Each pair is needed only once, so other cells may be blank or `-`.
- **`[results]`** has lines such as `Owls, beat, Foxes` for a game and `Owls, knocked out, Foxes`
  for a whole series. `result` writes these.
- **`[sheets]`** has a line for each entrant: a name, and then the winner of every match, in the
  order that `picks` prints them. A bye has no pick. Each pick is one of the two teams that the
  sheet sent to that match, and may go against the results.

## Limits and warnings
### Entering results and sheets
- **Don't hold the file open, as `cat >> cup.txt` does, while `result` runs.** `result` replaces the
  file, so whatever you type after that is lost.
- In a series, a game that's entered twice counts as two games. After exit code 3, the file may have
  the result, so look before you enter it again.
- A `Best` line in the real pool changes the real entrants' chances, so
  [try it on a copy](#trying-the-best-sheet).

### Size and speed
- A bracket has 2, 4, 8 or any other power of two slots, so fill it up with byes.
- A series is the best of an odd number of games, and of at most 99.
- The standings show Win once at most 15 matches are left.
- Exact numbers get long. With chances such as 62.5%, 64 teams take a few hundredths of a second,
  and 1,024 teams in best-of-seven series take from 4 to 30 seconds, depending on the command.
- The standings for 68 teams, 500 sheets and 15 matches left take about a second, or two with series
  of 99 games. If every pair's chance in those series also has its own nine-digit denominator, they
  take about 16 seconds.

### Names
- No name can be blank, start with `#`, or hold a comma or a control character. In `[bracket]` and
  `[sheets]`, a line that starts with `#` and then at once a digit from 0 to 9 is refused, so that
  `#1 Duke` or `#1 Fan` isn't left out. A space after the `#` makes it a comment. The rule goes no
  further, so `#Sales` is read as a comment.
- Inside a cell, or a name on the command line, a run of spaces of any kind, such as a pasted
  no-break space, counts as one ordinary space. Names that differ only in that way or in case are
  one name, which is printed and saved as the line that lists it spells it.
- A team can't be called `bye`, in any case, which is an empty slot even if it has a seed. A team
  whose name starts with `[` needs a seed, as in `[IT] Owls, 1`, or its line is read as a heading.
- An entrant can't have another entrant's name, but may have a team's, or be called `Bye`.
- Rounds called exactly `Quarterfinal`, `Semifinal` or `Final`, in any case, must come in that
  order. The order of other names isn't checked.
- A round's name can't start with `best of`, `points`, `upset` or `per seed` and then a space. So
  `Best of the West` and `Upset Saturday` are refused, since they can't be told from a line with no
  name, such as `best of five`. `Final best of 5` is refused for its missing comma, but
  `Final best of five` is just a name, and doesn't make the round a series.

## What's proved, and what's only tested
The working out is proved, for every pool and in any run that finishes. The proofs take Stet's own
libraries, such as its big numbers, as given. Reading the file's text and printing the answers are
only tested. So no proof would notice a misread chance, seed, series length or number of points, or
a line that's taken for a comment.

### Proved
- **The bracket** has just the listed teams, and two of them can meet only in the round that their
  slots lead to. No series has more than 99 games.
- **The odds** are what you get by playing out every game from the score so far, as
  [src/chances.stet](src/chances.stet) defines. The title chances add up to exactly one, and a team
  that's been knocked out has none.
- **A result** is accepted just when the file has no mistake, both teams have reached the same
  match, and that match isn't over. It can knock out only its loser. `result` saves all that was in
  the file, a heading if it needs one, and the new line. It succeeds only if it has saved, and no
  other command changes a file.
- **Every sheet** has one pick for each match, and never advances a team that it picked to lose. Its
  expected points are those that [src/scoring.stet](src/scoring.stet) defines.
- **The recommended sheet** never goes against a result, and no other has a higher expected score.
  With `--champion`, it's the best of those that have your champion, and its expected score and the
  cost add up to exactly the best sheet's.
- **The standings** give each entrant the Points that their sheet has earned. No way of finishing
  leaves them below Points or above Most, and some way reaches Most. The Win chances add up to
  exactly one, and an entrant is out just when no way of finishing leaves them first, alone or tied.

### Only tested
- Reading is only tested. That includes which spellings are the same name, which match each pick in
  a line of `[sheets]` is for, accepting a sound file, and refusing one for its names or its rounds.
- So is printing, with its names, rounding, order of rows and messages, and the handling of
  `picks`'s options and `sheet`'s name.
- Four answers are only tested: each entrant's own Win chance, the ranks, the list that `meetings`
  prints, and which sheet is picked when several score the same.
- Tests check that the lines from `result` and `picks --line` read back as they were meant, and that
  the odds that `result` prints include its result. They also check that a crash, or a second
  `result` at the same time, doesn't damage the file or lose a saved result.

The tests run the examples on this page, and compare the program with simpler models on random
pools. Two more rules are checked on every run: no chance is above one, and putting fractions over a
common denominator loses nothing. If either were false, the command would stop rather than print a
wrong number.

To run the proofs and the tests yourself, use `stet prove --thorough` and
`stet test --thorough --scripts`. [NOTES.md](NOTES.md) has the finer rules.
