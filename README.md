# knockout

Works out every team's exact chance of reaching each round of a knockout bracket, with byes and
best-of-several series, and fills in the prediction sheet with the highest expected score. It
also scores the entrants' sheets, and says who can still win the pool.

Build it with `stet release -o out/knockout`, and try it on a copy of [example.txt](example.txt):

    $ cp example.txt cup.txt
    $ out/knockout picks cup.txt
    Round         Pick     Over     Chance  Points
    Quarterfinal  Otters   Hares     45.0%    0.90
    Quarterfinal  Badgers  Moles     70.0%    0.70
    Semifinal     Owls     Otters    76.0%    1.52
    Semifinal     Foxes    Badgers   60.3%    1.21
    Final         Owls     Foxes     48.7%    1.95

    Champion: Owls
    Expected score: 6.28
    $ out/knockout result cup.txt Otters Hares
    Quarterfinal: Otters knocked out Hares.

    Team     Semifinal  Final  Title
    Owls          100%  78.4%  50.2%
    Foxes         100%  60.3%  29.2%
    Badgers      70.0%  35.0%  13.9%
    Otters        100%  21.6%   6.1%
    Moles        30.0%   4.7%   0.6%
    Hares          out    out    out

| Command | What it does |
|-|-|
| `odds FILE` | Prints each team's chance of reaching each round, and of the title. |
| `meetings FILE` | Prints who may meet whom in the matches that aren't over, and how likely that is. |
| `picks FILE` | Prints the best sheet, with each pick's chance of being right and its expected points. With `--line`, it prints just a line for `[sheets]`, with the name `Best`. |
| `picks FILE --champion TEAM` | Prints the best sheet on which that team wins the final, and what that choice costs. |
| `standings FILE` | Prints each entrant's rank and points, and who can still win. |
| `sheet FILE NAME` | Prints an entrant's sheet, as `picks` prints the best one. |
| `result FILE WINNER LOSER` | Adds one game to the file, and prints the new odds. With `--series`, it adds a whole series. |

`--exact` prints fractions in place of rounded numbers. The exit code is 1 for a mistake in the file
or a refusal, and 2 for a wrong command line or a file that can't be read or locked. Neither
changes the file. It's 3 if the save or the output failed, and then the file may have the result.

## A champion of your choice
Name the champion, and the rest is filled in as well as it can be:

    $ out/knockout picks example.txt --champion Hares
    Round         Pick     Over     Chance  Points
    Quarterfinal  Hares    Otters    55.0%    0.55
    Quarterfinal  Badgers  Moles     70.0%    0.70
    Semifinal     Hares    Owls      14.3%    0.50
    Semifinal     Foxes    Badgers   60.3%    1.21
    Final         Hares    Foxes      5.2%    0.21

    Champion: Hares
    Expected score: 3.16
    Cost of this champion: 3.11
    $ out/knockout picks example.txt --champion moles --line
    Best for Moles, Otters, Moles, Owls, Moles, Moles

The cost is the best sheet's expected score less this one's, and it's rounded only after the
subtraction. Any team that's still in can be chosen, even if its chance was given as zero. An
unknown team is refused, and so is one that's been knocked out, whose sheet would go against a
result. That's so with `--line` too.

## From the sheets to the standings
To go on with cup.txt from above, add a line for each entrant:

    $ printf '\n[sheets]\n%s\n' "Ann, Hares, Badgers, Owls, Foxes, Owls" >> cup.txt
    $ printf '\n[sheets]\n%s\n' "Bob, Otters, Moles, Otters, Moles, Otters" >> cup.txt
    $ printf '\n[sheets]\n%s\n' "Cy, Otters, Badgers, Owls, Badgers, Badgers" >> cup.txt
    $ printf '\n[sheets]\n%s\n' "Dee, Hares, Moles, Hares, Foxes, Hares" >> cup.txt
    $ out/knockout standings cup.txt
    Rank  Entrant  Champion  Points  Expected   Most    Win
    1     Cy       Badgers     2.00      5.70  11.50  40.2%
    1     Bob      Otters      2.00      3.89  16.00  22.1%
    3     Ann      Owls        0.00      5.48   9.00  35.6%
    3     Dee      Hares       0.00      1.81   4.00   2.0%
    $ out/knockout sheet cup.txt ann
    Round         Pick     Over     Chance  Points
    Quarterfinal  Hares    Otters       0%    0.00
    Quarterfinal  Badgers  Moles     70.0%    0.70
    Semifinal     Owls     Hares     78.4%    1.57
    Semifinal     Foxes    Badgers   60.3%    1.21
    Final         Owls     Foxes     50.2%    2.01

    Champion: Owls
    Expected score: 5.48

- **Rank** goes by Points, and equal Points share a rank. Within one, higher Expected comes first,
  and then the file's order.
- **Points** is what the matches that are over have earned. An unfinished series has earned nothing.
- **Expected** is the expected final score.
- **Most** is the highest final score that any one way of finishing gives the sheet.
- **Win** is the chance of finishing with the highest score. Entrants who tie share that outcome's
  chance equally. It's `out` if no way of finishing leaves the entrant first, alone or tied. The
  column is shown once at most 15 matches are left.

A way of finishing is any that agrees with the results, even if its chance was given as zero. So an
entrant who needs such a way has a Win of 0%, and isn't `out`. `standings` is refused if there are
no sheets, and `sheet` if nobody has that name.

That `printf` starts a new line and repeats the heading, so it works however the file ends. **Don't
hold the file open, as `cat >> cup.txt` does, while `result` runs.** `result` replaces the file, so
whatever you type after that is lost.

### Trying the best sheet
Every line of `[sheets]` is an entrant. So the `Best` line from `picks --line` counts as an entrant
too, and it knows the results so far, which the real entrants didn't. Try it only on a copy:

    $ cp cup.txt trial.txt
    $ printf '\n[sheets]\n%s\n' "$(out/knockout picks cup.txt --line)" >> trial.txt
    $ out/knockout standings trial.txt
    Rank  Entrant  Champion  Points  Expected   Most    Win
    1     Best     Owls        2.00      7.48  11.00  67.7%
    1     Cy       Badgers     2.00      5.70  11.50  13.9%
    1     Bob      Otters      2.00      3.89  16.00  18.4%
    4     Ann      Owls        0.00      5.48   9.00    out
    4     Dee      Hares       0.00      1.81   4.00    out

Ann is `out` here only because of `Best`. In the real pool, she has 35.6%.

## The file
It's plain text in sections, with commas between cells. Case doesn't matter, and a line that starts
with `#` is a comment. But in `[bracket]` and `[sheets]`, a line that starts with `#` and then at
once a digit from 0 to 9 is refused, so that `#1 Duke` or `#1 Fan` isn't left out. A space after the
`#` makes it a comment. The rule goes no further: `#Sales` is read as a comment.

A line ends at a line feed, a carriage return, or the two together, and a file may mix them.

Inside a cell, or a name on the command line, a run of spaces of any kind, such as a pasted no-break
space, counts as one ordinary space. Names that differ only in that way are one name, which is
printed and saved as the line that lists it spells it.

- **`[bracket]`** lists the slots from top to bottom: 2, 4, 8 or any other power of two. Each is
  `bye`, or a team and its seed, as in `Owls, 1`. Only upset bonuses, and names that start with
  `[`, need seeds.
- **`[rounds]`** has a line for each round, from the first round to the last: its name, and then any
  of the settings below. Rounds called exactly `Quarterfinal`, `Semifinal` or `Final`, in any case,
  must come in that order. No other name is checked. Without this section, every match is a single
  game.
  - `best of 5` makes it a series, of at most 99 games.
  - `points 2` is what a right pick earns. `picks`, `standings` and `sheet` need it for every round.
  - `upset 1` is a bonus if the pick beats a team with a better seed.
  - `per seed 0.5` adds to that bonus for each place between the two seeds.
- **`[chances]`** is a table of the chance that the row's team wins one game against the column's,
  as `60%`, `0.6` or `3/5`. Each pair is needed only once, so other cells may be blank or `-`.
- **`[results]`** has lines such as `Owls, beat, Foxes` for a game and `Owls, knocked out, Foxes`
  for a whole series. `result` writes these. To undo one, delete its line.
- **`[sheets]`** has a line for each entrant: a name, and then the winner of every match, in the
  order that `picks` prints them. A bye has no pick. Each pick is one of the two teams that the sheet
  sent to that match, and may go against the results.

A team's name can't start with `#`, or hold a comma or a control character. It can't be `bye`, in any
case, which is an empty slot even if it has a seed. A name that starts with `[` needs a seed, as in
`[IT] Owls, 1`, or it's read as a heading.

A round's name can't start with `best of`, `points`, `upset` or `per seed` and then a space. So
`Best of the West` and `Upset Saturday` are refused, since they can't be told from a line with no
name, such as `best of five`. `Final best of 5` is refused for its missing comma, but
`Final best of five` is just a name, and doesn't make the round a series.

An entrant's name can't be blank or another entrant's, start with `#`, or hold a comma or a control
character. It may be a team's name, or `Bye`.

Exact numbers get long. With chances such as 62.5%, 64 teams take a few hundredths of a second, and
1,024 teams in best-of-seven series take from 4 to 30 seconds, depending on the command. The
standings for 68 teams, 500 sheets and 15 matches left take about a second, or two with series of 99
games. If every pair's chance in those series also has its own nine-digit denominator, it's about 16.

## What's proved, and what's tested
The rules below are proved for every pool, in any run that finishes. The proofs cover the working
out, and take Stet's own libraries, such as its big numbers, as given. Reading the file's text and
printing the answers are only tested. So no proof would notice a misread chance, seed, series length
or number of points, or a line that's taken for a comment.

**The bracket**
- It has just the teams in `[bracket]`. Any two of them can meet only in the round that their slots
  lead to, and no result moves a team. No two teams share a name, and a name finds its own team.
- No pool that's accepted has a series of more than 99 games.

**The odds**
- Each chance in `[chances]` is used for its row's team against its column's.
- `odds` has one row for each team. The rows' title chances add up to exactly one, and a team that's
  been knocked out has none.
- Each chance in a row is what you get by playing out every game of every series, from the score so
  far and against each rival that's still in. [src/chances.stet](src/chances.stet) defines that.

**Results**
- If the file has no mistake, a result is accepted when both teams have reached the same match and
  that match isn't over. Otherwise it's refused. Each line of `[results]` has to pass the same test.
- Each line of `[results]` counts once, for its winner and in its own match. It can knock out only its
  loser. In a series, two lines for the same game count as two games.
- The text that `result` saves is all that was in the file, and then the line for that winner and
  loser. A line break or a heading may come between them. No other command changes a file.
- `result` succeeds only if it has saved, and reports the save before it works out the new odds.

**The picks**
- The sheet has one pick for each match, between the teams that it sent there. It never advances a
  team that it picked to lose, and never goes against a result.
- A pick's chance is that of its team winning that match, whoever it meets there. Its expected points
  include any upset bonus, as [src/scoring.stet](src/scoring.stet) defines, and the picks' expected
  points add up to the sheet's expected score.
- Without `--champion`, no other sheet has a higher expected score.
- With it, the sheet has your champion, and no other sheet with that champion has a higher expected
  score. If every round has points, any team that's still in can be chosen, and no other.
- The cost is never below zero. Add it to the sheet's expected score, and you get exactly the best
  sheet's.

**The sheets and the standings**
- Each line of `[sheets]` that's accepted gives one sheet, with that line's name and picks. Which
  match each pick in the line is for is only tested.
- An entrant's sheet has one pick for each match, between the teams that it sent there, and never
  advances a team that it picked to lose. A result changes no sheet.
- Its picks' chances and expected points are worked out as the best sheet's are, and both are zero
  for a pick that the results rule out.
- The standings have one row for each entrant. Points is what that sheet has earned, and Expected is
  the sum of what its picks are worth, as [src/scoring.stet](src/scoring.stet) defines them.
- No way of finishing leaves an entrant below Points or above Most, and some way reaches Most.
- Win is worked out once at most 15 matches are left, and the Win chances add up to exactly one. An
  entrant is out if no way of finishing leaves them first, alone or tied, and only then. Each
  entrant's own chance, with ties shared, is only tested.

**Only tested**
- Splitting the file into lines, sections, comments and cells, and reading its numbers, its seeds
  and `[rounds]`.
- Which spellings count as the same name. Neither the spaces between words nor the kind of line end
  changes an answer.
- A sound file is accepted, and one that leaves out a pair's chance or lists `#1 Duke` is refused.
  So is one that asks for more than 99 games, or has `Final` above `Semifinal`.
- A sound sheet is accepted, and a name that an entrant can't have is refused. `sheet` finds the
  entrant that it's asked for, and the line that `picks --line` prints reads back as the best sheet.
- The ranks in the standings.
- The line that `result` adds reads back as the same result, and the odds that it prints include it.
- The list that `meetings` prints, which multiplies two proved chances for each pair.
- Printing: the names beside the numbers, the order of rows, rounding, lowest terms, the word `out`,
  and the sentence in which `result` says who won, in which round and by what score.
- The words of each refusal, and its line number.
- Which sheet is picked when several score the same. Choosing the best sheet's own champion gives
  that very sheet.
- `picks` acts on the options that it's given, and names a chosen champion's line after that team.
- The examples above print what's shown, and add their sheets however the file ends.
- A crash or a second `result` at the same time doesn't damage the file or lose a saved result.

The tests compare the program with three simpler models. One lists every way that a tournament of
eight slots can go. Another, in Python, checks every printed cell for random pools of up to 32 slots
and series of up to nine games, and their standings if at most seven matches are left. A third checks
Points, Most and Win for 68 teams, 500 sheets and 15 matches left.

**Checked on every run.** No chance is above one, and putting fractions over a common denominator
loses nothing. If either were false, the command would stop rather than print a wrong number.
