# Reviews

## 2027-01-07, at b7146d3
**No bug found.**

### What I tried
- **Answers.** 2,500 random pools of 2 to 7 teams in up to 16 slots, against a new brute-force model.
  They had many ties, chances of 0 and 1, rounds worth no points, shared seeds, byes side by side,
  unfinished series and impossible results. Every command's exact numbers agreed, and so did the
  ranks, the refusals, and the tied sheet that's picked, with and without each `--champion`.
- **Text.** Teams called `beat`, `knocked out`, `-` and `[results]`, emoji, `ß` and Greek, a byte order
  mark, CR LF, Latin-1, decimal commas, the largest seed, the same file twice over, and a file cut
  short at every byte.
- **Saving.** A symbolic link, a dangling one, a named pipe, `/dev/stdin`, a closed output, and output
  added to the file itself. Of 80 `result`s at once, each was saved once. After each of 150 kills,
  the file was the old one or the new one, and no result was reported without being saved.
- **Size.** With 68 teams and 15 matches left, `standings` took 1 s for 500 sheets and 12 s for 5,000.
  With three runs at a time, 1,024 teams in best-of-seven took 6 to 36 s, and 256 teams in
  best-of-five, with chances such as `1850/3721`, took 23 to 38 s.
- README.md's examples print what it shows.

### For the owner to decide
README.md or NOTES.md allows each of these, but a user could be hurt. Owls beat Foxes 60% of the time.

1. **A line that starts with `#` can still vanish in silence.** You settled this for teams, and it now
   reaches entrants too. With `#Sales, Owls` and `Ann, Foxes` in `[sheets]`, `standings` lists just
   Ann, with a Win of 100%, where she'd have 40%. `#2 Foxes, beat, #1 Owls` in `[results]` is
   skipped as well, so Owls keep 60% of the title.
2. **A round's name can still swallow a setting.** `Final best of 5` is refused. But with two spaces
   or a no-break space in `best of`, or a no-break space before the `5`, it's one game: 60.0%, where a
   series gives 68.3%. The last two look just like the line that's refused. `Final best of five` and
   `Final upset +2` are just names too, like `Bo7`, which you chose to leave.
3. **A game that's entered twice counts twice.** In a best of three, running `result FILE Owls Foxes`
   twice knocks Foxes out. It prints the score each time, but two people who enter the same game
   get no other warning.
4. **`picks --line >> FILE` works only while `[sheets]` is the last section.** `result` adds a
   `[results]` heading below the sheets. After that, README.md's `tee -a` puts the line among the
   results, and every command stops with "expected a result" until it's moved. Nothing is lost.

Smaller: a lone CR doesn't end a line, so in a file with mixed line ends, a comment can hide the result
after it. Turkish capitals don't match, so `IŞIK` is refused for the team `Işık`.

## 2027-01-07, at 02339f1
**One small bug: a sound file is refused.** No answer was wrong.

### The bug
**A round's name can't start with the words of a setting, even with no number after them.**

    [bracket]
    Owls
    Foxes
    [rounds]
    Best of the West, points 4
    [chances]
    vs, Foxes
    Owls, 60%

- **The right answer:** `odds` gives Owls 60.0% and Foxes 40.0%, as it does if the round is called
  `The Best of the West`. NOTES.md refuses only a name that "holds a setting and a number", and says
  that other words in a name "are just a name". README.md puts no limit on a round's name.
- **What it did:** `odds`, `meetings`, `picks` and `result` exit with 1, and print `line 5: a round's
  line starts with its name, as in: Final, best of 3, points 4`. The line does start with its name, so
  that doesn't say what to change. `Upset Saturday` and `Points Final` are refused in the same way.

### What I tried
I looked where the review above didn't.
- **Larger pools.** 600 random pools of 10 to 28 teams in up to 64 slots, with 8 to 15 matches left and
  series under way, against a new brute-force model. Their sections were split up and shuffled, and
  each game went in by `result`. Its sentence agreed, and so did `standings`, `meetings` and `sheet`,
  both rounded and exact. Each champion's `--line` read back with the score and cost that `picks` gave.
- **Text and arguments.** 21 ways to write a chance, 13 lines for `[rounds]`, a spreadsheet's padding
  and quotes, UTF-16, repeated rows and columns, and teams called `-1`, `-h`, `help` and `--series`.
- **Saving.** Limits on file size and open files, closed standard streams, a name of 255 bytes, a name
  that isn't UTF-8, and a loop of links. The mode and attributes are kept. With 60 `result`s at once by
  four paths to one file, and 30 readers, each game that was accepted was saved once. Of 75 edits made
  around the time of a `result`, none was lost.
- **Size.** `standings` took 1.5 s for 1,024 teams, 500 sheets and 15 matches left. `odds` took 3 s for
  2,048 teams. With chances such as `1850/3721` and single games, it took 1 s for 256 teams, 10 s for
  512, and 63 s and 1.3 GB for 1,024.

### For the owner to decide
The four matters above still stand. These are new, and nothing in the spec or the notes forbids them.

1. **Adding `Best` to see how it would do can show a real entrant as `out`.** It counts as an entrant,
   and is filled in knowing the results so far. In README.md's own example, Ann is `out` only because
   of that line. Without it she has 35.6%, and Cy has 40.2% where the example shows 13.9%.
2. **A sheet that's added with `>>` or `tee -a`, as README.md shows, can vanish in silence.**
   - If the file ends in a comment with no line break after it, the sheet joins the comment.
   - If `result` runs while `cat >> FILE` is open in another terminal, what's typed after that never
     reaches the file. It's like the second hard link, which you chose to leave.
3. **`[rounds]` is taken from the first round to the last, which README.md doesn't say.** With
   example.txt's three lines reversed, the quarterfinals are the best of five, and Owls get 43.8%, not
   48.7%. The only sign in `odds` is a column headed Quarterfinal after Semifinal. With those rounds
   named `#1`, `#2` and `#3`, all three lines are comments, so each match is one game: 40.0%.

Smaller: `Ann Lee` with two spaces or a no-break space is a second entrant, so a sheet that's pasted
twice can count twice. And a signal just after the save can stop `result` before it prints the score,
as it did in 11 of 240 tries. A game of a series that's then entered again counts twice.
