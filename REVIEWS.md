# Reviews

## 2027-01-07, at b7146d3
**No bug found.**

### What I tried
- **Answers.** 2,500 random pools of 2 to 7 teams in up to 16 slots, against a new brute-force model.
  They had many ties, chances of 0 and 1, rounds worth no points, shared seeds, byes side by side,
  unfinished series and impossible results. Every command's exact numbers agreed, and so did the
  ranks, the refusals, and the tied sheet that's picked, with and without each `--champion`.
- **Text.** Teams called `beat`, `knocked out`, `-` and `[results]`, emoji, `ß` and Greek, a byte order
  mark, CR LF, Latin-1, decimal commas, the largest seed, the same file twice over, and a file cut
  short at every byte.
- **Saving.** A symbolic link, a dangling one, a named pipe, `/dev/stdin`, a closed output, and output
  added to the file itself. Of 80 `result`s at once, each was saved once. After each of 150 kills,
  the file was the old one or the new one, and no result was reported without being saved.
- **Size.** With 68 teams and 15 matches left, `standings` took 1 s for 500 sheets and 12 s for 5,000.
  With three runs at a time, 1,024 teams in best-of-seven took 6 to 36 s, and 256 teams in
  best-of-five, with chances such as `1850/3721`, took 23 to 38 s.
- README.md's examples print what it shows.

### For the owner to decide
README.md or NOTES.md allows each of these, but a user could be hurt. Owls beat Foxes 60% of the time.

1. **A line that starts with `#` can still vanish in silence.** You settled this for teams, and it now
   reaches entrants too. With `#Sales, Owls` and `Ann, Foxes` in `[sheets]`, `standings` lists just
   Ann, with a Win of 100%, where she'd have 40%. `#2 Foxes, beat, #1 Owls` in `[results]` is
   skipped as well, so Owls keep 60% of the title.
2. **A round's name can still swallow a setting.** `Final best of 5` is refused. But with two spaces
   or a no-break space in `best of`, or a no-break space before the `5`, it's one game: 60.0%, where a
   series gives 68.3%. The last two look just like the line that's refused. `Final best of five` and
   `Final upset +2` are just names too, like `Bo7`, which you chose to leave.
3. **A game that's entered twice counts twice.** In a best of three, running `result FILE Owls Foxes`
   twice knocks Foxes out. It prints the score each time, but two people who enter the same game
   get no other warning.
4. **`picks --line >> FILE` works only while `[sheets]` is the last section.** `result` adds a
   `[results]` heading below the sheets. After that, README.md's `tee -a` puts the line among the
   results, and every command stops with "expected a result" until it's moved. Nothing is lost.

Smaller: a lone CR doesn't end a line, so in a file with mixed line ends, a comment can hide the result
after it. Turkish capitals don't match, so `IŞIK` is refused for the team `Işık`.
