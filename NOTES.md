# Notes

## Rules that must always hold
1. The title chances add up to exactly one.
2. A team that's been knocked out has no chance of the title.
3. Every chance is exact. It's rounded only when it's printed.
4. A result between teams that could not have met is refused.
5. Entering a result never loses anything that was in the file.
6. No sheet that's recommended or scored advances a team that it picked to lose earlier.
7. A recommended sheet never goes against a result that has been entered. So a champion that's been
   knocked out is refused, also with `--line`.
8. No other sheet has a higher expected score than the one that `picks` prints. With `--champion`,
   the sheet has that champion, and is compared only with the others that have it.
9. The cost of a champion is never below zero, and the sheet's expected score and the cost add up to
   exactly the best sheet's.
10. The Win chances add up to exactly one, and nobody who can still finish first is shown as `out`.
11. No entrant can finish below their Points or above their Most, and some way of finishing reaches
    Most.
12. A team that's listed as `#1 Duke` is never left out of the odds in silence.
13. A series of more than 99 games is refused before any odds are worked out or anything is saved.
14. The kind and number of spaces between words, and the kind of line end, never change a chance, a
    score or who's in the pool.

## Other rules
These are the ones that neither SPEC.md nor README.md gives.

### The bracket and the odds
- A bracket has at least two teams. Two byes side by side pass a bye on.
- Games are independent, and a pair's chance is the same in every game. Results don't change it.
- If a pair's chance is given both ways, the two have to add up to exactly one.
- A real result stands even if its chance was given as zero.
- A series that has begun counts as a match that's left. Either team can still win it, or be chosen
  as champion.

### Scoring and picking
- An entrant's pick is right if that team wins that match, whoever it beats there. An upset is judged
  by the team that's really beaten, not by the one that the sheet named.
- Teams may share a seed, and a win between equal seeds is no upset.
- A series' points are earned once, not for each game. A bye earns none.
- A sheet's expected score includes the matches that are over.
- Between sheets that score the same, the likelier winner is picked, and then the upper team,
  starting from the final. That goes for sheets with a chosen champion too.

### Reading the file
- Two names of teams, or of entrants, are the same however an accent in them was typed.
- A space is any of Unicode's space separators. A tab or a zero-width space between words isn't one.
- A round's name may hold a setting and a number if its line gives that setting too, as in
  `Final (best of 5), best of 5`. Other words, such as `Bo5`, are just a name.
- Two rounds may have the same name, even `Final`.
- A pick that's blank, `bye` or no team's name is a wrong pick like any other.

### Refusals
- A mistake anywhere in the file, even in an old result, stops every command until it's mended. If
  there are several, one is reported at a time, and of a sheet's wrong picks it's the first.
- Missing points are reported last: after a champion that's unknown or knocked out, an unknown
  entrant, or a file with no sheets.
- `picks --champion` refuses `bye` in the same words as `result` does.

### Printing and saving
- Each printed number is rounded by itself, so a rounded column may not add up to its exact total.
  Only what's impossible is shown as 0%, and only what's certain as 100%.
- `result` prints the score as soon as it has saved. Stopping it after that doesn't undo the game.
- `result` ends the lines that it adds with CR LF if the file has that anywhere, and otherwise with a
  line feed, even if the file's own lines end in lone carriage returns.
