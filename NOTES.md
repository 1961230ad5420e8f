# Notes

## Open questions about the spec
None.

## Rules that must always hold
1. The title chances add up to exactly one.
2. A team that's been knocked out has no chance of the title.
3. Every chance is exact. It's rounded only when it's printed.
4. A result between teams that could not have met is refused.
5. The recommended sheet never advances a team that it picked to lose earlier.
6. No other sheet has a higher expected score than the one that `picks` prints without `--champion`.
7. Entering a result never loses anything that was in my file.
8. The recommended sheet never goes against a result that has been entered.
9. A team that I list as `#1 Duke` is never left out of the odds in silence.
10. A series of more than 99 games is refused before any odds are worked out or anything is saved.
11. The Win chances add up to exactly one, and nobody who can still finish first is shown as `out`.
12. No entrant can finish below their Points or above their Most, and some way of finishing reaches
    Most.
13. A sheet that advances a team that it picked to lose is never scored.
14. With `--champion`, the printed sheet has my champion, and no other sheet with that champion has a
    higher expected score. It's a recommended sheet, so rules 5 and 8 hold for it too.
15. The cost of a champion is never below zero, and the sheet's expected score and the cost add up to
    exactly the best sheet's.
16. The kind and number of spaces between words, and the kind of line end, never change a chance, a
    score or who's in the pool.
17. A champion that's been knocked out is refused, also with `--line`.

## Other rules
- Games are independent, and a pair's chance is the same in every game. Results don't change it.
- A real result stands even if its chance was given as zero.
- Results are entered in order: both teams must have reached the match.
- The picks use the results so far, and their expected score includes the matches that are over.
- An upset is a win over a better (lower) seed. It's judged by the team that's really beaten, not by
  the one that the sheet named.
- A bye isn't a match: it has no pick and earns no points. Two byes side by side pass a bye on.
- A bracket has at least two teams. Teams may share a seed, and a win between equal seeds is no upset.
- A series is the best of an odd number of games. Its points are earned once, not for each game.
- A round whose name holds a setting and a number, as in `Final best of 5`, is refused unless its
  line gives that setting too. Other words, such as `Bo5`, are just a name, unless the name starts
  with a setting's words.
- Two rounds may have the same name, even `Final`.
- If a pair's chance is given both ways, the two have to add up to exactly one.
- Between sheets that score the same, the likelier winner is picked, and then the upper team,
  starting from the final. That goes for sheets with a chosen champion too.
- A team that's behind in a series can still be chosen as champion.
- `picks --champion` reports an unknown team, or one that's been knocked out, before missing points.
  `bye` is refused there in the same words as in `result`.
- An entrant's pick is right if that team wins that match, whoever it beats there.
- A pick that's blank, `bye` or no team's name is a wrong pick like any other. Of several wrong picks
  in a line, the first is reported.
- Two entrants' names are the same if they'd be the same as teams' names: case doesn't count, nor
  the kind and number of spaces, nor how an accent was typed.
- A space is any of Unicode's space separators. A tab or a zero-width space between words isn't one.
- A series that has begun counts as a match that's left, and either team can still win it.
- `standings` reports that there are no sheets, and `sheet` an unknown name, before missing points.
- Each printed number is rounded by itself, so a rounded column may not add up to its exact total.
  Only what's impossible is shown as 0%, and only what's certain as 100%.
- Entering the same game twice in a series counts as two games, so `result` prints the score
  as soon as it has saved, before it works out the odds. Stopping it after that doesn't undo the game.
- `result` ends the lines that it adds with CR LF if the file has that anywhere, and otherwise with a
  line feed, even if the file's own lines end in lone carriage returns.
- A mistake anywhere in the file, even in an old result, stops every command until it's mended.
  If there are several, one is reported at a time.
