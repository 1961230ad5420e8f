// What an entrant's sheet has earned, and the most that it still can. Scores are out of the stakes'
// `parts`.
import big { Nat }
import ./bracket { Bracket, Round, Team }
import ./fraction { nat }
import ./pool { Pool }
import ./sheet { Pick }
import ./stakes { Stakes }

// A sheet's picks, in a form that's quick to look up.
pub type Card { wins: Set<(Round, Team)> }

pub fn Card.new(picks: [Pick]) -> Card {
  Card { wins: Set.of(picks.map(pick => (pick.round, pick.winner))) }
}

pub fn Card.backs(self, round: Round, team: Team) -> Bool { @wins.has((round, team)) }

// What the matches that are over have earned.
pub fn Card.points(self, part: Bracket, pool: Pool, stakes: Stakes) -> Nat {
  :winner_of(decider) = part else return nat(0)
  earlier = @points(decider.upper, pool, stakes).add(@points(decider.lower, pool, stakes))
  winner = decider.winner else return earlier
  if not @backs(decider.round, winner) { return earlier }

  beaten = if decider.upper.has(winner) { decider.lower } else { decider.upper }
  loser = beaten.winner() else panic("a match that's over had two teams")
  earlier.add(stakes.award(pool, decider.round, winner, loser))
}

// The highest final score. A bonus depends on who's beaten, so a pick may be worth more if another
// goes wrong.
pub fn Card.most(self, pool: Pool, stakes: Stakes) -> Nat {
  runs = @best_runs(pool.bracket, pool, stakes)
  runs[find_highest(runs)].score
}

// The most that a part of the bracket can earn, if this team comes through it.
data Run { team: Team, score: Nat }

// Returns a run for each team that's still in.
fn Card.best_runs(self, part: Bracket, pool: Pool, stakes: Stakes) -> List<Run> {
  :winner_of(decider) = part else return [Run { team: part.first(), score: nat(0) }]
  uppers = @best_runs(decider.upper, pool, stakes)
  lowers = @best_runs(decider.lower, pool, stakes)
  runs = @advance(uppers, lowers, decider.round, pool, stakes)
    + @advance(lowers, uppers, decider.round, pool, stakes)
  runs.filter(run => decider.winner is none or decider.winner == run.team)
}

// Takes each team through one more match, against the rival that leaves the sheet with the most.
fn Card.advance(
  self,
  runs: [Run],
  rivals: [Run],
  round: Round,
  pool: Pool,
  stakes: Stakes,
) -> List<Run> {
  best_rival = rivals[find_highest(rivals)]
  runs.map(run => {
    if not @backs(round, run.team) { return Run { ..run, score: run.score.add(best_rival.score) } }

    wins = rivals.map(rival => Run {
      ..run,
      score: run.score.add(rival.score).add(stakes.award(pool, round, run.team, rival.team)),
    })

    wins[find_highest(wins)]
  })
}

fn find_highest(runs: [Run]) -> Size {
  require runs.size > 0

  var found: Size = 0
  for at, run in runs {
    if run.score.compare(runs[found].score) > 0 { found = at }
  }

  found
}
