// What an entrant's sheet has earned, and the most that it still can. Scores are out of the stakes'
// `parts`.
part proofs/card

import big { Nat }
import ./bracket { Bracket, Match, Round, Team, is_finish_of }
import ./fraction { nat }
import ./pool { Pool }
import ./ratio
import ./scoring { award, earned }
import ./sheet { Pick }
import ./stakes { Stakes, awards_are_right }

// A sheet's picks, in a form that's quick to look up.
pub type Card { wins: Set<(Round, Team)> }

pub spec fn Card.is_for(self, picks: [Pick]) -> Bool {
  opaque

  every round: Round {
    every team: Team {
      @backs(round, team) == picks.any(pick => pick.round == round and pick.winner == team)
    }
  }
}

pub fn Card.new(picks: [Pick]) -> Card {
  claim result.is_for(picks)

  Card { wins: Set.of(picks.map(pick => (pick.round, pick.winner))) }
}

pub fn Card.backs(self, round: Round, team: Team) -> Bool { @wins.has((round, team)) }

// What the matches that are over have earned.
pub fn Card.points(self, part: Bracket, pool: Pool, stakes: Stakes) -> Nat {
  claim result.value() == @total(part, pool, stakes)

  :winner_of(decider) = part else return nat(0)
  earlier = @points(decider.upper, pool, stakes).add(@points(decider.lower, pool, stakes))
  winner = decider.winner else return earlier
  if not @backs(decider.round, winner) { return earlier }

  beaten = if decider.upper.has(winner) { decider.lower } else { decider.upper }
  loser = beaten.winner() else panic("a match that's over had two teams")
  earlier.add(stakes.award(pool, decider.round, winner, loser))
}

// The highest final score. A bonus depends on who's beaten, so a pick may be worth more if another
// goes wrong.
pub fn Card.most(self, pool: Pool, stakes: Stakes) -> Nat {
  claim every finish: Bracket {
    if is_finish_of(finish, pool.bracket) { @total(finish, pool, stakes) <= result.value() }
  }

  claim any finish: Bracket {
    is_finish_of(finish, pool.bracket) and @total(finish, pool, stakes) == result.value()
  }

  runs = @best_runs(pool.bracket, pool, stakes)
  runs[find_highest(runs)].score
}

// The most that a part of the bracket can earn if this team comes through it, and how.
data Run { team: Team, score: Nat, finish: ProofOnly<Bracket> }

// Returns a run for each team that's still in.
fn Card.best_runs(self, part: Bracket, pool: Pool, stakes: Stakes) -> List<Run> {
  claim every run in result { @can_reach(run, part, pool, stakes) }
  claim every finish: Bracket {
    if is_finish_of(finish, part) {
      covers(result, finish.winner(), @total(finish, pool, stakes))
    }
  }

  :winner_of(decider) =
    part else return [Run { team: part.first(), score: nat(0), finish: proof_only(part) }]

  uppers = @best_runs(decider.upper, pool, stakes)
  lowers = @best_runs(decider.lower, pool, stakes)
  from_above = @advance(uppers, lowers, decider, pool, stakes)
  from_below = @advance(lowers, uppers, decider, pool, stakes)
  proof wins_are_reached(
    self, from_above, uppers, lowers, decider, decider.upper, decider.lower, pool, stakes,
  )
  proof wins_are_reached(
    self, from_below, lowers, uppers, decider, decider.lower, decider.upper, pool, stakes,
  )

  runs = from_above + from_below
  kept = runs.filter(run => decider.winner is none or decider.winner == run.team)
  prove every finish: Bracket {
    if is_finish_of(finish, part) { covers(kept, finish.winner(), @total(finish, pool, stakes)) }
  } by {
    if finish is :winner_of(now) {
      prove covers(uppers, now.upper.winner(), @total(now.upper, pool, stakes))
      prove covers(lowers, now.lower.winner(), @total(now.lower, pool, stakes))
      prove covers(runs, finish.winner(), @total(finish, pool, stakes))
    }
  }

  kept
}

// Takes each team through one more match, against the rival that leaves the sheet with the most.
fn Card.advance(
  self,
  runs: [Run],
  rivals: [Run],
  decider: Match,
  pool: Pool,
  stakes: Stakes,
) -> List<Run> {
  claim result.size == runs.size
  claim every at, run in runs { @is_best_win(result[at], run, rivals, decider, pool, stakes) }

  best_rival = rivals[find_highest(rivals)]
  runs.map(run => {
    // Unless the sheet backs this team, it doesn't matter whom it beats.
    if not @backs(decider.round, run.team) { return @beat(run, best_rival, decider, pool, stakes) }

    wins = rivals.map(rival => @beat(run, rival, decider, pool, stakes))
    wins[find_highest(wins)]
  })
}

fn Card.beat(self, run: Run, rival: Run, decider: Match, pool: Pool, stakes: Stakes) -> Run {
  claim @is_win(result, run, rival, decider, pool, stakes)

  var score = run.score.add(rival.score)
  if @backs(decider.round, run.team) {
    score = score.add(stakes.award(pool, decider.round, run.team, rival.team))
  }

  Run { team: run.team, score, finish: proof_only(decider.won(run.finish, rival.finish)) }
}

fn find_highest(runs: [Run]) -> Size {
  require runs.size > 0
  claim result < runs.size and every run in runs { run.score.value() <= runs[result].score.value() }

  var found: Size = 0
  for at, run in runs {
    if run.score.compare(runs[found].score) > 0 { found = at }
  }

  found
}
