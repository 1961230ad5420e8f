// The best sheet for a pool's own stakes, and what it or an entrant's sheet is expected to earn.
part proofs/advice

import ./bracket { can_win, has_lost, height }
import ./chances { gets_to }
import ./fraction { Fraction, nat }
import ./pool { Pool, Refused }
import ./ratio { Ratio }
import ./scoring { worth }
import ./sheet { Pick, Sheet, advances_no_loser, fills, follow_results, points_for, score_of }
import ./stakes { Stakes }
import ./teams

// A pick's chance of being right, and the points that it's expected to earn.
pub data Prospect { chance: Fraction, points: Fraction }

pub type Advice { pub readonly sheet: Sheet, stakes: Stakes, pub readonly pool: ProofOnly<Pool> }
  claim @stakes.are_for(@pool)

  // The sheet is complete, and no pick goes against a result.
  claim fills(@pool.bracket, @sheet.picks, @sheet.champion)
  claim every pick in @sheet.picks { can_win(@pool.bracket, pick.round, pick.winner) }

pub spec fn expected_score(pool: Pool, picks: [Pick]) -> Ratio {
  ratio.sum(picks.map(pick => worth(pool, pick.round, pick.winner)))
}

pub fn Advice.new(pool: Pool) -> Advice {
  claim succeeds == pool.rounds.all(rules => rules.points is not none)
  claim if succeeds { identical(result.pool, pool) }

  // No other way to fill in the sheet has a higher expected score.
  claim if succeeds {
    every rival: Sheet {
      if fills(pool.bracket, rival.picks, rival.champion) {
        expected_score(pool, rival.picks).is_at_most(expected_score(pool, result.sheet.picks))
      }
    }
  }

  claim if succeeds { advances_no_loser(result.sheet.picks) }

  stakes = Stakes(pool)
  proof stakes_follow_results(pool, stakes)
  best = sheet.best(pool.bracket, stakes)
  prove every rival: Sheet {
    if fills(pool.bracket, rival.picks, rival.champion) {
      expected_score(pool, rival.picks).is_at_most(expected_score(pool, best.picks))
    }
  } by {
    higher_score_is_better(pool, stakes, rival, best)
  }

  Advice { sheet: best, stakes, pool: proof_only(pool) }
}

// The best sheet for a chosen champion, and how far its expected score is below the best of all.
pub data Backing { advice: Advice, cost: Fraction }

pub fn Backing.new(pool: Pool, name: Str) -> Backing {
  // Any team that's still in can be chosen, whatever its chance.
  claim succeeds
    == (pool.teams.find(name) is some(team)
      and not has_lost(pool.bracket, team)
      and pool.rounds.all(rules => rules.points is not none))
  claim if succeeds {
    identical(result.advice.pool, pool) and pool.teams.find(name) == result.advice.sheet.champion
  }

  // No other sheet with that champion has a higher expected score.
  claim if succeeds {
    every rival: Sheet {
      if fills(pool.bracket, rival.picks, result.advice.sheet.champion) {
        expected_score(pool, rival.picks)
          .is_at_most(expected_score(pool, result.advice.sheet.picks))
      }
    }
  }

  // The sheet's expected score and the cost add up to exactly the best sheet's.
  claim if succeeds {
    Advice(pool) returns best
      and expected_score(pool, result.advice.sheet.picks)
        .plus(result.cost.value())
        .equals(expected_score(pool, best.sheet.picks))
  }

  claim if succeeds { advances_no_loser(result.advice.sheet.picks) }

  champion = pool.teams.find(name) else fail Refused { why: teams.unknown(name) }

  // Any sheet with such a champion would go against a result.
  if pool.bracket.is_out(champion) {
    fail Refused { why: "{pool.teams.name(champion)} can't be the champion: it's been knocked out" }
  }

  best = Advice(pool)
  proof stakes_follow_results(pool, best.stakes)
  backed = sheet.best_with(pool.bracket, best.stakes, champion)
  proof sheet.losers_stay_out(pool.bracket, backed.picks, champion)
  prove every rival: Sheet {
    if fills(pool.bracket, rival.picks, champion) {
      expected_score(pool, rival.picks).is_at_most(expected_score(pool, backed.picks))
    }
  } by {
    higher_score_is_better(pool, best.stakes, Sheet { ..rival, champion }, backed)
  }

  cost = best.lead_over(backed)
  Backing { advice: Advice { sheet: backed, stakes: take best.stakes, pool: best.pool }, cost }
}

// How much more this sheet is expected to score than one that's no better.
fn Advice.lead_over(self, other: Sheet) -> Fraction {
  proved require fills(@pool.bracket, other.picks, other.champion)
  proved require expected_score(@pool, other.picks).is_at_most(expected_score(@pool, @sheet.picks))
  claim expected_score(@pool, other.picks)
    .plus(result.value())
    .equals(expected_score(@pool, @sheet.picks))

  // The difference is never below zero.
  claim never panics

  spec ours = expected_score(@pool, @sheet.picks)
  spec theirs = expected_score(@pool, other.picks)

  // Both scores are out of the same whole, so it's enough to subtract their tops.
  our_top = @score().top
  their_top = expectation_of(other, @pool, @stakes).top
  proof ratio.order(theirs, ours, their_top.value(), our_top.value(), @stakes.whole.value())
  top = our_top.checked_sub(their_top) else panic("the other sheet scores no more")
  proof ratio.subtract(ours, theirs, our_top.value(), their_top.value(), @stakes.whole.value())
  Fraction { top, bottom: @stakes.whole }
}

pub fn Advice.score(self) -> Fraction {
  claim result.is_exactly(expected_score(@pool, @sheet.picks))

  expectation_of(@sheet, @pool, @stakes)
}

pub fn Advice.prospect(self, pick: Pick) -> Prospect {
  proved require @sheet.picks.has(pick)
  claim result.chance.is_exactly(
    gets_to(@pool.bracket, @pool.estimates, pick.round + 1, pick.winner)
  )
  claim result.points.is_exactly(worth(@pool, pick.round, pick.winner))
  claim never panics

  proof sheet.losers_stay_out(@pool.bracket, @sheet.picks, @sheet.champion)
  prospect_of(pick, @pool, @stakes)
}

// A pick that the results rule out has no chance and no points.
pub fn prospect_of(pick: Pick, pool: ProofOnly<Pool>, stakes: Stakes) -> Prospect {
  proved require stakes.are_for(pool)
  claim result.points.is_exactly(worth(pool, pick.round, pick.winner))
  claim if can_win(pool.bracket, pick.round, pick.winner) {
    result.chance.is_exactly(gets_to(pool.bracket, pool.estimates, pick.round + 1, pick.winner))
  } else {
    result.chance.top.value() == 0 and result.points.top.value() == 0
  }

  stake = stakes.of(pick.round, pick.winner)
  Prospect {
    chance: stake.chance else Fraction(0),
    points: Fraction { top: stake.points, bottom: stakes.whole },
  }
}

pub fn expectation_of(filled: Sheet, pool: ProofOnly<Pool>, stakes: Stakes) -> Fraction {
  proved require stakes.are_for(pool) and fills(pool.bracket, filled.picks, filled.champion)
  claim result.is_exactly(expected_score(pool, filled.picks)) and result.bottom == stakes.whole

  var top = nat(0)
  for at, pick in filled.picks {
    invariant top.value() == score_of(filled.picks[..at], stakes)

    top = top.add(stakes.of(pick.round, pick.winner).points)
  }

  proof score_is_expected(pool, stakes, filled)
  Fraction { top, bottom: stakes.whole }
}
