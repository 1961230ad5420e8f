// What a sheet and its picks are expected to earn, whether it's recommended or an entrant's.
part proofs/appraisal

import ./bracket { can_win }
import ./chances { gets_to }
import ./fraction { Fraction, nat }
import ./pool { Pool }
import ./ratio { Ratio }
import ./scoring { worth }
import ./sheet { Pick, Sheet, fills, points_for, score_of }
import ./stakes { Stakes }

// A complete sheet, with the stakes that say what its picks are worth.
pub type Appraisal {
  pub readonly sheet: Sheet,
  pub readonly stakes: Stakes,
  pub readonly pool: ProofOnly<Pool>,
}
  claim @stakes.are_for(@pool)
  claim fills(@pool.bracket, @sheet.picks, @sheet.champion)

// A pick's chance of being right, and the points that it's expected to earn.
pub data Prospect { chance: Fraction, points: Fraction }

pub spec fn expected_score(pool: Pool, picks: [Pick]) -> Ratio {
  ratio.sum(picks.map(pick => worth(pool, pick.round, pick.winner)))
}

pub fn Appraisal.new(take filled: Sheet, pool: Pool, take stakes: Stakes) -> Appraisal {
  proved require stakes.are_for(pool) and fills(pool.bracket, filled.picks, filled.champion)

  Appraisal { sheet: filled, stakes, pool: proof_only(pool) }
}

pub fn Appraisal.of_entrant(pool: Pool, name: Str) -> Appraisal {
  claim if succeeds { identical(result.pool, pool) }

  entrant = pool.entrant_called(name)
  Appraisal(entrant.sheet, pool, Stakes(pool))
}

// Another sheet for the same pool, which keeps the stakes, since they're slow to work out.
pub fn Appraisal.with_sheet(take self, take other: Sheet) -> Appraisal {
  proved require fills(@pool.bracket, other.picks, other.champion)

  Appraisal { ..self, sheet: other }
}

pub fn Appraisal.prospect(self, pick: Pick) -> Prospect {
  proved require @sheet.picks.has(pick)
  claim result.points.is_exactly(worth(@pool, pick.round, pick.winner))

  // A pick that the results rule out has no chance and no points.
  claim if can_win(@pool.bracket, pick.round, pick.winner) {
    result.chance.is_exactly(gets_to(@pool.bracket, @pool.estimates, pick.round + 1, pick.winner))
  } else {
    result.chance.top.value() == 0 and result.points.top.value() == 0
  }

  claim never panics

  proof sheet.losers_stay_out(@pool.bracket, @sheet.picks, @sheet.champion)
  stake = @stakes.of(pick.round, pick.winner)
  Prospect {
    chance: stake.chance else Fraction(0),
    points: Fraction { top: stake.points, bottom: @stakes.whole },
  }
}

pub fn Appraisal.score(self) -> Fraction {
  claim result.is_exactly(expected_score(@pool, @sheet.picks))

  expectation_of(@sheet, @pool, @stakes)
}

// How much more this sheet is expected to score than one that's no better.
pub fn Appraisal.lead_over(self, other: Sheet) -> Fraction {
  proved require fills(@pool.bracket, other.picks, other.champion)
  proved require expected_score(@pool, other.picks).is_at_most(expected_score(@pool, @sheet.picks))
  claim expected_score(@pool, other.picks)
    .plus(result.value())
    .equals(expected_score(@pool, @sheet.picks))

  // The difference is never below zero.
  claim never panics

  spec ours = expected_score(@pool, @sheet.picks)
  spec theirs = expected_score(@pool, other.picks)

  // Both scores are out of the same whole, so it's enough to subtract their tops.
  our_top = @score().top
  their_top = expectation_of(other, @pool, @stakes).top
  proof ratio.order(theirs, ours, their_top.value(), our_top.value(), @stakes.whole.value())
  top = our_top.checked_sub(their_top) else panic("the other sheet scores no more")
  proof ratio.subtract(ours, theirs, our_top.value(), their_top.value(), @stakes.whole.value())
  Fraction { top, bottom: @stakes.whole }
}

// The standings call this directly, since all of their sheets share one set of stakes.
pub fn expectation_of(filled: Sheet, pool: ProofOnly<Pool>, stakes: Stakes) -> Fraction {
  proved require stakes.are_for(pool) and fills(pool.bracket, filled.picks, filled.champion)
  claim result.is_exactly(expected_score(pool, filled.picks)) and result.bottom == stakes.whole
  claim never panics

  proof sheet.losers_stay_out(pool.bracket, filled.picks, filled.champion)
  var top = nat(0)
  for at, pick in filled.picks {
    invariant top.value() == score_of(filled.picks[..at], stakes)

    top = top.add(stakes.of(pick.round, pick.winner).points)
  }

  proof score_is_expected(pool, stakes, filled)
  Fraction { top, bottom: stakes.whole }
}
