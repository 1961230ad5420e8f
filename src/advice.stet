// The sheet that `picks` recommends for a pool, with or without a chosen champion.
part proofs/advice

import ./appraisal { Appraisal, expected_score, score_is_expected }
import ./bracket { can_win, has_lost }
import ./fraction { Fraction }
import ./pool { Pool, Refused }
import ./ratio
import ./sheet { Sheet, advances_no_loser, fills, follow_results, score_of }
import ./stakes { Stakes }
import ./teams

// There's a cost just if the champion was chosen. It's how far this sheet's expected score is below
// the best of all.
pub type Advice { pub readonly appraisal: Appraisal, pub readonly cost: Fraction? }
  // No pick goes against a result.
  claim every pick in @appraisal.sheet.picks {
    can_win(@appraisal.pool.bracket, pick.round, pick.winner)
  }

pub fn Advice.new(pool: Pool) -> Advice {
  claim succeeds == pool.rounds.all(rules => rules.points is not none)
  claim if succeeds {
    identical(result.appraisal.pool, pool) and result.cost is none
  }

  // No other way to fill in the sheet has a higher expected score.
  claim if succeeds {
    every rival: Sheet {
      if fills(pool.bracket, rival.picks, rival.champion) {
        expected_score(pool, rival.picks)
          .is_at_most(expected_score(pool, result.appraisal.sheet.picks))
      }
    }
  }

  claim if succeeds { advances_no_loser(result.appraisal.sheet.picks) }

  stakes = Stakes(pool)
  proof stakes_follow_results(pool, stakes)
  best = sheet.best(pool.bracket, stakes)
  prove every rival: Sheet {
    if fills(pool.bracket, rival.picks, rival.champion) {
      expected_score(pool, rival.picks).is_at_most(expected_score(pool, best.picks))
    }
  } by {
    higher_score_is_better(pool, stakes, rival, best)
  }

  Advice { appraisal: Appraisal(best, pool, stakes), cost: none }
}

pub fn Advice.for_champion(pool: Pool, name: Str) -> Advice {
  // Any team that's still in can be chosen, whatever its chance.
  claim succeeds
    == (pool.teams.find(name) is some(team)
      and not has_lost(pool.bracket, team)
      and pool.rounds.all(rules => rules.points is not none))
  claim if succeeds {
    identical(result.appraisal.pool, pool)
      and pool.teams.find(name) == result.appraisal.sheet.champion
  }

  // No other sheet with that champion has a higher expected score.
  claim if succeeds {
    every rival: Sheet {
      if fills(pool.bracket, rival.picks, result.appraisal.sheet.champion) {
        expected_score(pool, rival.picks)
          .is_at_most(expected_score(pool, result.appraisal.sheet.picks))
      }
    }
  }

  // The sheet's expected score and the cost add up to exactly the best sheet's.
  claim if succeeds {
    Advice(pool) returns best
      and result.cost is some(cost)
      and expected_score(pool, result.appraisal.sheet.picks)
        .plus(cost.value())
        .equals(expected_score(pool, best.appraisal.sheet.picks))
  }

  claim if succeeds { advances_no_loser(result.appraisal.sheet.picks) }

  champion = pool.teams.find(name) else fail Refused { why: teams.unknown(name) }

  // Any sheet with such a champion would go against a result.
  if pool.bracket.is_out(champion) {
    fail Refused { why: "{pool.teams.name(champion)} can't be the champion: it's been knocked out" }
  }

  best = Advice(pool).appraisal
  proof stakes_follow_results(pool, best.stakes)
  chosen = sheet.best_with(pool.bracket, best.stakes, champion)
  proof sheet.losers_stay_out(pool.bracket, chosen.picks, champion)
  prove every rival: Sheet {
    if fills(pool.bracket, rival.picks, champion) {
      expected_score(pool, rival.picks).is_at_most(expected_score(pool, chosen.picks))
    }
  } by {
    higher_score_is_better(pool, best.stakes, Sheet { ..rival, champion }, chosen)
  }

  cost = best.lead_over(chosen)
  Advice { appraisal: best.with_sheet(chosen), cost }
}
