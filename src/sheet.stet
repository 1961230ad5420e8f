// What a prediction sheet is, and how to fill in the one with the highest expected score.
part proofs/sheet

import big { Nat }
import ./bracket { Bracket, Match, Result, Round, Team, can_win, has_lost, height, played }
import ./fraction { nat }
import ./stakes { Stakes }

pub data Pick { round: Round, winner: Team, loser: Team }

// A sheet that's recommended, or an entrant's. The picks are those of the upper half, then those of
// the lower, and then the last match's.
pub data Sheet { champion: Team, picks: List<Pick> }

// The order in which picks are printed and typed: round by round, and from the top down in each.
pub fn by_round(picks: [Pick]) -> List<Pick> { picks.sorted_by(pick => pick.round) }

// The picks name a winner for each match, between the teams that they send there.
pub spec fn fills(bracket: Bracket, picks: [Pick], champion: Team) -> Bool {
  claim if result {
    bracket.has(champion) and picks.size == bracket.end() - bracket.first() - 1
  }

  :winner_of(decider) = bracket else return picks.size == 0 and champion == bracket.first()
  split = decider.upper.end() - decider.upper.first() - 1
  if picks.size <= split { return false }

  last = picks[picks.size - 1]
  last.round == decider.round
    and last.winner == champion
    and fills(decider.upper, picks[..split], min(last.winner, last.loser))
    and fills(decider.lower, picks[split..picks.size - 1], max(last.winner, last.loser))
}

// A team that's picked to lose isn't picked to win in that round or a later one.
pub spec fn advances_no_loser(picks: [Pick]) -> Bool {
  every loss in picks {
    every win in picks {
      if win.winner == loss.loser { win.round < loss.round }
    }
  }
}

pub spec fn score_of(picks: [Pick], stakes: Stakes) -> Int {
  picks.sum(pick => points_for(stakes, pick.round, pick.winner))
}

pub spec fn points_for(stakes: Stakes, round: Round, team: Int) -> Int {
  row = stakes.by_round.get(round) else return 0
  stake = row.get(team) else return 0
  stake.points.value()
}

pub spec fn has_chance(stakes: Stakes, round: Int, team: Int) -> Bool {
  row = stakes.by_round.get(round) else return false
  row.get(team) is some(stake) and stake.chance is not none
}

// The stakes have a chance for just the picks that the results allow, and no points for the rest.
pub spec fn follow_results(bracket: Bracket, stakes: Stakes) -> Bool {
  opaque

  every round in 0..height(bracket) {
    every team in bracket.first()..bracket.end() {
      has_chance(stakes, round, team) == can_win(bracket, round, team)
        and (can_win(bracket, round, team) or points_for(stakes, round, team) == 0)
    }
  }
}

pub fn best(bracket: Bracket, stakes: Stakes) -> Sheet {
  claim fills(bracket, result.picks, result.champion)

  // No other way to fill in the sheet scores more.
  claim every rival: Sheet {
    if fills(bracket, rival.picks, rival.champion) {
      score_of(rival.picks, stakes) <= score_of(result.picks, stakes)
    }
  }

  claim advances_no_loser(result.picks)

  // No pick goes against a result.
  claim if follow_results(bracket, stakes) {
    every pick in result.picks { can_win(bracket, pick.round, pick.winner) }
  }

  candidates = best_for_each_champion(bracket, stakes)
  chosen = candidates[choose(proof_only(bracket), candidates, stakes)].sheet
  proof losers_stay_out(bracket, chosen.picks, chosen.champion)
  prove every rival: Sheet {
    if fills(bracket, rival.picks, rival.champion) {
      score_of(rival.picks, stakes) <= score_of(chosen.picks, stakes)
    }
  } by {
    none_is_better(bracket, stakes, rival.picks, rival.champion)
  }

  chosen
}

// The best of the sheets on which this team wins the final.
pub fn best_with(bracket: Bracket, stakes: Stakes, champion: Team) -> Sheet {
  require bracket.has(champion)
  claim result.champion == champion and fills(bracket, result.picks, champion)

  // No other sheet with this champion scores more.
  claim every rival: Sheet {
    if fills(bracket, rival.picks, champion) {
      score_of(rival.picks, stakes) <= score_of(result.picks, stakes)
    }
  } by {
    none_is_better(bracket, stakes, rival.picks, champion)
  }

  // If the champion is still in, no pick goes against a result.
  claim if follow_results(bracket, stakes) and not has_lost(bracket, champion) {
    every pick in result.picks { can_win(bracket, pick.round, pick.winner) }
  }

  chosen = best_for_each_champion(bracket, stakes)[champion - bracket.first()].sheet
  proof losers_stay_out(bracket, chosen.picks, champion)
  chosen
}

// The search keeps each sheet with its expected score, which is out of the stakes' `whole`.
data Candidate { sheet: Sheet, score: Nat }

// For each team, returns the best sheet on which it comes through this part of the bracket. That's
// its best way through its own half, and the best sheet of any kind for the other half.
fn best_for_each_champion(bracket: Bracket, stakes: Stakes) -> List<Candidate> {
  claim are_best(bracket, stakes, result)

  :winner_of(decider) = bracket
    else return [Candidate { sheet: Sheet { champion: bracket.first(), picks: [] }, score: nat(0) }]

  uppers = best_for_each_champion(decider.upper, stakes)
  lowers = best_for_each_champion(decider.lower, stakes)
  best_upper = uppers[choose(proof_only(decider.upper), uppers, stakes)]
  best_lower = lowers[choose(proof_only(decider.lower), lowers, stakes)]

  proof halves_follow_results(decider, stakes)

  List.filled_by(uppers.size + lowers.size, at => {
    if at < uppers.size {
      join(decider, uppers[at], best_lower, stakes, upper_wins: true)
    } else {
      join(decider, best_upper, lowers[at - uppers.size], stakes, upper_wins: false)
    }
  })
}

// Adds a pick for a match to the sheets for its two halves.
fn join(
  decider: Match,
  upper: Candidate,
  lower: Candidate,
  stakes: Stakes,
  upper_wins: Bool,
) -> Candidate {
  proved require is_sound(decider.upper, stakes, upper) and is_sound(decider.lower, stakes, lower)
  proved require keeps_to_results(decider.upper, stakes, upper)
  proved require keeps_to_results(decider.lower, stakes, lower)
  proved require if follow_results(:winner_of(decider), stakes) {
    not if upper_wins {
      has_lost(decider.lower, lower.sheet.champion)
    } else {
      has_lost(decider.upper, upper.sheet.champion)
    }
  }

  claim is_sound(:winner_of(decider), stakes, result)
  claim keeps_to_results(:winner_of(decider), stakes, result)
  claim result.sheet.champion
    == if upper_wins { upper.sheet.champion } else { lower.sheet.champion }
  claim result.score.value()
    == upper.score.value()
      + lower.score.value()
      + points_for(stakes, decider.round, result.sheet.champion)

  (winner, loser) = if upper_wins {
    (upper.sheet.champion, lower.sheet.champion)
  } else {
    (lower.sheet.champion, upper.sheet.champion)
  }

  proof halves_follow_results(decider, stakes)
  picks = upper.sheet.picks + lower.sheet.picks + [Pick { round: decider.round, winner, loser }]
  score = upper.score.add(lower.score).add(stakes.of(decider.round, winner).points)
  Candidate { sheet: Sheet { champion: winner, picks }, score }
}

// Finds the best of all the sheets for a part of the bracket.
fn choose(part: ProofOnly<Bracket>, candidates: [Candidate], stakes: Stakes) -> Size {
  proved require are_best(part, stakes, candidates)
  claim result < candidates.size
    and candidates[result].score.value() == most(part, stakes, part.end())
  claim if follow_results(part, stakes) { not has_lost(part, candidates[result].sheet.champion) }

  at = find_best(candidates, stakes)
  proof highest_is_most(part, stakes, candidates, candidates[at])
  proof best_is_still_in(part, stakes, candidates, at)
  at
}

// Of sheets that score the same, this finds the first whose champion is the likeliest.
fn find_best(candidates: [Candidate], stakes: Stakes) -> Size {
  require candidates.size > 0
  claim result < candidates.size
  claim every candidate in candidates {
    candidate.score.value() <= candidates[result].score.value()
  }

  claim wins_ties(candidates[result], candidates, stakes) or not end_together(candidates)

  var found: Size = 0
  for at, candidate in candidates {
    // The sheet that's found is the best so far.
    invariant every seen in candidates[..at] {
      seen.score.value() <= candidates[found].score.value()
    }

    order = candidate.score.compare(candidates[found].score)
    if order > 0 or (order == 0 and is_likelier(candidate.sheet, candidates[found].sheet, stakes)) {
      found = at
    }
  }

  found
}

// A team that's still in counts as likelier than one that's out, even if it's given no chance.
fn is_likelier(one: Sheet, other: Sheet, stakes: Stakes) -> Bool {
  round = one.picks.last()?.round else return false
  chance = stakes.of(round, one.champion).chance else return false
  other_chance = stakes.of(round, other.champion).chance else return true
  chance.compare(other_chance) > 0
}
