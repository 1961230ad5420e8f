// Fills in the prediction sheet with the highest expected score.
part proofs/sheet

import big { Nat }
import ./bracket { Bracket, Match, Round, Team, height }
import ./fraction { nat }
import ./stakes { Stakes }

pub data Pick { round: Round, winner: Team, loser: Team }

// The picks are those of the upper half, then those of the lower, and then the last match's. The
// score is out of the stakes' `whole`.
pub data Sheet { champion: Team, picks: List<Pick>, score: Nat }

// The picks name a winner for each match, between the teams that they send there.
pub spec fn fills(bracket: Bracket, picks: [Pick], champion: Team) -> Bool {
  claim if result {
    bracket.has(champion) and picks.size == bracket.end() - bracket.first() - 1
  }

  :winner_of(decider) = bracket else return picks.size == 0 and champion == bracket.first()
  split = decider.upper.end() - decider.upper.first() - 1
  if picks.size <= split { return false }

  last = picks[picks.size - 1]
  last.round == decider.round
    and last.winner == champion
    and fills(decider.upper, picks[..split], min(last.winner, last.loser))
    and fills(decider.lower, picks[split..picks.size - 1], max(last.winner, last.loser))
}

pub spec fn score_of(picks: [Pick], stakes: Stakes) -> Int {
  picks.sum(pick => points_for(stakes, pick.round, pick.winner))
}

pub spec fn points_for(stakes: Stakes, round: Round, team: Int) -> Int {
  row = stakes.by_round.get(round) else return 0
  stake = row.get(team) else return 0
  stake.points.value()
}

pub fn best(bracket: Bracket, stakes: Stakes) -> Sheet {
  claim fills(bracket, result.picks, result.champion)
  claim result.score.value() == score_of(result.picks, stakes)

  // No other way to fill in the sheet scores more.
  claim every rival: Sheet {
    if fills(bracket, rival.picks, rival.champion) {
      score_of(rival.picks, stakes) <= result.score.value()
    }
  }

  // A team that's picked to lose isn't picked to win in that round or a later one.
  claim every loss in result.picks {
    every win in result.picks {
      if win.winner == loss.loser { win.round < loss.round }
    }
  }

  sheets = best_for_each_champion(bracket, stakes)
  chosen = sheets[find_best(sheets, stakes)]
  proof highest_is_most(bracket, stakes, sheets, chosen)
  proof losers_stay_out(bracket, chosen.picks, chosen.champion)
  prove every rival: Sheet {
    if fills(bracket, rival.picks, rival.champion) {
      score_of(rival.picks, stakes) <= chosen.score.value()
    }
  } by {
    none_is_better(bracket, stakes, rival.picks, rival.champion)
  }

  chosen
}

// For each team, returns the best sheet on which it comes through this part of the bracket. That's
// its best way through its own half, and the best sheet of any kind for the other half.
fn best_for_each_champion(bracket: Bracket, stakes: Stakes) -> List<Sheet> {
  claim result.size == bracket.end() - bracket.first()
  claim every at, sheet in result {
    sheet.champion == bracket.first() + at
      and is_sound(bracket, stakes, sheet)
      and sheet.score.value() == most_with(bracket, stakes, sheet.champion)
  }

  :winner_of(decider) =
    bracket else return [Sheet { champion: bracket.first(), picks: [], score: nat(0) }]
  uppers = best_for_each_champion(decider.upper, stakes)
  lowers = best_for_each_champion(decider.lower, stakes)
  best_upper = uppers[find_best(uppers, stakes)]
  best_lower = lowers[find_best(lowers, stakes)]
  proof highest_is_most(decider.upper, stakes, uppers, best_upper)
  proof highest_is_most(decider.lower, stakes, lowers, best_lower)

  List.filled_by(uppers.size + lowers.size, at => {
    if at < uppers.size {
      join(decider, uppers[at], best_lower, stakes, upper_wins: true)
    } else {
      join(decider, best_upper, lowers[at - uppers.size], stakes, upper_wins: false)
    }
  })
}

// Adds a pick for a match to the sheets for its two halves.
fn join(decider: Match, upper: Sheet, lower: Sheet, stakes: Stakes, upper_wins: Bool) -> Sheet {
  proved require is_sound(decider.upper, stakes, upper) and is_sound(decider.lower, stakes, lower)
  claim is_sound(:winner_of(decider), stakes, result)
  claim result.champion == if upper_wins { upper.champion } else { lower.champion }
  claim result.score.value()
    == upper.score.value()
      + lower.score.value()
      + points_for(stakes, decider.round, result.champion)

  (winner, loser) = if upper_wins {
    (upper.champion, lower.champion)
  } else {
    (lower.champion, upper.champion)
  }

  picks = upper.picks + lower.picks + [Pick { round: decider.round, winner, loser }]
  score = upper.score.add(lower.score).add(stakes.of(decider.round, winner).points)
  Sheet { champion: winner, picks, score }
}

// Of sheets that score the same, this finds the first whose champion is the likeliest.
fn find_best(sheets: [Sheet], stakes: Stakes) -> Size {
  require sheets.size > 0
  claim result < sheets.size
  claim every sheet in sheets { sheet.score.value() <= sheets[result].score.value() }

  var found: Size = 0
  for at, sheet in sheets {
    order = sheet.score.compare(sheets[found].score)
    if order > 0 or (order == 0 and is_likelier(sheet, sheets[found], stakes)) { found = at }
  }

  found
}

// A team that's still in counts as likelier than one that's out, even if it's given no chance.
fn is_likelier(one: Sheet, other: Sheet, stakes: Stakes) -> Bool {
  round = one.picks.last()?.round else return false
  chance = stakes.of(round, one.champion).chance else return false
  other_chance = stakes.of(round, other.champion).chance else return true
  chance.compare(other_chance) > 0
}
