// Why the recommended sheet is the best one, agrees with the results, and never brings back a team
// that it picked to lose.
part of sheet

spec fn is_sound(bracket: Bracket, stakes: Stakes, candidate: Candidate) -> Bool {
  fills(bracket, candidate.sheet.picks, candidate.sheet.champion)
    and candidate.score.value() == score_of(candidate.sheet.picks, stakes)
}

// If the sheet's champion is still in, all of its picks are possible.
spec fn keeps_to_results(bracket: Bracket, stakes: Stakes, candidate: Candidate) -> Bool {
  if follow_results(bracket, stakes) and not has_lost(bracket, candidate.sheet.champion) {
    every pick in candidate.sheet.picks { has_chance(stakes, pick.round, pick.winner) }
  } else {
    true
  }
}

// These are the best sheets for each champion, from the top down.
spec fn are_best(bracket: Bracket, stakes: Stakes, candidates: [Candidate]) -> Bool {
  candidates.size == bracket.end() - bracket.first() and every at, candidate in candidates {
    candidate.sheet.champion == bracket.first() + at
      and is_sound(bracket, stakes, candidate)
      and candidate.score.value() == most_with(bracket, stakes, candidate.sheet.champion)
      and keeps_to_results(bracket, stakes, candidate)
  }
}

// The most that a sheet with this champion can score.
spec fn most_with(bracket: Bracket, stakes: Stakes, champion: Int) -> Int {
  decreases (height(bracket), 0)
  claim result >= 0

  :winner_of(decider) = bracket else return 0
  points_for(stakes, decider.round, champion)
    + if champion < decider.upper.end() {
      most_with(decider.upper, stakes, champion) + most(decider.lower, stakes, decider.lower.end())
    } else {
      most(decider.upper, stakes, decider.upper.end()) + most_with(decider.lower, stakes, champion)
    }
}

// The most that a sheet can score, if its champion's number is below `end`.
spec fn most(bracket: Bracket, stakes: Stakes, end: Int) -> Int {
  decreases (height(bracket), max(end, 0) + 1)
  claim result >= 0

  if end <= bracket.first() { return 0 }
  max(most(bracket, stakes, end - 1), most_with(bracket, stakes, end - 1))
}

proof fn most_is_highest(bracket: Bracket, stakes: Stakes, end: Int, champion: Int) {
  require bracket.first() <= champion < end
  decreases end
  claim most_with(bracket, stakes, champion) <= most(bracket, stakes, end)

  if champion < end - 1 { most_is_highest(bracket, stakes, end - 1, champion) }
}

proof fn highest_is_most(
  bracket: Bracket,
  stakes: Stakes,
  candidates: [Candidate],
  highest: Candidate,
) {
  require candidates.size == bracket.end() - bracket.first()
  require every at, _ in candidates {
    most_with(bracket, stakes, bracket.first() + at) <= highest.score.value()
  }

  require bracket.has(highest.sheet.champion)
  require highest.score.value() == most_with(bracket, stakes, highest.sheet.champion)
  claim highest.score.value() == most(bracket, stakes, bracket.end())
}

proof fn none_is_better(bracket: Bracket, stakes: Stakes, picks: [Pick], champion: Team) {
  claim if fills(bracket, picks, champion) {
    score_of(picks, stakes)
      <= most_with(bracket, stakes, champion)
      <= most(bracket, stakes, bracket.end())
  }

  if fills(bracket, picks, champion) {
    most_is_highest(bracket, stakes, bracket.end(), champion)
    if bracket is :winner_of(decider) {
      split = decider.upper.end() - decider.upper.first() - 1
      last = picks[picks.size - 1]
      none_is_better(decider.upper, stakes, picks[..split], min(last.winner, last.loser))
      none_is_better(
        decider.lower,
        stakes,
        picks[split..picks.size - 1],
        max(last.winner, last.loser),
      )
    }
  }
}

pub proof fn losers_stay_out(bracket: Bracket, picks: [Pick], champion: Team) {
  require fills(bracket, picks, champion)
  claim every pick in picks {
    bracket.has(pick.winner)
      and bracket.has(pick.loser)
      and pick.loser != champion
      and pick.round < height(bracket)
  }

  claim advances_no_loser(picks)

  if bracket is :winner_of(decider) {
    split = decider.upper.end() - decider.upper.first() - 1
    last = picks[picks.size - 1]
    losers_stay_out(decider.upper, picks[..split], min(last.winner, last.loser))
    losers_stay_out(decider.lower, picks[split..picks.size - 1], max(last.winner, last.loser))
  }
}

pub proof fn results_keep_sheets(bracket: Bracket, real: Result, picks: [Pick], champion: Team) {
  require fills(bracket, picks, champion)
  claim fills(played(bracket, real), picks, champion)

  if bracket is :winner_of(decider) {
    split = decider.upper.end() - decider.upper.first() - 1
    last = picks[picks.size - 1]
    results_keep_sheets(decider.upper, real, picks[..split], min(last.winner, last.loser))
    results_keep_sheets(
      decider.lower,
      real,
      picks[split..picks.size - 1],
      max(last.winner, last.loser),
    )
  }
}

proof fn halves_follow_results(decider: Match, stakes: Stakes) {
  spec bracket = Bracket.winner_of(decider)
  claim if follow_results(bracket, stakes) {
    follow_results(decider.upper, stakes) and follow_results(decider.lower, stakes)
  }

  claim if follow_results(bracket, stakes) {
    every team in bracket.first()..bracket.end() {
      has_chance(stakes, decider.round, team) == not has_lost(bracket, team)
        and (not has_lost(bracket, team) or points_for(stakes, decider.round, team) == 0)
    }
  }
}

// A team that's still in, and that can score as much as this one can.
spec fn stand_in(bracket: Bracket, team: Team) -> Team {
  claim if bracket.has(team) { bracket.has(result) and not has_lost(bracket, result) }
  claim if bracket.has(team) and not has_lost(bracket, team) { result == team }

  :winner_of(decider) = bracket else return team
  if decider.winner is some(winner) { return winner }
  if team < decider.upper.end() {
    stand_in(decider.upper, team)
  } else {
    stand_in(decider.lower, team)
  }
}

proof fn stand_in_is_as_good(bracket: Bracket, stakes: Stakes, team: Team) {
  require follow_results(bracket, stakes), bracket.has(team)
  decreases (height(bracket), 0)
  claim most_with(bracket, stakes, team) <= most_with(bracket, stakes, stand_in(bracket, team))

  if bracket is :winner_of(decider) and has_lost(bracket, team) {
    halves_follow_results(decider, stakes)
    half = decider.half_of(team)
    if decider.winner is some(winner) {
      most_is_highest(half, stakes, half.end(), team)
      winner_has_most(decider.half_of(winner), stakes, winner, decider.half_of(winner).end())
    } else {
      stand_in_is_as_good(half, stakes, team)
    }
  }
}

proof fn winner_has_most(bracket: Bracket, stakes: Stakes, winner: Team, end: Int) {
  require follow_results(bracket, stakes), bracket.winner() == winner, end <= bracket.end()
  decreases (height(bracket), max(end, 0) + 1)
  claim most(bracket, stakes, end) <= most_with(bracket, stakes, winner)

  if end > bracket.first() {
    winner_has_most(bracket, stakes, winner, end - 1)
    stand_in_is_as_good(bracket, stakes, end - 1)
  }
}

spec fn last_round(candidate: Candidate) -> Int { candidate.sheet.picks.last()?.round else -1 }

spec fn end_together(candidates: [Candidate]) -> Bool {
  every candidate in candidates { last_round(candidate) == last_round(candidates[0]) }
}

// If some sheet that scores as much has a champion with a chance, so has the chosen one.
spec fn wins_ties(chosen: Candidate, candidates: [Candidate], stakes: Stakes) -> Bool {
  has_chance(stakes, last_round(chosen), chosen.sheet.champion) or every candidate in candidates {
    candidate.score.value() < chosen.score.value()
      or not has_chance(stakes, last_round(chosen), candidate.sheet.champion)
  }
}

proof fn best_is_still_in(bracket: Bracket, stakes: Stakes, candidates: [Candidate], at: Int) {
  require are_best(bracket, stakes, candidates), 0 <= at < candidates.size
  require wins_ties(candidates[at], candidates, stakes) or not end_together(candidates)
  claim if follow_results(bracket, stakes) { not has_lost(bracket, candidates[at].sheet.champion) }

  if follow_results(bracket, stakes) and bracket is :winner_of(decider) {
    prove every candidate in candidates { last_round(candidate) == decider.round }
    stand_in_is_as_good(bracket, stakes, candidates[at].sheet.champion)
    other = candidates[stand_in(bracket, candidates[at].sheet.champion) - bracket.first()]
    prove other.score.value() >= candidates[at].score.value()
      and has_chance(stakes, decider.round, other.sheet.champion)
  }
}
