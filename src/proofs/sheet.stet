// Why the recommended sheet is the best one, and never brings back a team that it picked to lose.
part of sheet

spec fn is_sound(bracket: Bracket, stakes: Stakes, sheet: Sheet) -> Bool {
  fills(bracket, sheet.picks, sheet.champion)
    and sheet.score.value() == score_of(sheet.picks, stakes)
}

// The most that a sheet with this champion can score.
spec fn most_with(bracket: Bracket, stakes: Stakes, champion: Int) -> Int {
  decreases (height(bracket), 0)
  claim result >= 0

  :winner_of(decider) = bracket else return 0
  points_for(stakes, decider.round, champion)
    + if champion < decider.upper.end() {
      most_with(decider.upper, stakes, champion) + most(decider.lower, stakes, decider.lower.end())
    } else {
      most(decider.upper, stakes, decider.upper.end()) + most_with(decider.lower, stakes, champion)
    }
}

// The most that a sheet can score, if its champion's number is below `end`.
spec fn most(bracket: Bracket, stakes: Stakes, end: Int) -> Int {
  decreases (height(bracket), max(end, 0) + 1)
  claim result >= 0

  if end <= bracket.first() { return 0 }
  max(most(bracket, stakes, end - 1), most_with(bracket, stakes, end - 1))
}

proof fn most_is_highest(bracket: Bracket, stakes: Stakes, end: Int, champion: Int) {
  require bracket.first() <= champion < end
  decreases end
  claim most_with(bracket, stakes, champion) <= most(bracket, stakes, end)

  if champion < end - 1 { most_is_highest(bracket, stakes, end - 1, champion) }
}

proof fn highest_is_most(bracket: Bracket, stakes: Stakes, sheets: [Sheet], highest: Sheet) {
  require sheets.size == bracket.end() - bracket.first()
  require every at, _ in sheets {
    most_with(bracket, stakes, bracket.first() + at) <= highest.score.value()
  }

  require bracket.has(highest.champion)
  require highest.score.value() == most_with(bracket, stakes, highest.champion)
  claim highest.score.value() == most(bracket, stakes, bracket.end())
}

proof fn none_is_better(bracket: Bracket, stakes: Stakes, picks: [Pick], champion: Team) {
  claim if fills(bracket, picks, champion) {
    score_of(picks, stakes)
      <= most_with(bracket, stakes, champion)
      <= most(bracket, stakes, bracket.end())
  }

  if fills(bracket, picks, champion) {
    most_is_highest(bracket, stakes, bracket.end(), champion)
    if bracket is :winner_of(decider) {
      split = decider.upper.end() - decider.upper.first() - 1
      last = picks[picks.size - 1]
      none_is_better(decider.upper, stakes, picks[..split], min(last.winner, last.loser))
      none_is_better(
        decider.lower,
        stakes,
        picks[split..picks.size - 1],
        max(last.winner, last.loser),
      )
    }
  }
}

proof fn losers_stay_out(bracket: Bracket, picks: [Pick], champion: Team) {
  require fills(bracket, picks, champion)
  claim every pick in picks {
    bracket.has(pick.winner)
      and bracket.has(pick.loser)
      and pick.loser != champion
      and pick.round < height(bracket)
  }

  claim every loss in picks {
    every win in picks {
      if win.winner == loss.loser { win.round < loss.round }
    }
  }

  if bracket is :winner_of(decider) {
    split = decider.upper.end() - decider.upper.first() - 1
    last = picks[picks.size - 1]
    losers_stay_out(decider.upper, picks[..split], min(last.winner, last.loser))
    losers_stay_out(decider.lower, picks[split..picks.size - 1], max(last.winner, last.loser))
  }
}
