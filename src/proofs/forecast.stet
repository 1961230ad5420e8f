// Why the whole numbers that are worked up the bracket are the chances in chances.stet.
part of forecast

spec fn are_playable(decider: Match, above: Team, below: Team) -> Bool {
  decider.upper.has(above)
    and decider.lower.has(below)
    and if decider.winner is some(winner) { winner == above or winner == below }
}

// The upper team has this chance, and the lower one has the rest.
spec fn splits(
  chance: Fraction,
  decider: Match,
  estimates: Estimates,
  above: Team,
  below: Team,
) -> Bool {
  chance.is_exactly(beats(decider, estimates, above, below))
    and beats(decider, estimates, below, above)
      .amounts_to(chance.bottom.value() - chance.top.value(), chance.bottom.value())
}

proof fn shared_bottom_is_right(
  decider: Match,
  estimates: Estimates,
  pairings: Pairings,
  i: Int,
  j: Int,
  chance: Fraction,
) {
  require 0 <= i < pairings.upper.odds.shares.size, 0 <= j < pairings.lower.odds.shares.size

  spec above = pairings.upper.odds.shares[i].team
  spec below = pairings.lower.odds.shares[j].team
  spec wins = pairings.upper.wins[i][j].value()
  spec loses = pairings.lower.wins[j][i].value()
  spec whole = pairings.whole.value()

  require splits(chance, decider, estimates, above, below)
  require wins * chance.bottom.value() == chance.top.value() * whole

  claim beats(decider, estimates, above, below).amounts_to(wins, whole)
  claim beats(decider, estimates, below, above).amounts_to(loses, whole)
}

// One half of a match, as seen by its team with share i.
pub spec fn is_side_of(
  half: Half,
  rivals: Odds,
  whole: Int,
  i: Int,
  decider: Match,
  estimates: Estimates,
) -> Bool {
  0 <= i < half.odds.shares.size
    and whole > 0
    and are_odds_of(half.odds, decider.half_of(half.odds.shares[i].team), estimates)
    and are_odds_of(rivals, decider.half_against(half.odds.shares[i].team), estimates)
    and are_wins_of(half, rivals, whole, decider, estimates)
}

pub proof fn pairing_is_right(
  half: Half,
  rivals: Odds,
  whole: Int,
  i: Int,
  j: Int,
  decider: Match,
  estimates: Estimates,
) {
  require is_side_of(half, rivals, whole, i, decider, estimates), 0 <= j < rivals.shares.size

  spec share = half.odds.shares[i]
  spec rival = rivals.shares[j]
  claim meets_and_beats(decider, estimates, share.team, rival.team).amounts_to(
    share.weight.value() * rival.weight.value() * half.wins[i][j].value(),
    half.odds.whole.value() * rivals.whole.value() * whole,
  )

  gets_there = advances(decider.half_of(share.team), estimates, share.team)
  rival_gets_there = advances(decider.half_against(share.team), estimates, rival.team)
  ratio.multiply(
    gets_there,
    share.weight.value(),
    half.odds.whole.value(),
    rival_gets_there,
    rival.weight.value(),
    rivals.whole.value(),
  )
  ratio.multiply(
    gets_there.times(rival_gets_there),
    share.weight.value() * rival.weight.value(),
    half.odds.whole.value() * rivals.whole.value(),
    beats(decider, estimates, share.team, rival.team),
    half.wins[i][j].value(),
    whole,
  )
}

proof fn share_is_right(
  half: Half,
  rivals: Odds,
  whole: Int,
  i: Int,
  decider: Match,
  estimates: Estimates,
) {
  require is_side_of(half, rivals, whole, i, decider, estimates), decider.winner is none

  spec team = half.odds.shares[i].team
  spec bottom = half.odds.whole.value() * rivals.whole.value() * whole
  claim advances(:winner_of(decider), estimates, team)
    .amounts_to(winning_weight(half, rivals, i), bottom)

  weight = half.odds.shares[i].weight.value()
  terms = still_in(decider.half_against(team))
    .map(rival => meets_and_beats(decider, estimates, team, rival))
  prove every j, term in terms {
    term.amounts_to(weight * rivals.shares[j].weight.value() * half.wins[i][j].value(), bottom)
  } by {
    pairing_is_right(half, rivals, whole, i, j, decider, estimates)
  }

  odds.weighing_adds_up(terms, weight, rivals.shares, half.wins[i], bottom)
  prove decider.half_of(team).has(team) and not has_lost(:winner_of(decider), team)
  unfold advances(:winner_of(decider), estimates, team)
}

proof fn winner_is_right(decider: Match, estimates: Estimates, pairings: Pairings, winner: Odds) {
  spec upper = pairings.upper
  spec lower = pairings.lower
  spec uppers = upper.odds.shares.size

  require are_pairings_of(pairings, decider, estimates), decider.winner is none
  require pairings.lead_to(winner)

  claim are_odds_of(winner, :winner_of(decider), estimates)

  whole = pairings.whole.value()
  prove every at, share in winner.shares {
    share.team == still_in(:winner_of(decider))[at]
      and advances(:winner_of(decider), estimates, share.team)
        .amounts_to(share.weight.value(), winner.whole.value())
  } by {
    if at < uppers {
      share_is_right(upper, lower.odds, whole, at, decider, estimates)
    } else {
      share_is_right(lower, upper.odds, whole, at - uppers, decider, estimates)
    }
  }
}

// A team has at most one share, and has none just when it's out.
proof fn chance_is_right(given: Odds, part: Bracket, estimates: Estimates, team: Team) {
  require are_odds_of(given, part, estimates)
  claim advances(part, estimates, team)
    .amounts_to(weight_of(given.shares, team), given.whole.value())

  if still_in(part).find(team) is some(at) {
    prove every i, share in given.shares { (share.team == team) == (i == at) }
    sum_differs_at(
      given.shares,
      at,
      share => if share.team == team { share.weight.value() } else { 0 },
      _ => 0,
    )
  }
}
