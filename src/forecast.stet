// Works up the bracket, to find who may meet whom and who advances.
part proofs/forecast

import ./bracket {
  Bracket, Match, Round, Team, has_lost, last_on_way, last_on_way_decides, matches_in, part_before,
  still_in,
}
import ./chances { advances, beats, gets_to, meets_and_beats }
import ./estimates { Estimates }
import ./fraction { Fraction }
import ./odds { Half, Odds, Pairings, Share, is_table, weighed, weight_of, winning_weight }
import ./ratio
import ./series

// A match, for which the teams `first..end` were drawn.
pub data MatchOdds {
  round: Round,
  first: Team,
  end: Int,
  is_over: Bool,
  pairings: Pairings,
  winner: Odds,
}

// A match is listed after those that lead to it, and after those above it in its round.
pub type Forecast {
  pub readonly title: Odds,
  pub readonly matches: List<MatchOdds>,
  pub readonly bracket: ProofOnly<Bracket>,
  pub readonly estimates: ProofOnly<Estimates>,
}
  claim are_odds_of(@title, @bracket, @estimates)
  claim are_matches_of(@matches, @bracket, @estimates)

// These odds have a share for each team that's still in, which is its chance of coming through.
pub spec fn are_odds_of(odds: Odds, part: Bracket, estimates: Estimates) -> Bool {
  odds.shares.size == still_in(part).size and every i, share in odds.shares {
    share.team == still_in(part)[i]
      and advances(part, estimates, share.team).amounts_to(share.weight.value(), odds.whole.value())
  }
}

// The table has each team's chance against each rival, out of `whole`.
pub spec fn are_wins_of(
  half: Half,
  rivals: Odds,
  whole: Int,
  decider: Match,
  estimates: Estimates,
) -> Bool {
  is_table(half.wins, half.odds.shares.size, rivals.shares.size)
    and every i, share in half.odds.shares {
      every j, rival in rivals.shares {
        beats(decider, estimates, share.team, rival.team).amounts_to(half.wins[i][j].value(), whole)
      }
    }
}

pub spec fn are_pairings_of(pairings: Pairings, decider: Match, estimates: Estimates) -> Bool {
  are_odds_of(pairings.upper.odds, decider.upper, estimates)
    and are_odds_of(pairings.lower.odds, decider.lower, estimates)
    and are_wins_of(pairings.upper, pairings.lower.odds, pairings.whole.value(), decider, estimates)
    and are_wins_of(pairings.lower, pairings.upper.odds, pairings.whole.value(), decider, estimates)
}

pub spec fn MatchOdds.is_for(self, decider: Match, estimates: Estimates) -> Bool {
  @round == decider.round
    and @first == decider.upper.first()
    and @end == decider.lower.end()
    and @is_over == (decider.winner is not none)
    and are_pairings_of(@pairings, decider, estimates)
    and are_odds_of(@winner, :winner_of(decider), estimates)
}

pub spec fn are_matches_of(found: [MatchOdds], part: Bracket, estimates: Estimates) -> Bool {
  found.size == matches_in(part).size
    and every at, decider in matches_in(part) { found[at].is_for(decider, estimates) }
}

pub fn Forecast.new(bracket: Bracket, estimates: Estimates) -> Forecast {
  // The title chances add up to one, and a team that has lost has none.
  claim range_list(bracket.first(), bracket.end()).sum(team => weight_of(result.title.shares, team))
    == result.title.whole.value()
  claim every team: Team {
    if has_lost(bracket, team) { result.title.chance(team).top.value() == 0 }
  }

  claim result.bracket == bracket and result.estimates == estimates

  var matches = List<MatchOdds>()
  title = work_up(bracket, estimates, edit matches)
  proof odds.adds_up_by_team(title.shares, bracket.first(), bracket.end())
  Forecast { title, matches, bracket: proof_only(bracket), estimates: proof_only(estimates) }
}

// Returns the odds of coming through this part of the bracket, and adds its matches to the list.
fn work_up(bracket: Bracket, estimates: Estimates, edit matches: List<MatchOdds>) -> Odds {
  claim are_odds_of(result, bracket, estimates)
  claim (old matches).is_prefix_of(matches)
  claim are_matches_of(matches[(old matches).size..], bracket, estimates)

  :winner_of(decider) = bracket else return Odds.certain(bracket.first())
  upper = work_up(decider.upper, estimates, edit matches)
  lower = work_up(decider.lower, estimates, edit matches)
  pairings = pair_off(decider, estimates, upper, lower)
  winner = winner_of(decider, proof_only(estimates), pairings)
  matches.push(MatchOdds {
    round: decider.round,
    first: bracket.first(),
    end: bracket.end(),
    is_over: decider.winner is not none,
    pairings,
    winner,
  })

  winner
}

fn pair_off(decider: Match, estimates: Estimates, take upper: Odds, take lower: Odds) -> Pairings {
  proved require are_odds_of(upper, decider.upper, estimates)
  proved require are_odds_of(lower, decider.lower, estimates)
  claim are_pairings_of(result, decider, estimates)

  pairings = Pairings(upper, lower, (above, below) => upper_wins(decider, estimates, above, below))
  prove every i, above in pairings.upper.odds.shares {
    every j, below in pairings.lower.odds.shares {
      beats(decider, estimates, above.team, below.team)
          .amounts_to(pairings.upper.wins[i][j].value(), pairings.whole.value())
        and beats(decider, estimates, below.team, above.team)
          .amounts_to(pairings.lower.wins[j][i].value(), pairings.whole.value())
    }
  } by {
    shared_bottom_is_right(
      decider,
      estimates,
      pairings,
      i,
      j,
      upper_wins(decider, estimates, above.team, below.team),
    )
  }

  pairings
}

fn winner_of(decider: Match, estimates: ProofOnly<Estimates>, pairings: Pairings) -> Odds {
  proved require are_pairings_of(pairings, decider, estimates)
  claim are_odds_of(result, :winner_of(decider), estimates)

  if decider.winner is some(team) { return Odds.certain(team) }
  winner = pairings.winner()
  proof winner_is_right(decider, estimates, pairings, winner)
  winner
}

// A real result stands even if the estimates gave it no chance.
fn upper_wins(decider: Match, estimates: Estimates, above: Team, below: Team) -> Fraction {
  claim if are_playable(decider, above, below) { splits(result, decider, estimates, above, below) }

  if decider.winner is some(team) {
    return Fraction(if team == above { 1 } else { 0 })
  }

  series.win_chance(estimates.chance(above, below), decider.upper_needs, decider.lower_needs)
}

pub fn Forecast.wins_title(self, team: Team) -> Fraction {
  claim result.is_exactly(advances(@bracket, @estimates, team))
  claim result.top.value() == weight_of(@title.shares, team) and result.bottom == @title.whole

  proof chance_is_right(@title, @bracket, @estimates, team)
  @title.chance(team)
}

// A team reaches a round by winning the last match that it could have before that round.
pub fn Forecast.reaches(self, team: Team, round: Round) -> Fraction {
  proved require @bracket.has(team)
  claim result.is_exactly(gets_to(@bracket, @estimates, round, team))

  at = @find_last_match(team, round) else return Fraction(1)
  proof chance_is_right(@matches[at].winner, part_before(@bracket, round, team), @estimates, team)
  @matches[at].winner.chance(team)
}

// Finds the last match that a team could have before this round. It has none if it only has byes.
pub fn Forecast.find_last_match(self, team: Team, round: Round) -> Size? {
  proved require @bracket.has(team)
  claim match part_before(@bracket, round, team) {
    :team(_) => result is none
    :winner_of(decider) =>
      result is some(at) and at < @matches.size and @matches[at].is_for(decider, @estimates)
  }

  proof last_on_way_decides(@bracket, round, team)
  prove every at, found in @matches {
    (found.round < round and found.first <= team < found.end)
      == matches_in(@bracket)[at].is_on_way(round, team)
  }

  @matches.find_last_where(found => found.round < round and found.first <= team < found.end)
}

// The matches that aren't over, round by round, and from the top down in each.
pub fn matches_to_come(bracket: Bracket, estimates: Estimates) -> List<MatchOdds> {
  var matches = Forecast(bracket, estimates).matches
  matches.retain(found => not found.is_over)
  matches.sort_by(found => found.round)
  matches
}

pub data Meeting { upper: Team, lower: Team, chance: Fraction }

// Visits each pair that the results so far allow in this match, with each half's likeliest teams
// first. In a large bracket, their exact chances would take too much memory to list at once.
pub fn MatchOdds.each_meeting(self, visit: fn(Meeting)) {
  bottom = @pairings.upper.odds.whole.mul(@pairings.lower.odds.whole)
  lower = likeliest_first(@pairings.lower.odds)
  for above in likeliest_first(@pairings.upper.odds) {
    for below in lower {
      chance = Fraction { top: above.weight.mul(below.weight), bottom: copy bottom }
      visit(Meeting { upper: above.team, lower: below.team, chance })
    }
  }
}

fn likeliest_first(odds: Odds) -> List<Share> {
  var shares = copy odds.shares
  shares.sort_with((one, other) => one.weight.compare(other.weight) > 0)
  shares
}
