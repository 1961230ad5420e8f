// Works up the bracket, to find who may meet whom and who advances.
import ./bracket { Bracket, Match, Round, Team, has_lost }
import ./estimates { Estimates }
import ./fraction { Fraction }
import ./odds { Odds, Pairings, Share, weight_of }
import ./series

// A match, for which the teams `first..end` were drawn.
pub data MatchOdds {
  round: Round,
  first: Team,
  end: Int,
  is_over: Bool,
  pairings: Pairings,
  winner: Odds,
}

// A match is listed after those that lead to it, and after those above it in its round.
pub data Forecast { title: Odds, matches: List<MatchOdds> }

pub fn Forecast.new(bracket: Bracket, estimates: Estimates) -> Forecast {
  // The title chances add up to one, and a team that has lost has none.
  claim range_list(bracket.first(), bracket.end()).sum(team => weight_of(result.title.shares, team))
    == result.title.whole.value()
  claim every team: Team {
    if has_lost(bracket, team) { result.title.chance(team).top.value() == 0 }
  }

  var matches = List<MatchOdds>()
  title = work_up(bracket, estimates, edit matches)
  proof odds.adds_up_by_team(title.shares, bracket.first(), bracket.end())
  Forecast { title, matches }
}

// Returns the odds of coming through this part of the bracket, and adds its matches to the list.
fn work_up(bracket: Bracket, estimates: Estimates, edit matches: List<MatchOdds>) -> Odds {
  claim every share in result.shares {
    bracket.has(share.team) and not has_lost(bracket, share.team)
  }

  :winner_of(decider) = bracket else return Odds.certain(bracket.first())
  upper = work_up(decider.upper, estimates, edit matches)
  lower = work_up(decider.lower, estimates, edit matches)
  pairings = Pairings(upper, lower, (above, below) => upper_wins(decider, estimates, above, below))
  winner = if decider.winner is some(team) { Odds.certain(team) } else { pairings.winner() }
  matches.push(MatchOdds {
    round: decider.round,
    first: bracket.first(),
    end: bracket.end(),
    is_over: decider.winner is not none,
    pairings,
    winner,
  })

  winner
}

// A real result stands even if the estimates gave it no chance.
fn upper_wins(decider: Match, estimates: Estimates, above: Team, below: Team) -> Fraction {
  if decider.winner is some(team) {
    return Fraction(if team == above { 1 } else { 0 })
  }

  series.win_chance(estimates.chance(above, below), decider.upper_needs, decider.lower_needs)
}

// A team reaches a round by winning the last match that it could have before that round.
pub fn Forecast.reaches(self, team: Team, round: Round) -> Fraction {
  last_match = @matches.last_where(found => found.round < round and found.first <= team < found.end)
    else return Fraction(1)
  last_match.winner.chance(team)
}

pub data Meeting { upper: Team, lower: Team, chance: Fraction }

// Visits each pair that the results so far allow in this match, with each half's likeliest teams
// first. In a large bracket, their exact chances would take too much memory to list at once.
pub fn MatchOdds.each_meeting(self, visit: fn(Meeting)) {
  bottom = @pairings.upper.odds.whole.mul(@pairings.lower.odds.whole)
  lower = likeliest_first(@pairings.lower.odds)
  for above in likeliest_first(@pairings.upper.odds) {
    for below in lower {
      chance = Fraction { top: above.weight.mul(below.weight), bottom: copy bottom }
      visit(Meeting { upper: above.team, lower: below.team, chance })
    }
  }
}

fn likeliest_first(odds: Odds) -> List<Share> {
  var shares = copy odds.shares
  shares.sort_with((one, other) => one.weight.compare(other.weight) > 0)
  shares
}
