// What the chances are, in terms of the bracket and the estimates alone. Only claims use this. It
// shares no arithmetic with the code that it judges, so keep the two apart.
import ./bracket { Bracket, Match, Team, has_lost, height, part_before, still_in }
import ./estimates { Estimates }
import ./ratio { Ratio }
import ./series

// A team's chance of reaching a round.
pub spec fn gets_to(bracket: Bracket, estimates: Estimates, round: Int, team: Team) -> Ratio {
  advances(part_before(bracket, round, team), estimates, team)
}

// A team's chance of coming through a part of the bracket, against one rival or another.
pub spec fn advances(part: Bracket, estimates: Estimates, team: Team) -> Ratio {
  opaque

  decreases (height(part), 0)

  if not part.has(team) or has_lost(part, team) { return Ratio.whole(0) }
  :winner_of(decider) = part else return Ratio.whole(1)
  if decider.winner is not none { return Ratio.whole(1) }

  rivals = still_in(decider.half_against(team))
  ratio.sum(rivals.map(rival => meets_and_beats(decider, estimates, team, rival)))
}

// Both teams get to the match, and then the first wins it.
pub spec fn meets_and_beats(
  decider: Match,
  estimates: Estimates,
  team: Team,
  rival: Team,
) -> Ratio {
  opaque

  decreases (decider.round, 1)

  gets_there = advances(decider.half_of(team), estimates, team)
  rival_gets_there = advances(decider.half_against(team), estimates, rival)
  gets_there.times(rival_gets_there).times(beats(decider, estimates, team, rival))
}

// A team's chance in a match against this rival, from the score so far.
pub spec fn beats(decider: Match, estimates: Estimates, team: Team, rival: Team) -> Ratio {
  opaque

  if decider.winner is some(winner) {
    return Ratio.whole(if team == winner { 1 } else { 0 })
  }

  series.played_out(estimates.game(team, rival), decider.needs(team), decider.needs(rival))
}
