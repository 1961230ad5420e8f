// What a pick earns or is expected to, in terms of the pool's rules and chances.stet alone. Only
// claims use this. It shares no arithmetic with the code that it judges, so keep the two apart.
import ./bracket { Bracket, Round, Team, can_win, is_finish_of, part_before, still_in }
import ./chances { meets_and_beats }
import ./pool { Pool }
import ./ratio { Ratio }
import ./sheet { Pick }

// For each rival, this is the chance of meeting and beating it, times what that would earn.
pub spec fn worth(pool: Pool, round: Round, team: Team) -> Ratio {
  opaque

  if not can_win(pool.bracket, round, team) { return Ratio.whole(0) }
  :winner_of(decider) = part_before(pool.bracket, round + 1, team) else never
  ratio.sum(still_in(decider.half_against(team)).map(rival => {
    meets_and_beats(decider, pool.estimates, team, rival).times(award(pool, round, team, rival))
  }))
}

// What a right pick earns. It's an upset if the loser has the better seed, which is the lower.
pub spec fn award(pool: Pool, round: Round, winner: Team, loser: Team) -> Ratio {
  opaque

  rules = pool.rounds.get(round) else return Ratio.whole(0)
  points = rules.points?.value() else Ratio.whole(0)
  winner_seed = pool.teams.listings.get(winner)?.seed else return points
  loser_seed = pool.teams.listings.get(loser)?.seed else return points
  if winner_seed <= loser_seed { return points }
  points
    .plus(rules.upset.value())
    .plus(rules.per_seed.value().times(Ratio.whole(winner_seed - loser_seed)))
}

// What a sheet has earned from the matches that are over. If all are, that's its final score.
pub spec fn earned(pool: Pool, part: Bracket, picks: [Pick]) -> Ratio {
  opaque

  :winner_of(decider) = part else return Ratio.whole(0)
  earlier = earned(pool, decider.upper, picks).plus(earned(pool, decider.lower, picks))
  winner = decider.winner else return earlier
  loser = decider.half_against(winner).winner() else never
  is_right = picks.any(pick => pick.round == decider.round and pick.winner == winner)
  if is_right { earlier.plus(award(pool, decider.round, winner, loser)) } else { earlier }
}

// Nobody has a higher final score than this entrant.
pub spec fn is_first(pool: Pool, finish: Bracket, entrant: Int) -> Bool {
  opaque

  own = pool.entrants.get(entrant) else return false
  every other in pool.entrants {
    earned(pool, finish, other.sheet.picks).is_at_most(earned(pool, finish, own.sheet.picks))
  }
}

pub spec fn can_be_first(pool: Pool, entrant: Int) -> Bool {
  opaque

  any finish: Bracket {
    is_finish_of(finish, pool.bracket) and is_first(pool, finish, entrant)
  }
}
