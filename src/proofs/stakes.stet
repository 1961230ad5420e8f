// Why the whole numbers in the stakes are the expected points in scoring.stet.
part of stakes

spec fn bottom_of(pairings: Pairings) -> Int {
  pairings.upper.odds.whole.value() * pairings.lower.odds.whole.value() * pairings.whole.value()
}

// This is the pool's forecast, and each match's scale takes its bottom to the title's.
spec fn is_scaled_outlook(pool: Pool, outlook: Forecast, scales: [Nat]) -> Bool {
  opaque

  outlook.bracket == pool.bracket
    and outlook.estimates == pool.estimates
    and scales.size == outlook.matches.size
    and every at, found in outlook.matches {
      scales[at].value() * bottom_of(found.pairings) == outlook.title.whole.value()
    }
}

spec fn whole_of(outlook: Forecast, prizes: Prizes) -> Int {
  outlook.title.whole.value() * prizes.parts.value()
}

spec fn Prizes.are_from(self, rules: Rules) -> Bool {
  rules.points is some(points)
    and points.value().amounts_to(@points.value(), @parts.value())
    and rules.upset.value().amounts_to(@upset.value(), @parts.value())
    and rules.per_seed.value().amounts_to(@per_seed.value(), @parts.value())
}

spec fn Prizes.are_for(self, pool: Pool, round: Round) -> Bool {
  round < pool.rounds.size and @are_from(pool.rounds[round])
}

// The top of an award, out of the parts in a point.
spec fn Prizes.award_top(self, pool: Pool, winner: Team, loser: Team) -> Int {
  winner_seed = pool.teams.listings.get(winner)?.seed else return @points.value()
  loser_seed = pool.teams.listings.get(loser)?.seed else return @points.value()
  if winner_seed <= loser_seed { return @points.value() }
  @points.value() + @upset.value() + @per_seed.value() * (winner_seed - loser_seed)
}

proof fn award_is_right(pool: Pool, prizes: Prizes, round: Round, winner: Team, loser: Team) {
  require prizes.are_for(pool, round)
  claim award(pool, round, winner, loser)
    .amounts_to(prizes.award_top(pool, winner, loser), prizes.parts.value())

  rules = pool.rounds[round]
  parts = prizes.parts.value()
  if rules.points is some(points)
      and pool.teams.listings.get(winner)?.seed is some(winner_seed)
      and pool.teams.listings.get(loser)?.seed is some(loser_seed) {
    gap = winner_seed - loser_seed
    ratio.add(
      points.value(),
      rules.upset.value(),
      prizes.points.value(),
      prizes.upset.value(),
      parts,
    )
    ratio.multiply(rules.per_seed.value(), prizes.per_seed.value(), parts, Ratio.whole(gap), gap, 1)
  }
}

pub spec fn Stakes.have_prizes_of(self, pool: Pool) -> Bool {
  opaque

  claim if result { @parts.value() > 0 }

  @parts.value() > 0
    and @prizes.size == pool.rounds.size
    and every round, prize in @prizes { prize.parts == @parts and prize.are_for(pool, round) }
}

pub spec fn Stakes.award_top(self, pool: Pool, round: Round, winner: Team, loser: Team) -> Int {
  opaque

  claim result >= 0

  prizes = @prizes.get(round) else return 0
  prizes.award_top(pool, winner, loser)
}

pub proof fn awards_are_right(pool: Pool, stakes: Stakes, round: Round, winner: Team, loser: Team) {
  require stakes.have_prizes_of(pool), round < pool.rounds.size
  claim award(pool, round, winner, loser)
    .amounts_to(stakes.award_top(pool, round, winner, loser), stakes.parts.value())

  award_is_right(pool, stakes.prizes[round], round, winner, loser)
}

proof fn points_are_right(
  pool: Pool,
  prizes: Prizes,
  round: Round,
  half: Half,
  rivals: Odds,
  whole: Int,
  i: Int,
  earnings: [Nat],
) {
  require 0 <= i < half.odds.shares.size

  spec team = half.odds.shares[i].team
  spec weight = half.odds.shares[i].weight.value()
  spec bottom = half.odds.whole.value() * rivals.whole.value() * whole

  require prizes.are_for(pool, round), can_win(pool.bracket, round, team)
  require part_before(pool.bracket, round + 1, team) is :winner_of(decider)
    and is_side_of(half, rivals, whole, i, decider, pool.estimates)
  require earnings.size == rivals.shares.size
  require every j, rival in rivals.shares {
    earnings[j].value() == half.wins[i][j].value() * prizes.award_top(pool, team, rival.team)
  }

  claim worth(pool, round, team).amounts_to(
    weight * weighed(rivals.shares, earnings, earnings.size),
    bottom * prizes.parts.value(),
  )

  if part_before(pool.bracket, round + 1, team) is :winner_of(decider) {
    terms = still_in(decider.half_against(team)).map(rival => {
      meets_and_beats(decider, pool.estimates, team, rival).times(award(pool, round, team, rival))
    })

    prove every j, term in terms {
      term.amounts_to(
        weight * rivals.shares[j].weight.value() * earnings[j].value(),
        bottom * prizes.parts.value(),
      )
    } by {
      rival = rivals.shares[j]
      forecast.pairing_is_right(half, rivals, whole, i, j, decider, pool.estimates)
      award_is_right(pool, prizes, round, team, rival.team)
      ratio.multiply(
        meets_and_beats(decider, pool.estimates, team, rival.team),
        weight * rival.weight.value() * half.wins[i][j].value(),
        bottom,
        award(pool, round, team, rival.team),
        prizes.award_top(pool, team, rival.team),
        prizes.parts.value(),
      )
    }

    odds.weighing_adds_up(terms, weight, rivals.shares, earnings, bottom * prizes.parts.value())
    unfold worth(pool, round, team)
  }
}

proof fn scaled(amount: Ratio, top: Int, bottom: Int, parts: Int, scale: Int) {
  require amount.amounts_to(top, bottom * parts), scale > 0
  claim amount.amounts_to(top * scale, scale * bottom * parts)
}
