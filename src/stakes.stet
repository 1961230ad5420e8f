// What each pick is expected to earn. That doesn't depend on a sheet's other picks, so a sheet's
// expected score is just their sum.
part proofs/stakes

import big { Nat }
import ./bracket { Round, Team, can_win, has_lost, part_before, still_in }
import ./chances { gets_to, meets_and_beats }
import ./forecast { Forecast, are_odds_of, are_pairings_of, is_side_of }
import ./fraction { Fraction, divide_exactly, nat }
import ./odds { Half, Odds, Pairings, weighed }
import ./pool { Pool }
import ./ratio { Ratio }
import ./rounds { Rules }
import ./scoring { award, worth }
import ./sections { Mistake }

// The stake in picking a team to win its match in some round.
pub data Stake {
  points: Nat = Nat.zero(),  // expected, and out of the stakes' `whole`
  chance: Fraction? = none,  // of being right, or none if the results rule that out
}

pub data Stakes {
  by_round: List<List<Stake>>,
  whole: Nat,
  prizes: List<Prizes>,  // by round
  parts: Nat,            // in a point
}

pub fn Stakes.of(self, round: Round, team: Team) -> read Stake { @by_round[round][team] }

// What a right pick earns, out of `parts`.
pub fn Stakes.award(self, pool: Pool, round: Round, winner: Team, loser: Team) -> Nat {
  claim result.value() == @award_top(pool, round, winner, loser)

  @prizes[round].award(seed_gap(pool, winner, loser))
}

// A round's points and bonuses, as whole numbers of a part of a point that all rounds share.
pub type Prizes { points: Nat, upset: Nat, per_seed: Nat, parts: ProofOnly<Nat> }

// A pick that the results rule out is worth nothing. Any other has its chance and its points.
pub spec fn Stake.is_for(self, pool: Pool, round: Round, team: Team, whole: Int) -> Bool {
  opaque

  worth(pool, round, team).amounts_to(@points.value(), whole)
    and if can_win(pool.bracket, round, team) {
      @chance is some(chance)
        and chance.is_exactly(gets_to(pool.bracket, pool.estimates, round + 1, team))
    } else {
      @chance is none and @points.value() == 0
    }
}

pub spec fn Stakes.are_for(self, pool: Pool) -> Bool {
  @whole.value() > 0 and @by_round.size == pool.rounds.size and every round, row in @by_round {
    row.size == pool.teams.count()
      and every team, stake in row { stake.is_for(pool, round, team, @whole.value()) }
  }
}

pub fn Stakes.new(pool: Pool) -> Stakes {
  claim succeeds == pool.rounds.all(rules => rules.points is not none)
  claim if succeeds { result.are_for(pool) and result.have_prizes_of(pool) }

  var parts = nat(1)
  for rules in pool.rounds {
    invariant parts.value() > 0

    points = rules.points
      else fail Mistake { message: "the picks need points for {rules.name}, in [rounds]" }
    for amount in [points, rules.upset, rules.per_seed] {
      invariant parts.value() > 0

      parts = amount.common_bottom(parts)
    }
  }

  prizes = pool.rounds.map(rules => Prizes(rules, parts))
  prove every round, prize in prizes { prize.parts == parts and prize.are_for(pool, round) }
  outlook = Forecast(pool.bracket, pool.estimates)

  // The title's bottom is the product of those of all the matches that aren't over.
  scales =
    outlook.matches.map(found => divide_exactly(outlook.title.whole, found.pairings.bottom()))

  prove is_scaled_outlook(pool, outlook, scales)
  by_round = List.filled_by(pool.rounds.size, round => {
    List.filled_by(
      pool.teams.count(),
      team => stake_for(pool, outlook, scales, prizes[round], round, team),
    )
  })

  prove every round, row in by_round {
    row.size == pool.teams.count() and every team, stake in row {
      stake.is_for(pool, round, team, whole_of(outlook, prizes[round]))
    }
  }

  Stakes { by_round, whole: outlook.title.whole.mul(parts), prizes, parts }
}

fn stake_for(
  pool: Pool,
  outlook: Forecast,
  scales: [Nat],
  prizes: Prizes,
  round: Round,
  team: Team,
) -> Stake {
  proved require is_scaled_outlook(pool, outlook, scales)
  proved require team < pool.teams.count() and prizes.are_for(pool, round)
  claim result.is_for(pool, round, team, whole_of(outlook, prizes))

  proof unfold is_scaled_outlook(pool, outlook, scales)
  spec part = part_before(pool.bracket, round + 1, team)
  proof unfold worth(pool, round, team)
  prove Ratio.whole(0).amounts_to(0, whole_of(outlook, prizes))
  at = outlook.find_last_match(team, round + 1) else return Stake {}
  found = outlook.matches[at]
  if found.round != round { return Stake {} }
  prove part.has(team) and are_odds_of(found.winner, part, pool.estimates)
  prove has_lost(part, team)
    or (still_in(part).find(team) is some(i) and found.winner.shares[i].team == team)
  place = found.winner.find(team) else return Stake {}

  points = expected_points(found.pairings, pool, prizes, proof_only(round), team)
  proof scaled(
    worth(pool, round, team),
    points.value(),
    bottom_of(found.pairings),
    prizes.parts.value(),
    scales[at].value(),
  )
  Stake {
    points: points.mul(scales[at]),
    chance: Fraction { top: found.winner.shares[place].weight, bottom: found.winner.whole },
  }
}

// The result is out of the pairings' bottom times the parts in a point.
fn expected_points(
  pairings: Pairings,
  pool: Pool,
  prizes: Prizes,
  round: ProofOnly<Round>,
  team: Team,
) -> Nat {
  proved require prizes.are_for(pool, round) and can_win(pool.bracket, round, team)
  proved require part_before(pool.bracket, round + 1, team) is :winner_of(decider)
    and are_pairings_of(pairings, decider, pool.estimates)
  claim worth(pool, round, team)
    .amounts_to(result.value(), bottom_of(pairings) * prizes.parts.value())

  is_upper = pairings.upper.odds.find(team) is not none
  half = if is_upper { pairings.upper } else { pairings.lower }
  rivals = if is_upper { pairings.lower.odds } else { pairings.upper.odds }
  i = half.odds.find(team) else panic("a team that can win a match can get there")
  earnings = List.filled_by(rivals.shares.size, j => {
    half.wins[i][j].mul(prizes.award(seed_gap(pool, team, rivals.shares[j].team)))
  })

  prove bottom_of(pairings)
    == half.odds.whole.value() * rivals.whole.value() * pairings.whole.value()
  proof points_are_right(pool, prizes, round, half, rivals, pairings.whole.value(), i, earnings)
  half.odds.shares[i].weight.mul(rivals.weigh(earnings))
}

fn Prizes.new(rules: Rules, parts: Nat) -> Prizes {
  claim result.parts == parts
  claim if parts.value() > 0 { result.are_from(rules) }

  points = rules.points else panic("every round has points by now")
  Prizes {
    points: points.top_over(parts),
    upset: rules.upset.top_over(parts),
    per_seed: rules.per_seed.top_over(parts),
    parts: proof_only(parts),
  }
}

// How many places the winner was seeded below the loser. A pool without seeds has no upsets.
fn seed_gap(pool: Pool, winner: Team, loser: Team) -> Int {
  match (pool.teams.listings[winner].seed, pool.teams.listings[loser].seed) {
    (some(winner_seed), some(loser_seed)) => winner_seed - loser_seed
    else => 0
  }
}

fn Prizes.award(self, seed_gap: Int) -> Nat {
  if seed_gap <= 0 { return @points }
  @points.add(@upset).add(@per_seed.mul(nat(seed_gap)))
}
