// What each pick is expected to earn. That doesn't depend on a sheet's other picks, so a sheet's
// expected score is just their sum.
import big { Nat }
import ./bracket { Round, Team }
import ./forecast { Forecast, MatchOdds }
import ./fraction { Fraction, divide_exactly, nat }
import ./odds { Half, Odds }
import ./pool { Pool }
import ./sections { Mistake }

// The stake in picking a team to win its match in some round.
pub data Stake {
  points: Nat = Nat.zero(),  // expected, and out of the stakes' `whole`
  chance: Fraction? = none,  // of being right, or none if the results rule that out
}

pub data Stakes { by_round: List<List<Stake>>, whole: Nat }

pub fn Stakes.of(self, round: Round, team: Team) -> read Stake { @by_round[round][team] }

// A round's points and bonuses, as whole numbers of a part of a point that all rounds share.
data Prizes { points: Nat, upset: Nat, per_seed: Nat }

pub fn Stakes.new(pool: Pool) -> Stakes {
  var parts = nat(1)
  for rules in pool.rounds {
    points = rules.points
      else fail Mistake { message: "the picks need points for {rules.name}, in [rounds]" }
    for amount in [points, rules.upset, rules.per_seed] { parts = amount.common_bottom(parts) }
  }

  prizes = pool.rounds.map(rules => Prizes {
    points: (rules.points else panic("that was checked above")).top_over(parts),
    upset: rules.upset.top_over(parts),
    per_seed: rules.per_seed.top_over(parts),
  })

  outlook = Forecast(pool.bracket, pool.estimates)
  var by_round = List.filled(pool.rounds.size, List.filled(pool.teams.count(), Stake {}))
  for found in outlook.matches {
    // The title's bottom is the product of those of all the matches that aren't over.
    scale = divide_exactly(outlook.title.whole, found.winner.whole)
    for (team, points) in expected_points(found, pool, prizes[found.round]) {
      by_round[found.round][team].points = points.mul(scale)
    }

    for share in found.winner.shares {
      by_round[found.round][share.team].chance = Fraction {
        top: share.weight,
        bottom: found.winner.whole,
      }
    }
  }

  Stakes { by_round, whole: outlook.title.whole.mul(parts) }
}

fn expected_points(found: MatchOdds, pool: Pool, prizes: Prizes) -> List<(Team, Nat)> {
  expected_in_half(found.pairings.upper, found.pairings.lower.odds, pool, prizes)
    + expected_in_half(found.pairings.lower, found.pairings.upper.odds, pool, prizes)
}

fn expected_in_half(half: Half, rivals: Odds, pool: Pool, prizes: Prizes) -> List<(Team, Nat)> {
  List.filled_by(half.odds.shares.size, i => {
    share = half.odds.shares[i]
    earnings = List.filled_by(rivals.shares.size, j => {
      half.wins[i][j].mul(prizes.award(seed_gap(pool, share.team, rivals.shares[j].team)))
    })

    (share.team, share.weight.mul(rivals.weigh(earnings)))
  })
}

// How many places the winner was seeded below the loser. A pool without seeds has no upsets.
fn seed_gap(pool: Pool, winner: Team, loser: Team) -> Int {
  match (pool.teams.entrants[winner].seed, pool.teams.entrants[loser].seed) {
    (some(winner_seed), some(loser_seed)) => winner_seed - loser_seed
    else => 0
  }
}

fn Prizes.award(self, seed_gap: Int) -> Nat {
  if seed_gap <= 0 { return @points }
  @points.add(@upset).add(@per_seed.mul(nat(seed_gap)))
}
