// The chances of winning one match. They're whole numbers over one shared bottom, so nothing is
// rounded, and nothing has to be reduced until it's printed.
part proofs/odds

import big { Nat }
import ./bracket { Team }
import ./fraction { Fraction, nat }
import ./ratio { Ratio }

pub data Share { team: Team, weight: Nat }

// Who may come through a part of the bracket. A team that has no share has no chance.
pub type Odds { pub readonly shares: List<Share>, pub readonly whole: Nat }
  // The chances add up to exactly one.
  claim @whole.value() > 0 and total(@shares) == @whole.value()

pub spec fn total(shares: [Share]) -> Int { shares.sum(share => share.weight.value()) }

pub spec fn Odds.has(self, team: Team) -> Bool {
  any share in @shares { share.team == team }
}

pub fn Odds.certain(team: Team) -> Odds {
  claim result.shares is [share] and share.team == team and share.weight.value() == 1

  Odds { shares: [Share { team, weight: nat(1) }], whole: nat(1) }
}

pub fn Odds.chance(self, team: Team) -> Fraction {
  claim result.top.value() == weight_of(@shares, team) and result.bottom == @whole
  claim if not @has(team) { result.top.value() == 0 }

  var top = nat(0)
  for share in @shares {
    if share.team == team { top = top.add(share.weight) }
  }

  Fraction { top, bottom: @whole }
}

// Finds a team's share.
pub fn Odds.find(self, team: Team) -> Size? { @shares.find_where(share => share.team == team) }

pub spec fn weight_of(shares: [Share], team: Int) -> Int {
  shares.sum(share => if share.team == team { share.weight.value() } else { 0 })
}

// One half of a match: who may get there, and how each of them would do. `wins[i][j]` is for the
// team with share i here, against the one with share j in the other half.
pub data Half { odds: Odds, wins: List<List<Nat>> }

// Every pairing that a match may have. The halves' `wins` are chances out of `whole`.
pub type Pairings { pub readonly upper: Half, pub readonly lower: Half, pub readonly whole: Nat }
  claim @whole.value() > 0
  claim is_table(@upper.wins, @upper.odds.shares.size, @lower.odds.shares.size)
  claim is_table(@lower.wins, @lower.odds.shares.size, @upper.odds.shares.size)

  // One team or the other wins.
  claim every i in 0..@upper.wins.size {
    every j in 0..@lower.wins.size {
      @upper.wins[i][j].value() + @lower.wins[j][i].value() == @whole.value()
    }
  }

pub spec fn is_table(rows: [List<Nat>], height: Int, width: Int) -> Bool {
  rows.size == height and every row in rows { row.size == width }
}

// `chance` gives an upper team's chance of winning the match against a lower one.
pub fn Pairings.new(
  take upper: Odds,
  take lower: Odds,
  chance: pure fn(Team, Team) -> Fraction,
) -> Pairings {
  claim result.upper.odds == old upper and result.lower.odds == old lower
  claim every i, above in upper.shares {
    every j, below in lower.shares {
      given = chance(above.team, below.team)
      result.upper.wins[i][j].value() * given.bottom.value()
        == given.top.value() * result.whole.value()
    }
  }

  chances = upper.shares.map(above => lower.shares.map(below => chance(above.team, below.team)))
  var whole = nat(1)
  for row in chances {
    for each_chance in row { whole = each_chance.common_bottom(whole) }
  }

  upper_wins = chances.map(row => row.map(each_chance => each_chance.top_over(whole)))
  lower_wins = List.filled_by(lower.shares.size, j => upper_wins.map(row => {
    whole.checked_sub(row[j]) else panic("a chance is at most one")
  }))

  Pairings {
    upper: Half { odds: upper, wins: upper_wins },
    lower: Half { odds: lower, wins: lower_wins },
    whole,
  }
}

// The winner's odds list the upper half's teams and then the lower's, each with its weight.
pub spec fn Pairings.lead_to(self, winner: Odds) -> Bool {
  uppers = @upper.odds.shares.size
  winner.whole.value() == @upper.odds.whole.value() * @lower.odds.whole.value() * @whole.value()
    and winner.shares.size == uppers + @lower.odds.shares.size
    and every at, share in winner.shares {
      if at < uppers {
        share.team == @upper.odds.shares[at].team
          and share.weight.value() == winning_weight(@upper, @lower.odds, at)
      } else {
        share.team == @lower.odds.shares[at - uppers].team
          and share.weight.value() == winning_weight(@lower, @upper.odds, at - uppers)
      }
    }
}

// Works out who wins the match.
pub fn Pairings.winner(self) -> Odds {
  claim @lead_to(result)

  shares = advance(@upper, @lower.odds) + advance(@lower, @upper.odds)
  proof nothing_is_lost(self)
  Odds { shares, whole: @bottom() }
}

// The chance that two teams meet, and that one of them wins, is a whole number out of this.
pub fn Pairings.bottom(self) -> Nat { @upper.odds.whole.mul(@lower.odds.whole).mul(@whole) }

// A team wins if it gets to the match, and then beats whichever rival gets there too.
fn advance(half: Half, rivals: Odds) -> List<Share> {
  proved require is_table(half.wins, half.odds.shares.size, rivals.shares.size)
  claim result.size == half.odds.shares.size
  claim every i, share in result {
    share.team == half.odds.shares[i].team
      and share.weight.value() == winning_weight(half, rivals, i)
  }

  claim total(result) == half_weight(half, rivals)

  List.filled_by(half.odds.shares.size, i => {
    share = half.odds.shares[i]
    Share { team: share.team, weight: share.weight.mul(rivals.weigh(half.wins[i])) }
  })
}

// Adds up an amount for each team, times that team's weight.
pub fn Odds.weigh(self, amounts: [Nat]) -> Nat {
  require amounts.size == @shares.size
  claim result.value() == weighed(@shares, amounts, amounts.size)

  var sum = nat(0)
  for j, share in @shares {
    invariant sum.value() == weighed(@shares, amounts, j)

    sum = sum.add(share.weight.mul(amounts[j]))
  }

  sum
}

pub spec fn weighed(shares: [Share], amounts: [Nat], count: Int) -> Int {
  require count <= shares.size and count <= amounts.size

  range_list(0, count).sum(j => shares[j].weight.value() * amounts[j].value())
}

pub spec fn winning_weight(half: Half, rivals: Odds, i: Int) -> Int {
  if not is_table(half.wins, half.odds.shares.size, rivals.shares.size) { return 0 }
  if not (0 <= i < half.wins.size) { return 0 }

  half.odds.shares[i].weight.value() * weighed(rivals.shares, half.wins[i], rivals.shares.size)
}

spec fn half_weight(half: Half, rivals: Odds) -> Int {
  range_list(0, half.wins.size).sum(i => winning_weight(half, rivals, i))
}
