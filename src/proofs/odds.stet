// Why a match's chances add up to one: each pairing's chance goes to one team or the other.
part of odds

// The weight of upper team i meeting lower team j, and losing.
spec fn lower_win(pairings: Pairings, i: Int, j: Int) -> Int {
  if not (0 <= i < pairings.upper.wins.size and 0 <= j < pairings.lower.wins.size) { return 0 }

  pairings.lower.odds.shares[j].weight.value()
    * (pairings.upper.odds.shares[i].weight.value() * pairings.lower.wins[j][i].value())
}

spec fn losing_weight(pairings: Pairings, i: Int, count: Int) -> Int {
  range_list(0, count).sum(j => lower_win(pairings, i, j))
}

// Upper team i either beats or loses to each of the first `count` lower teams.
proof fn wins_or_loses(pairings: Pairings, i: Int, count: Int) {
  require 0 <= i < pairings.upper.wins.size, 0 <= count <= pairings.lower.wins.size
  decreases count

  spec weight = pairings.upper.odds.shares[i].weight.value()
  spec rivals = pairings.lower.odds.shares
  claim weight * weighed(rivals, pairings.upper.wins[i], count) + losing_weight(pairings, i, count)
    == weight * total(rivals[..count]) * pairings.whole.value()

  if count > 0 {
    wins_or_loses(pairings, i, count - 1)
    j = count - 1
    prove losing_weight(pairings, i, count)
      == losing_weight(pairings, i, j) + lower_win(pairings, i, j)
    prove weighed(rivals, pairings.upper.wins[i], count)
      == weighed(rivals, pairings.upper.wins[i], j)
        + rivals[j].weight.value() * pairings.upper.wins[i][j].value()
  }
}

// The lower half's wins, counted by the upper team that loses.
proof fn wins_are_losses(pairings: Pairings) {
  spec uppers = range_list(0, pairings.upper.wins.size)
  spec lowers = range_list(0, pairings.lower.wins.size)
  claim half_weight(pairings.lower, pairings.upper.odds)
    == uppers.sum(i => losing_weight(pairings, i, lowers.size))

  prove every j in lowers {
    winning_weight(pairings.lower, pairings.upper.odds, j)
      == uppers.sum(i => lower_win(pairings, i, j))
  } by {
    sum_scaled(
      uppers,
      pairings.lower.odds.shares[j].weight.value(),
      i => pairings.upper.odds.shares[i].weight.value() * pairings.lower.wins[j][i].value(),
      i => lower_win(pairings, i, j),
    )
  }

  sum_by_rows_or_columns(
    uppers,
    lowers,
    (i, j) => lower_win(pairings, i, j),
    i => losing_weight(pairings, i, lowers.size),
    j => winning_weight(pairings.lower, pairings.upper.odds, j),
  )
}

// Each of the first `count` upper teams wins or loses the match whenever it gets there.
proof fn all_win_or_lose(pairings: Pairings, count: Int) {
  require 0 <= count <= pairings.upper.wins.size
  decreases count

  spec rivals = pairings.lower.odds
  claim range_list(0, count).sum(i => winning_weight(pairings.upper, rivals, i))
      + range_list(0, count).sum(i => losing_weight(pairings, i, rivals.shares.size))
    == total(pairings.upper.odds.shares[..count]) * rivals.whole.value() * pairings.whole.value()

  if count > 0 {
    all_win_or_lose(pairings, count - 1)
    wins_or_loses(pairings, count - 1, rivals.shares.size)
    shares = pairings.upper.odds.shares
    prove total(shares[..count]) == total(shares[..count - 1]) + shares[count - 1].weight.value()
    prove total(rivals.shares[..rivals.shares.size]) == rivals.whole.value()
  }
}

proof fn nothing_is_lost(pairings: Pairings) {
  claim half_weight(pairings.upper, pairings.lower.odds)
      + half_weight(pairings.lower, pairings.upper.odds)
    == pairings.upper.odds.whole.value() * pairings.lower.odds.whole.value()
      * pairings.whole.value()

  wins_are_losses(pairings)
  all_win_or_lose(pairings, pairings.upper.wins.size)
}

// Adding up team by team misses no share, and counts none twice.
pub proof fn adds_up_by_team(shares: [Share], first: Int, end: Int) {
  require every share in shares { first <= share.team < end }
  claim range_list(first, end).sum(team => weight_of(shares, team)) == total(shares)

  prove every share in shares {
    range_list(first, end).sum(team => if share.team == team { share.weight.value() } else { 0 })
      == share.weight.value()
  } by {
    counted_once(share, first, end)
  }

  sum_by_rows_or_columns(
    range_list(first, end),
    shares,
    (team, share) => if share.team == team { share.weight.value() } else { 0 },
    team => weight_of(shares, team),
    share => share.weight.value(),
  )
}

proof fn counted_once(share: Share, first: Int, end: Int) {
  decreases end - first
  claim range_list(first, end)
      .sum(team => if share.team == team { share.weight.value() } else { 0 })
    == if first <= share.team < end { share.weight.value() } else { 0 }

  if first < end { counted_once(share, first, end - 1) }
}

// Weighing some amounts adds up fractions that have those products for their tops.
pub proof fn weighing_adds_up(
  terms: [Ratio],
  factor: Int,
  shares: [Share],
  amounts: [Nat],
  bottom: Int,
) {
  require bottom > 0, terms.size == shares.size, amounts.size == shares.size
  require every j, term in terms {
    term.amounts_to(factor * shares[j].weight.value() * amounts[j].value(), bottom)
  }

  claim ratio.sum(terms).amounts_to(factor * weighed(shares, amounts, shares.size), bottom)

  places = range_list(0, shares.size)
  tops = places.map(j => factor * shares[j].weight.value() * amounts[j].value())
  ratio.add_up(terms, tops, bottom)
  sum_scaled(
    places,
    factor,
    j => shares[j].weight.value() * amounts[j].value(),
    j => factor * shares[j].weight.value() * amounts[j].value(),
  )
}
