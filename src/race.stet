// Who wins the pool. This plays out every way of finishing, so each match that's left doubles its
// time.
import big { Nat }
import ./bracket { Bracket }
import ./card { Card }
import ./fraction { Fraction, nat }
import ./pool { Pool }
import ./series
import ./stakes { Stakes }

// For each set of entrants that can finish first together, the weight of the ways in which they do.
// A tie is shared out just once, at the end, since hundreds of entrants may be in it.
type Tally { by_leaders: Map<List<Size>, Nat> = Map() }

// Returns each entrant's chance of winning, or none if no way of finishing leaves them first.
pub fn chances(pool: Pool, stakes: Stakes, cards: [Card]) -> List<Fraction?> {
  require cards.size > 0

  var tally = Tally {}
  scores = cards.map(card => card.points(pool.bracket, pool, stakes))

  // The stakes' whole has a factor for each match that's left, which each of its chances divides.
  tally.play_out(pool.bracket, scores, stakes.whole, pool, stakes, cards)
  tally.share_out(cards.size, stakes.whole)
}

// Adds each way to finish this bracket, which has given these scores and has this weight.
fn Tally.play_out(
  edit self,
  so_far: Bracket,
  scores: [Nat],
  weight: Nat,
  pool: Pool,
  stakes: Stakes,
  cards: [Card],
) {
  next = so_far.next_fixture() else {
    edit sum = @by_leaders.get_or_insert(leaders(scores), nat(0))
    sum = sum.add(weight)
    return
  }

  game = pool.estimates.chance(next.above, next.below)
  upper_weight = series.win_chance(game, next.upper_needs, next.lower_needs).top_over(weight)
  lower_weight = weight.checked_sub(upper_weight) else panic("a chance is at most one")

  for upper_wins in [true, false] {
    real = next.result(upper_wins)
    var after = so_far
    _ = after.record(real) catch _ { panic("a fixture's teams are playing each other") }

    award = stakes.award(pool, next.round, real.winner, real.loser)
    later = List.filled_by(scores.size, entrant => {
      score = scores[entrant]
      if cards[entrant].backs(next.round, real.winner) { score.add(award) } else { score }
    })

    @play_out(
      after,
      later,
      if upper_wins { upper_weight } else { lower_weight },
      pool,
      stakes,
      cards,
    )
  }
}

// The entrants who have the highest score.
fn leaders(scores: [Nat]) -> List<Size> {
  var found = List<Size>()
  for entrant, score in scores {
    order = if found.is_empty() { 1 } else { score.compare(scores[found[0]]) }
    if order > 0 { found.clear() }
    if order >= 0 { found.push(entrant) }
  }

  found
}

fn Tally.share_out(self, entrants: Size, whole: Nat) -> List<Fraction?> {
  var shares = nat(1)
  for tied, _ in @by_leaders { shares = Fraction(1, tied.size).common_bottom(shares) }

  var tops = List<Nat?>.filled(entrants, none)
  for tied, weight in @by_leaders {
    share = weight.mul(Fraction(1, tied.size).top_over(shares))
    for entrant in tied { tops[entrant] = share.add(tops[entrant] else nat(0)) }
  }

  bottom = whole.mul(shares)
  tops.map(won => won.map(top => Fraction { top, bottom }))
}
