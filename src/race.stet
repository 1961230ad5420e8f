// Who wins the pool. This plays out every way of finishing, so each match that's left doubles its
// time.
part proofs/race

import big { Nat }
import ./bracket { Bracket, Fixture, are_playing, is_finish_of, played }
import ./card { Card, points_are_kept }
import ./fraction { Fraction, nat }
import ./pool { Pool }
import ./series
import ./stakes { Stakes }

// For each set of entrants that can finish first together, the weight of the ways in which they do.
// A tie is shared out just once, at the end, since hundreds of entrants may be in it.
type Tally { by_leaders: Map<List<Size>, Nat> = Map() }

// The chances have one bottom, and their tops add up to it.
pub spec fn add_up_to_one(chances: [Fraction?]) -> Bool {
  total = chances.sum(won => won?.top.value() else 0)
  total > 0 and every won in chances {
    if won is some(chance) { chance.bottom.value() == total }
  }
}

// Returns each entrant's chance of winning, or none if no way of finishing leaves them first.
pub fn chances(pool: Pool, stakes: Stakes, cards: [Card]) -> List<Fraction?> {
  require cards.size > 0
  proved require stakes.whole.value() > 0
  claim result.size == cards.size and add_up_to_one(result)
  claim every entrant, won in result {
    (won is not none) == can_lead(entrant, pool.bracket, cards, pool, stakes)
  }

  var tally = Tally {}
  scores = cards.map(card => card.points(pool.bracket, pool, stakes))

  // The stakes' whole has a factor for each match that's left, which each of its chances divides.
  tally.play_out(pool.bracket, scores, stakes.whole, pool, stakes, cards)
  tally.share_out(cards.size, stakes.whole)
}

// Adds each way to finish this bracket, which has given these scores and has this weight.
fn Tally.play_out(
  edit self,
  so_far: Bracket,
  scores: [Nat],
  weight: Nat,
  pool: Pool,
  stakes: Stakes,
  cards: [Card],
) {
  proved require are_scores_of(scores, so_far, cards, pool, stakes)
  claim @weight() == (old self).weight() + weight.value()
  claim every entrant in 0..cards.size {
    @has(entrant) == ((old self).has(entrant) or can_lead(entrant, so_far, cards, pool, stakes))
  }

  next = so_far.next_fixture() else {
    proof leaders_are_final(so_far, cards, pool, stakes)
    edit sum = @by_leaders.get_or_insert(leaders(scores), nat(0))
    sum = sum.add(weight)
    return
  }

  game = pool.estimates.chance(next.above, next.below)
  upper_weight = series.win_chance(game, next.upper_needs, next.lower_needs).top_over(weight)
  lower_weight = weight.checked_sub(upper_weight) else panic("a chance is at most one")

  proof either_result_will_do(so_far, next, cards, pool, stakes)
  (after_upper, upper_scores) = decide(so_far, scores, next, true, pool, stakes, cards)
  @play_out(after_upper, upper_scores, upper_weight, pool, stakes, cards)
  (after_lower, lower_scores) = decide(so_far, scores, next, false, pool, stakes, cards)
  @play_out(after_lower, lower_scores, lower_weight, pool, stakes, cards)
}

// Returns the bracket and the scores once a fixture is over.
fn decide(
  so_far: Bracket,
  scores: [Nat],
  next: Fixture,
  upper_wins: Bool,
  pool: Pool,
  stakes: Stakes,
  cards: [Card],
) -> (Bracket, List<Nat>) {
  proved require next.is_in(so_far) and are_scores_of(scores, so_far, cards, pool, stakes)
  claim result.0 == played(so_far, next.result(upper_wins))
  claim are_scores_of(result.1, result.0, cards, pool, stakes)

  real = next.result(upper_wins)
  var after = so_far
  _ = after.record(real) catch _ { panic("a fixture's teams are playing each other") }

  award = stakes.award(pool, next.round, real.winner, real.loser)
  later = List.filled_by(scores.size, entrant => {
    score = scores[entrant]
    if cards[entrant].backs(next.round, real.winner) { score.add(award) } else { score }
  })

  prove every entrant, card in cards {
    later[entrant].value() == card.total(after, pool, stakes)
  } by {
    result_adds_its_award(card, so_far, next, upper_wins, pool, stakes)
  }

  (after, later)
}

// The entrants who have the highest score.
fn leaders(scores: [Nat]) -> List<Size> {
  claim every entrant, score in scores {
    result.has(entrant) == every other in scores { other.value() <= score.value() }
  }

  var found = List<Size>()
  for entrant, score in scores {
    invariant found.is_empty() == (entrant == 0)
    invariant every leader in found {
      leader < entrant and scores[leader].value() == scores[found[0]].value()
    }

    invariant every at in 0..entrant {
      scores[at].value() <= scores[found[0]].value()
        and (found.has(at) or scores[at].value() < scores[found[0]].value())
    }

    order = if found.is_empty() { 1 } else { score.compare(scores[found[0]]) }
    if order > 0 { found.clear() }
    if order >= 0 { found.push(entrant) }
  }

  found
}

fn Tally.share_out(self, entrants: Size, whole: Nat) -> List<Fraction?> {
  proved require @weight() == whole.value() and whole.value() > 0
  claim result.size == entrants and add_up_to_one(result)
  claim every entrant, won in result { (won is not none) == @has(entrant) }

  ties = @by_leaders.entry_list()
  var shares = nat(1)
  for tie in ties {
    invariant shares.value() > 0

    shares = Fraction(1, tie.key.size).common_bottom(shares)
  }

  var tops = List<Nat?>.filled(entrants, none)
  for at, tie in ties {
    invariant tops.size == entrants
    invariant sum_of(tops) == shares.value() * ties[..at].sum(done => done.value.value())
    invariant every entrant, top in tops {
      (top is not none) == any done in ties[..at] { done.key.has(entrant) }
    }

    each_part = Fraction(1, tie.key.size).top_over(shares)
    prove tie.key.size * (tie.value.value() * each_part.value())
      == shares.value() * tie.value.value()
    pay(edit tops, tie.key, tie.value.mul(each_part))
  }

  prove sum_of(tops) == shares.value() * whole.value()
  bottom = whole.mul(shares)
  tops.map(won => won.map(top => Fraction { top, bottom }))
}

fn pay(edit tops: List<Nat?>, tied: [Size], share: Nat) {
  claim tops.size == (old tops).size
  claim sum_of(tops) == sum_of(old tops) + tied.size * share.value()
  claim every entrant, top in tops {
    (top is not none) == ((old tops)[entrant] is not none or tied.has(entrant))
  }

  for entrant in tied { tops[entrant] = share.add(tops[entrant] else nat(0)) }
}
