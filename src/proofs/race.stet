// Why playing out the fixtures in turn comes to every way of finishing, with its right scores.
part of race

spec fn are_scores_of(
  scores: [Nat],
  bracket: Bracket,
  cards: [Card],
  pool: Pool,
  stakes: Stakes,
) -> Bool {
  scores.size == cards.size and every entrant, card in cards {
    scores[entrant].value() == card.total(bracket, pool, stakes)
  }
}

pub spec fn leads(
  entrant: Int,
  finish: Bracket,
  cards: [Card],
  pool: Pool,
  stakes: Stakes,
) -> Bool {
  own = cards.get(entrant) else return false
  every other in cards {
    other.total(finish, pool, stakes) <= own.total(finish, pool, stakes)
  }
}

pub spec fn can_lead(
  entrant: Int,
  start: Bracket,
  cards: [Card],
  pool: Pool,
  stakes: Stakes,
) -> Bool {
  opaque

  any finish: Bracket {
    is_finish_of(finish, start) and leads(entrant, finish, cards, pool, stakes)
  }
}

spec fn Tally.weight(self) -> Int { @by_leaders.values().sum(weight => weight.value()) }

spec fn Tally.has(self, entrant: Size) -> Bool {
  any tied, _ in @by_leaders { tied.has(entrant) }
}

spec fn sum_of(tops: [Nat?]) -> Int { tops.sum(top => top?.value() else 0) }

proof fn leaders_are_final(so_far: Bracket, cards: [Card], pool: Pool, stakes: Stakes) {
  require so_far.winner() is not none
  claim every entrant in 0..cards.size {
    can_lead(entrant, so_far, cards, pool, stakes) == leads(entrant, so_far, cards, pool, stakes)
  }

  bracket.is_its_own_finish(so_far)
  prove every finish: Bracket {
    if is_finish_of(finish, so_far) {
      every own in cards {
        own.total(finish, pool, stakes) == own.total(so_far, pool, stakes)
      }
    }
  } by {
    prove every own in cards {
      own.total(finish, pool, stakes) == own.total(so_far, pool, stakes)
    } by {
      points_are_kept(own, finish, so_far, pool, stakes)
    }
  }
}

proof fn either_result_will_do(
  start: Bracket,
  next: Fixture,
  cards: [Card],
  pool: Pool,
  stakes: Stakes,
) {
  require next.is_in(start)
  claim every entrant in 0..cards.size {
    can_lead(entrant, start, cards, pool, stakes)
      == (can_lead(entrant, played(start, next.result(true)), cards, pool, stakes)
        or can_lead(entrant, played(start, next.result(false)), cards, pool, stakes))
  }

  prove every finish: Bracket {
    is_finish_of(finish, start)
      == (is_finish_of(finish, played(start, next.result(true)))
        or is_finish_of(finish, played(start, next.result(false))))
  } by {
    bracket.fixture_splits_finishes(finish, start, next)
  }
}

proof fn result_adds_its_award(
  card: Card,
  start: Bracket,
  next: Fixture,
  upper_wins: Bool,
  pool: Pool,
  stakes: Stakes,
) {
  require next.is_in(start)

  spec real = next.result(upper_wins)
  claim card.total(played(start, real), pool, stakes)
    == card.total(start, pool, stakes)
      + card.gain(next.round, real.winner, real.loser, pool, stakes)

  if start is :winner_of(was) {
    if are_playing(was.upper, next.above, next.below) {
      result_adds_its_award(card, was.upper, next, upper_wins, pool, stakes)
    } else if are_playing(was.lower, next.above, next.below) {
      result_adds_its_award(card, was.lower, next, upper_wins, pool, stakes)
    }
  }
}
