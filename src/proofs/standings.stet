// Why what holds of the cards' whole numbers holds of the scores in scoring.stet.
part of standings

proof fn finishes_are_between(
  standing: Standing,
  card: Card,
  picks: [Pick],
  pool: Pool,
  stakes: Stakes,
) {
  require card.is_for(picks), stakes.have_prizes_of(pool)
  require standing.points.bottom == stakes.parts and standing.most.bottom == stakes.parts
  require standing.points.top.value() == card.total(pool.bracket, pool, stakes)
  require every finish: Bracket {
    if is_finish_of(finish, pool.bracket) {
      card.total(finish, pool, stakes) <= standing.most.top.value()
    }
  }

  claim standing.points.is_exactly(earned(pool, pool.bracket, picks))
  claim every finish: Bracket {
    if is_finish_of(finish, pool.bracket) {
      final = earned(pool, finish, picks)
      final.amounts_to(card.total(finish, pool, stakes), stakes.parts.value())
        and standing.points.value().is_at_most(final)
        and final.is_at_most(standing.most.value())
    }
  } by {
    total_is_earned(card, picks, finish, pool, stakes)
    points_are_kept(card, finish, pool.bracket, pool, stakes)
    final = earned(pool, finish, picks)
    top = card.total(finish, pool, stakes)
    ratio.compare(
      standing.points.value(),
      final,
      standing.points.top.value(),
      top,
      stakes.parts.value(),
    )
    ratio.compare(
      final,
      standing.most.value(),
      top,
      standing.most.top.value(),
      stakes.parts.value(),
    )
  }
}

spec fn are_cards_of(cards: [Card], pool: Pool) -> Bool {
  cards.size == pool.entrants.size
    and every at, card in cards { card.is_for(pool.entrants[at].sheet.picks) }
}

spec fn Win.top(self) -> Int {
  if self is :chance(chance) { chance.top.value() } else { 0 }
}

spec fn Win.is_out_of(self, bottom: Int) -> Bool {
  if self is :chance(chance) { chance.bottom.value() == bottom } else { true }
}

proof fn leader_is_first(entrant: Int, finish: Bracket, cards: [Card], pool: Pool, stakes: Stakes) {
  require are_cards_of(cards, pool), stakes.have_prizes_of(pool), 0 <= entrant < cards.size
  require is_finish_of(finish, pool.bracket)
  claim race.leads(entrant, finish, cards, pool, stakes) == is_first(pool, finish, entrant)

  own = earned(pool, finish, pool.entrants[entrant].sheet.picks)
  own_top = cards[entrant].total(finish, pool, stakes)
  total_is_earned(cards[entrant], pool.entrants[entrant].sheet.picks, finish, pool, stakes)
  prove every at, other in pool.entrants {
    earned(pool, finish, other.sheet.picks).is_at_most(own)
      == (cards[at].total(finish, pool, stakes) <= own_top)
  } by {
    // Both scores are out of the same parts, so it's enough to compare their tops.
    total_is_earned(cards[at], other.sheet.picks, finish, pool, stakes)
    top = cards[at].total(finish, pool, stakes)
    ratio.order(earned(pool, finish, other.sheet.picks), own, top, own_top, stakes.parts.value())
  }
}

proof fn leaders_can_be_first(entrant: Int, cards: [Card], pool: Pool, stakes: Stakes) {
  require are_cards_of(cards, pool), stakes.have_prizes_of(pool), 0 <= entrant < cards.size
  claim race.can_lead(entrant, pool.bracket, cards, pool, stakes) == can_be_first(pool, entrant)

  prove every finish: Bracket {
    if is_finish_of(finish, pool.bracket) {
      race.leads(entrant, finish, cards, pool, stakes) == is_first(pool, finish, entrant)
    }
  } by {
    leader_is_first(entrant, finish, cards, pool, stakes)
  }
}
