// Why what holds of the cards' whole numbers holds of the scores in scoring.stet.
part of standings

proof fn finishes_are_between(line: Line, card: Card, picks: [Pick], pool: Pool, stakes: Stakes) {
  require card.is_for(picks), stakes.have_prizes_of(pool)
  require line.points.bottom == stakes.parts and line.most.bottom == stakes.parts
  require line.points.top.value() == card.total(pool.bracket, pool, stakes)
  require every finish: Bracket {
    if is_finish_of(finish, pool.bracket) {
      card.total(finish, pool, stakes) <= line.most.top.value()
    }
  }

  claim line.points.is_exactly(earned(pool, pool.bracket, picks))
  claim every finish: Bracket {
    if is_finish_of(finish, pool.bracket) {
      final = earned(pool, finish, picks)
      final.amounts_to(card.total(finish, pool, stakes), stakes.parts.value())
        and line.points.value().is_at_most(final)
        and final.is_at_most(line.most.value())
    }
  } by {
    total_is_earned(card, picks, finish, pool, stakes)
    points_are_kept(card, finish, pool.bracket, pool, stakes)
    final = earned(pool, finish, picks)
    top = card.total(finish, pool, stakes)
    ratio.compare(line.points.value(), final, line.points.top.value(), top, stakes.parts.value())
    ratio.compare(final, line.most.value(), top, line.most.top.value(), stakes.parts.value())
  }
}

spec fn are_cards_of(cards: [Card], pool: Pool) -> Bool {
  cards.size == pool.entries.size
    and every at, card in cards { card.is_for(pool.entries[at].picks) }
}

spec fn Win.top(self) -> Int {
  if self is :chance(chance) { chance.top.value() } else { 0 }
}

spec fn Win.is_out_of(self, bottom: Int) -> Bool {
  if self is :chance(chance) { chance.bottom.value() == bottom } else { true }
}

proof fn leader_is_first(entrant: Int, finish: Bracket, cards: [Card], pool: Pool, stakes: Stakes) {
  require are_cards_of(cards, pool), stakes.have_prizes_of(pool), 0 <= entrant < cards.size
  require is_finish_of(finish, pool.bracket)
  claim race.leads(entrant, finish, cards, pool, stakes) == is_first(pool, finish, entrant)

  own = earned(pool, finish, pool.entries[entrant].picks)
  own_top = cards[entrant].total(finish, pool, stakes)
  total_is_earned(cards[entrant], pool.entries[entrant].picks, finish, pool, stakes)
  prove every at, entry in pool.entries {
    earned(pool, finish, entry.picks).is_at_most(own)
      == (cards[at].total(finish, pool, stakes) <= own_top)
  } by {
    // Both scores are out of the same parts, so it's enough to compare their tops.
    total_is_earned(cards[at], entry.picks, finish, pool, stakes)
    top = cards[at].total(finish, pool, stakes)
    ratio.order(earned(pool, finish, entry.picks), own, top, own_top, stakes.parts.value())
  }
}

proof fn leaders_can_be_first(entrant: Int, cards: [Card], pool: Pool, stakes: Stakes) {
  require are_cards_of(cards, pool), stakes.have_prizes_of(pool), 0 <= entrant < cards.size
  claim race.can_lead(entrant, pool.bracket, cards, pool, stakes) == can_be_first(pool, entrant)

  prove every finish: Bracket {
    if is_finish_of(finish, pool.bracket) {
      race.leads(entrant, finish, cards, pool, stakes) == is_first(pool, finish, entrant)
    }
  } by {
    leader_is_first(entrant, finish, cards, pool, stakes)
  }
}
