// Why what holds of the cards' whole numbers holds of the scores in scoring.stet.
part of standings

proof fn finishes_are_between(line: Line, card: Card, picks: [Pick], pool: Pool, stakes: Stakes) {
  require card.is_for(picks), stakes.have_prizes_of(pool)
  require line.points.bottom == stakes.parts and line.most.bottom == stakes.parts
  require line.points.top.value() == card.total(pool.bracket, pool, stakes)
  require every finish: Bracket {
    if is_finish_of(finish, pool.bracket) {
      card.total(finish, pool, stakes) <= line.most.top.value()
    }
  }

  claim line.points.is_exactly(earned(pool, pool.bracket, picks))
  claim every finish: Bracket {
    if is_finish_of(finish, pool.bracket) {
      final = earned(pool, finish, picks)
      final.amounts_to(card.total(finish, pool, stakes), stakes.parts.value())
        and line.points.value().is_at_most(final)
        and final.is_at_most(line.most.value())
    }
  } by {
    total_is_earned(card, picks, finish, pool, stakes)
    points_are_kept(card, finish, pool.bracket, pool, stakes)
    final = earned(pool, finish, picks)
    top = card.total(finish, pool, stakes)
    ratio.compare(line.points.value(), final, line.points.top.value(), top, stakes.parts.value())
    ratio.compare(final, line.most.value(), top, line.most.top.value(), stakes.parts.value())
  }

  total_is_earned(card, picks, pool.bracket, pool, stakes)
}
