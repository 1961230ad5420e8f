// Why the formula for a series gives the same chance as playing out every game. One game is won in
// `wins` ways and lost in `loses` ways, so a series has a bottom that's a power of their sum.
part of series

// The top of `played_out`, over a bottom that has a factor for each game that may be left.
spec fn ways(wins: Int, loses: Int, needs: Int, rival_needs: Int) -> Int {
  decreases needs + rival_needs

  if needs <= 0 { return (wins + loses).power(rival_needs - 1) }
  if rival_needs <= 0 { return 0 }
  wins * ways(wins, loses, needs - 1, rival_needs)
    + loses * ways(wins, loses, needs, rival_needs - 1)
}

proof fn ways_are_played_out(game: Ratio, needs: Int, rival_needs: Int) {
  require needs >= 0, rival_needs >= 0, needs + rival_needs >= 1
  decreases needs + rival_needs

  spec wins = game.top
  spec loses = game.bottom - game.top
  claim played_out(game, needs, rival_needs)
    .amounts_to(ways(wins, loses, needs, rival_needs), game.bottom.power(needs + rival_needs - 1))

  unfold played_out(game, needs, rival_needs)
  if needs > 0 and rival_needs > 0 {
    ways_are_played_out(game, needs - 1, rival_needs)
    ways_are_played_out(game, needs, rival_needs - 1)
    after_win = played_out(game, needs - 1, rival_needs)
    after_loss = played_out(game, needs, rival_needs - 1)
    win_ways = ways(wins, loses, needs - 1, rival_needs)
    loss_ways = ways(wins, loses, needs, rival_needs - 1)
    bottom = game.bottom.power(needs + rival_needs - 2)

    // Winning the next game and losing it each add one factor to the bottom.
    ratio.multiply(game, wins, game.bottom, after_win, win_ways, bottom)
    ratio.multiply(game.complement(), loses, game.bottom, after_loss, loss_ways, bottom)
  }
}

proof fn someone_wins(wins: Int, loses: Int, needs: Int, rival_needs: Int) {
  require wins >= 0, loses >= 0, needs >= 0, rival_needs >= 0, needs + rival_needs >= 1
  decreases needs + rival_needs
  claim ways(wins, loses, needs, rival_needs) + ways(loses, wins, rival_needs, needs)
    == (wins + loses).power(needs + rival_needs - 1)
  claim ways(loses, wins, rival_needs, needs) >= 0

  if needs > 0 and rival_needs > 0 {
    someone_wins(wins, loses, needs - 1, rival_needs)
    someone_wins(wins, loses, needs, rival_needs - 1)
  }
}

// The ways to lose `losses` games before the last win, as in Pascal's triangle.
spec fn term_for(loses: Int, needs: Int, losses: Int) -> Int {
  decreases needs + losses

  if losses <= 0 { return 1 }
  if needs <= 0 { return 0 }
  term_for(loses, needs - 1, losses) + loses * term_for(loses, needs, losses - 1)
}

// Each term follows from the one before it, by a division that leaves nothing over.
proof fn next_term(loses: Int, needs: Int, losses: Int) {
  require needs >= 0, losses >= 1
  decreases needs + losses
  claim term_for(loses, needs, losses) * losses
    == term_for(loses, needs, losses - 1) * loses * (needs - 1 + losses)

  if needs > 0 {
    next_term(loses, needs - 1, losses)
    if losses > 1 { next_term(loses, needs, losses - 1) }
  }
}

spec fn total_for(wins: Int, loses: Int, needs: Int, terms: Int) -> Int {
  decreases terms

  if terms <= 0 { return 0 }
  total_for(wins, loses, needs, terms - 1) * (wins + loses) + term_for(loses, needs, terms - 1)
}

proof fn total_splits(wins: Int, loses: Int, needs: Int, terms: Int) {
  require needs >= 1, terms >= 1
  decreases terms
  claim total_for(wins, loses, needs, terms)
    == total_for(wins, loses, needs - 1, terms) + loses * total_for(wins, loses, needs, terms - 1)

  if terms > 1 { total_splits(wins, loses, needs, terms - 1) }
}

proof fn total_counts_ways(wins: Int, loses: Int, needs: Int, rival_needs: Int) {
  require needs >= 0, rival_needs >= 0, needs + rival_needs >= 1
  decreases needs + rival_needs
  claim ways(wins, loses, needs, rival_needs)
    == total_for(wins, loses, needs, rival_needs) * wins.power(needs)

  if needs > 0 and rival_needs > 0 {
    total_counts_ways(wins, loses, needs - 1, rival_needs)
    total_counts_ways(wins, loses, needs, rival_needs - 1)
    total_splits(wins, loses, needs, rival_needs)
  } else if rival_needs > 1 {
    total_counts_ways(wins, loses, 0, rival_needs - 1)
  }
}

// The library's `Nat.pow` is claimed in terms of its own word for a power.
proof fn same_power(base: Int, n: Int) {
  decreases n
  claim big.power(base, n) == base.power(n)
}

proof fn formula_is_right(game: Ratio, needs: Int, rival_needs: Int) {
  require 0 <= game.top <= game.bottom, needs >= 1, rival_needs >= 1

  spec loses = game.bottom - game.top
  spec top = total_for(game.top, loses, needs, rival_needs) * big.power(game.top, needs)
  spec bottom = big.power(game.bottom, needs + rival_needs - 1)
  claim played_out(game, needs, rival_needs).amounts_to(top, bottom)
  claim played_out(game.complement(), rival_needs, needs).amounts_to(bottom - top, bottom)
  claim top <= bottom

  same_power(game.top, needs)
  total_counts_ways(game.top, loses, needs, rival_needs)
  someone_wins(game.top, loses, needs, rival_needs)
  ways_are_played_out(game, needs, rival_needs)

  // The same series, as the rival sees it.
  ways_are_played_out(game.complement(), rival_needs, needs)
}
