// Turns the chance of winning one game into the chance of winning a series.
part proofs/series

import big
import ./fraction { Fraction, divide_exactly, nat }
import ./ratio { Ratio }

// How many more games a team has to win.
pub type WinsNeeded = Size where it >= 1

// What a team's chance in a series is: it wins or loses the next game, and goes on from there.
pub spec fn played_out(game: Ratio, needs: Int, rival_needs: Int) -> Ratio {
  opaque

  decreases needs + rival_needs

  if needs <= 0 { return Ratio.whole(1) }
  if rival_needs <= 0 { return Ratio.whole(0) }
  after_win = played_out(game, needs - 1, rival_needs)
  after_loss = played_out(game, needs, rival_needs - 1)
  game.times(after_win).plus(game.complement().times(after_loss))
}

// Returns a team's chance of winning `needs` games before its rival wins `rival_needs`, if every
// game is independent and it has the chance `game` in each.
pub fn win_chance(game: Fraction, needs: WinsNeeded, rival_needs: WinsNeeded) -> Fraction {
  claim result.is_exactly(played_out(game.value(), needs, rival_needs))

  // The rival has all of the rest.
  claim played_out(game.value().complement(), rival_needs, needs)
    .amounts_to(result.bottom.value() - result.top.value(), result.bottom.value())
  claim result.top.value() <= result.bottom.value()

  // The team wins the last game, and loses some number of those before it. Each term is the number
  // of orders that those losses can come in, times the top of their chance.
  loses = game.complement().top
  var term = nat(1), total = nat(1)
  for losses in 1..rival_needs {
    invariant term.value() == term_for(loses.value(), needs, losses - 1)
    invariant total.value() == total_for(game.top.value(), loses.value(), needs, losses)

    proof next_term(loses.value(), needs, losses)
    term = divide_exactly(term.mul(loses).mul(nat(needs - 1 + losses)), nat(losses))
    prove term.value() == term_for(loses.value(), needs, losses)
    total = total.mul(game.bottom).add(term)
  }

  proof formula_is_right(game.value(), needs, rival_needs)
  Fraction { top: total.mul(game.top.pow(needs)), bottom: game.bottom.pow(needs + rival_needs - 1) }
}
