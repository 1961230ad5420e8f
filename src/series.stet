// Turns the chance of winning one game into the chance of winning a series.
import ./fraction { Fraction, divide_exactly, nat }

// How many more games a team has to win.
pub type WinsNeeded = Size where it >= 1

// Returns a team's chance of winning `needs` games before its rival wins `rival_needs`, if every
// game is independent and it has the chance `game` in each.
pub fn win_chance(game: Fraction, needs: WinsNeeded, rival_needs: WinsNeeded) -> Fraction {
  // The team wins the last game, and loses some number of those before it. Each term is the number
  // of orders that those losses can come in, times the top of their chance.
  loses = game.complement().top
  var term = nat(1), total = nat(1)
  for losses in 1..rival_needs {
    term = divide_exactly(term.mul(loses).mul(nat(needs - 1 + losses)), nat(losses))
    total = total.mul(game.bottom).add(term)
  }

  Fraction { top: total.mul(game.top.pow(needs)), bottom: game.bottom.pow(needs + rival_needs - 1) }
}
