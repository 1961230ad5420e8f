test "a longer series helps the favorite" {
  expect win_chance(Fraction(3, 5), 1, 1).exact() == "3/5"
  expect win_chance(Fraction(3, 5), 2, 2).exact() == "81/125"
  expect win_chance(Fraction(3, 5), 4, 4).decimal(6) == "0.710208"
}

expect win_chance(Fraction(1, 2), 4, 1).exact() == "1/16"
expect win_chance(Fraction(1, 2), 50, 50).exact() == "1/2"

// Plays out every order of wins and losses. Returns tenths to the power of the most games left.
fn by_each_game(tenths: Int, needs: Int, rival_needs: Int) -> Int {
  if rival_needs == 0 { return 0 }
  if needs == 0 { return 10.pow(rival_needs - 1) }
  tenths * by_each_game(tenths, needs - 1, rival_needs)
    + (10 - tenths) * by_each_game(tenths, needs, rival_needs - 1)
}

test "agrees with playing out every game, from any score" {
  for tenths in 0..=10 {
    for needs in 1..=5 {
      for rival_needs in 1..=5 {
        expected =
          Fraction(by_each_game(tenths, needs, rival_needs), 10.pow(needs + rival_needs - 1))
        expect win_chance(Fraction(tenths, 10), needs, rival_needs).compare(expected) == 0
      }
    }
  }
}
