fn chances(odds: Odds) -> List<Text> { odds.shares.map(share => odds.chance(share.team).exact()) }

fn single_game(upper: Team, lower: Team, upper_wins: Fraction) -> Odds {
  Pairings(Odds.certain(upper), Odds.certain(lower), (_, _) => upper_wins).winner()
}

expect chances(single_game(0, 1, Fraction(3, 5))) == ["3/5", "2/5"]
expect chances(single_game(0, 1, Fraction(0))) == ["0", "1"]
expect Odds.certain(0).chance(1).exact() == "0"

test "a match weighs each rival by its chance of getting there" {
  rivals = single_game(1, 2, Fraction(1, 4))
  final = Pairings(Odds.certain(0), rivals, (_, rival) => Fraction(1, rival + 1))
  expect chances(final.winner()) == ["3/8", "1/8", "1/2"]
}
