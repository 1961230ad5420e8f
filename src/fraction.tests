fn chance(text: Str) -> Text? { parse_chance(text).map(found => found.exact()) }

test "a chance is read exactly, however it's written" {
  expect chance(each("0.625", ".625", "62.5%", "5/8", "10/16")) == "5/8"
  expect chance(each("1", "100%", "1.000")) == "1"
  expect chance(each("0", "0%", "0/7")) == "0"
  expect chance("0.1000000000000000000000001")
    == "1000000000000000000000001/10000000000000000000000000"
}

test "anything else isn't a chance" {
  text =
    each("", ".", "%", "60", "1.01", "101%", "3/2", "1/0", "0/0", "-0.5", "1e-3", "0.5.1", "5%%")
  expect chance(text) is none
}

test "rounding never makes a chance look impossible or certain" {
  expect Fraction(0, 9).percent() == "0%"
  expect Fraction(1, 1_000_000).percent() == "<0.1%"
  expect Fraction(1, 2000).percent() == "0.1%"
  expect Fraction(2, 3).percent() == "66.7%"
  expect Fraction(999_999, 1_000_000).percent() == ">99.9%"
  expect Fraction(9, 9).percent() == "100%"
}

expect Fraction(1, 200).decimal(2) == "0.01"
expect Fraction(12).decimal(2) == "12.00"
expect Fraction(3, 10).complement().exact() == "7/10"
expect Fraction(1, 6).common_bottom(nat(4)) == nat(12)

type Small = Int where 1 <= it <= 1000

test "a fraction keeps its value over a common bottom" (top: u8, bottom: Small, other: Small) {
  given = Fraction(top, bottom)
  whole = given.common_bottom(nat(other))
  expect whole == nat(bottom * other / bottom.gcd(other))
  expect Fraction { top: given.top_over(whole), bottom: whole }.compare(given) == 0
}
