// Exact fractions that are never negative, as people type and read them.
import big { Nat }
import ./ratio { Ratio }

// A fraction needn't be in lowest terms, so compare two of them with `compare`.
pub data Fraction { top: Nat, bottom: Nat } where not bottom.is_zero()

pub spec fn Fraction.value(self) -> Ratio { Ratio { top: @top.value(), bottom: @bottom.value() } }

pub spec fn Fraction.is_exactly(self, wanted: Ratio) -> Bool {
  wanted.amounts_to(@top.value(), @bottom.value())
}

pub fn nat(n: Int) -> Nat {
  require n >= 0
  claim result.value() == n

  Nat.from_u64(u64(n))
}

pub fn Fraction.new(top: Int, bottom: Int = 1) -> Fraction {
  Fraction { top: nat(top), bottom: nat(bottom) }
}

// Reads a number such as 2, 0.625 or 5/8.
pub fn parse(text: Str) -> Fraction? {
  if text.cut('/') is (above, some(below)) {
    top = try Nat.parse_decimal(above)
    bottom = try Nat.parse_decimal(below)
    return if bottom.is_zero() { none } else { Fraction { top, bottom } }
  }

  (units, after_point) = text.cut('.')
  places = after_point else ""
  Fraction { top: try Nat.parse_decimal("{units}{places}"), bottom: nat(10).pow(places.size) }
}

// Reads a number from 0 to 1, which may also be written as a percentage.
pub fn parse_chance(text: Str) -> Fraction? {
  var chance = try parse(text.trim_suffix("%"))
  if text.ends_with("%") { chance.bottom = chance.bottom.mul(nat(100)) }
  if chance.top.compare(chance.bottom) > 0 { none } else { chance }
}

// Returns -1, 0 or 1 if this is less than, equal to or more than `other`.
pub fn Fraction.compare(self, other: Fraction) -> Int {
  @top.mul(other.bottom).compare(other.top.mul(@bottom))
}

// The chance that something with this chance doesn't happen.
pub fn Fraction.complement(self) -> Fraction {
  top = @bottom.checked_sub(@top) else panic("a chance is at most one")
  Fraction { top, bottom: @bottom }
}

// Returns the least multiple of `whole` that this fraction's bottom divides.
pub fn Fraction.common_bottom(self, whole: Nat) -> Nat {
  claim if whole.value() > 0 { result.value() > 0 }

  // The remainder is taken first because `whole` may be far longer than the bottom.
  left_over = (whole.div_rem(@bottom) else panic("a bottom isn't zero")).remainder
  if left_over.is_zero() { return whole }
  whole.mul(divide_exactly(@bottom, @bottom.gcd(left_over)))
}

// Returns the top that this fraction has when it's written over `whole`, a multiple of its bottom.
pub fn Fraction.top_over(self, whole: Nat) -> Nat {
  claim result.value() * @bottom.value() == @top.value() * whole.value()

  @top.mul(divide_exactly(whole, @bottom))
}

pub fn divide_exactly(dividend: Nat, divisor: Nat) -> Nat {
  claim divisor.value() > 0 and result.value() * divisor.value() == dividend.value()

  division = dividend.div_rem(divisor) else panic("the divisor isn't zero")
  if not division.remainder.is_zero() { panic("the division leaves nothing over") }
  division.quotient
}

// Writes the fraction in lowest terms, such as 5/8 or 1.
pub fn Fraction.exact(self) -> Text {
  shared = @top.gcd(@bottom)
  top = divide_exactly(@top, shared)
  bottom = divide_exactly(@bottom, shared)
  if bottom == nat(1) { "{top}" } else { "{top}/{bottom}" }
}

// Writes the fraction with `places` digits after the point. A half is rounded up.
pub fn Fraction.decimal(self, places: Size) -> Text {
  scaled = @top.mul(nat(10).pow(places)).to_integer()
  rounded = scaled.div_rounded(@bottom.to_integer(), :half_up) else panic("a bottom isn't zero")
  digits = "{rounded}".pad_start(places + 1, '0')
  point = digits.size - places
  "{digits[..point]}.{digits[point..]}"
}

// Writes a chance as a percentage. Only what's impossible is 0%, and only what's certain is 100%.
pub fn Fraction.percent(self) -> Text {
  if @top.is_zero() { return "0%" }
  if @top == @bottom { return "100%" }

  rounded = Fraction { top: @top.mul(nat(100)), bottom: @bottom }.decimal(1)
  match rounded {
    "0.0" => "<0.1%"
    "100.0" => ">99.9%"
    else => "{rounded}%"
  }
}
