// Exact arithmetic on fractions, as it's taught in school. Only claims use it.

pub spec data Ratio { top: Int, bottom: Int } where bottom > 0

pub spec fn Ratio.whole(n: Int) -> Ratio { Ratio { top: n, bottom: 1 } }

// This has the same value as `top / bottom`.
pub spec fn Ratio.amounts_to(self, top: Int, bottom: Int) -> Bool {
  opaque

  claim if result { bottom > 0 }

  bottom > 0 and @top * bottom == top * @bottom
}

pub spec fn Ratio.is_at_most(self, other: Ratio) -> Bool {
  @top * other.bottom <= other.top * @bottom
}

pub spec fn Ratio.plus(self, other: Ratio) -> Ratio {
  opaque

  Ratio { top: @top * other.bottom + other.top * @bottom, bottom: @bottom * other.bottom }
}

pub spec fn Ratio.times(self, other: Ratio) -> Ratio {
  opaque

  Ratio { top: @top * other.top, bottom: @bottom * other.bottom }
}

// One minus this.
pub spec fn Ratio.complement(self) -> Ratio { Ratio { top: @bottom - @top, bottom: @bottom } }

pub spec fn sum(terms: [Ratio]) -> Ratio {
  opaque

  last = terms.last() else return Ratio.whole(0)
  sum(terms[..terms.size - 1]).plus(last)
}

// The code keeps whole numbers over a shared bottom. These lemmas tie its steps to those above.

pub proof fn is_itself(a: Ratio) { claim a.amounts_to(a.top, a.bottom) }

pub proof fn add(a: Ratio, b: Ratio, a_top: Int, b_top: Int, bottom: Int) {
  require a.amounts_to(a_top, bottom), b.amounts_to(b_top, bottom)
  claim a.plus(b).amounts_to(a_top + b_top, bottom)

  prove a.top * bottom == a_top * a.bottom and b.top * bottom == b_top * b.bottom
  prove (a.top * b.bottom + b.top * a.bottom) * bottom == (a_top + b_top) * (a.bottom * b.bottom)
}

pub proof fn multiply(a: Ratio, a_top: Int, a_bottom: Int, b: Ratio, b_top: Int, b_bottom: Int) {
  require a.amounts_to(a_top, a_bottom), b.amounts_to(b_top, b_bottom)
  claim a.times(b).amounts_to(a_top * b_top, a_bottom * b_bottom)

  prove a.top * a_bottom == a_top * a.bottom and b.top * b_bottom == b_top * b.bottom
  prove (a.top * b.top) * (a_bottom * b_bottom) == (a_top * b_top) * (a.bottom * b.bottom)
}

pub proof fn rewrite(a: Ratio, top: Int, bottom: Int, new_top: Int, new_bottom: Int) {
  require a.amounts_to(top, bottom), new_bottom > 0, top * new_bottom == new_top * bottom
  claim a.amounts_to(new_top, new_bottom)

  prove a.top * bottom == top * a.bottom
  prove (a.top * new_bottom) * bottom == (new_top * a.bottom) * bottom
  prove a.top * new_bottom == new_top * a.bottom
}

pub proof fn add_up(terms: [Ratio], tops: [Int], bottom: Int) {
  require bottom > 0, terms.size == tops.size
  require every i, term in terms { term.amounts_to(tops[i], bottom) }
  decreases terms.size
  claim sum(terms).amounts_to(tops.sum(), bottom)

  unfold sum(terms)
  if terms.size > 0 {
    n = terms.size - 1
    add_up(terms[..n], tops[..n], bottom)
    add(sum(terms[..n]), terms[n], tops[..n].sum(), tops[n], bottom)
    prove tops.sum() == tops[..n].sum() + tops[n]
  }
}

pub proof fn compare(a: Ratio, b: Ratio, a_top: Int, b_top: Int, bottom: Int) {
  require a.amounts_to(a_top, bottom), b.amounts_to(b_top, bottom), a_top <= b_top
  claim a.is_at_most(b)

  prove a.top * bottom == a_top * a.bottom and b.top * bottom == b_top * b.bottom
  prove a_top * (a.bottom * b.bottom) <= b_top * (a.bottom * b.bottom)
  prove (a.top * b.bottom) * bottom <= (b.top * a.bottom) * bottom
}
