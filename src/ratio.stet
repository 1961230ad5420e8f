// Exact arithmetic on fractions, as it's taught in school. Only claims use it.

pub spec data Ratio { top: Int, bottom: Int } where bottom > 0

pub spec fn Ratio.whole(n: Int) -> Ratio { Ratio { top: n, bottom: 1 } }

// This has the same value as `top / bottom`.
pub spec fn Ratio.amounts_to(self, top: Int, bottom: Int) -> Bool {
  opaque

  claim if result { bottom > 0 }

  bottom > 0 and @top * bottom == top * @bottom
}

pub spec fn Ratio.is_at_most(self, other: Ratio) -> Bool {
  @top * other.bottom <= other.top * @bottom
}

pub spec fn Ratio.equals(self, other: Ratio) -> Bool { @amounts_to(other.top, other.bottom) }

pub spec fn Ratio.plus(self, other: Ratio) -> Ratio {
  opaque

  Ratio { top: @top * other.bottom + other.top * @bottom, bottom: @bottom * other.bottom }
}

pub spec fn Ratio.times(self, other: Ratio) -> Ratio {
  opaque

  Ratio { top: @top * other.top, bottom: @bottom * other.bottom }
}

// One minus this.
pub spec fn Ratio.complement(self) -> Ratio { Ratio { top: @bottom - @top, bottom: @bottom } }

pub spec fn sum(terms: [Ratio]) -> Ratio {
  opaque

  last = terms.last() else return Ratio.whole(0)
  sum(terms[..terms.size - 1]).plus(last)
}

// The code keeps whole numbers over a shared bottom. These lemmas tie its steps to those above.

pub proof fn add(a: Ratio, b: Ratio, a_top: Int, b_top: Int, bottom: Int) {
  require a.amounts_to(a_top, bottom), b.amounts_to(b_top, bottom)
  claim a.plus(b).amounts_to(a_top + b_top, bottom)
}

pub proof fn subtract(a: Ratio, b: Ratio, a_top: Int, b_top: Int, bottom: Int) {
  require a.amounts_to(a_top, bottom), b.amounts_to(b_top, bottom)
  claim b.plus(Ratio { top: a_top - b_top, bottom }).equals(a)
}

pub proof fn multiply(a: Ratio, a_top: Int, a_bottom: Int, b: Ratio, b_top: Int, b_bottom: Int) {
  require a.amounts_to(a_top, a_bottom), b.amounts_to(b_top, b_bottom)
  claim a.times(b).amounts_to(a_top * b_top, a_bottom * b_bottom)
}

pub proof fn add_up(terms: [Ratio], tops: [Int], bottom: Int) {
  require bottom > 0, terms.size == tops.size
  require every i, term in terms { term.amounts_to(tops[i], bottom) }
  decreases terms.size
  claim sum(terms).amounts_to(tops.sum(), bottom)

  if terms.size > 0 {
    n = terms.size - 1
    add_up(terms[..n], tops[..n], bottom)

    // The last term is added to all those before it.
    add(sum(terms[..n]), terms[n], tops[..n].sum(), tops[n], bottom)
  }
}

pub proof fn compare(a: Ratio, b: Ratio, a_top: Int, b_top: Int, bottom: Int) {
  require a.amounts_to(a_top, bottom), b.amounts_to(b_top, bottom), a_top <= b_top
  claim a.is_at_most(b)
}

pub proof fn order(a: Ratio, b: Ratio, a_top: Int, b_top: Int, bottom: Int) {
  require a.amounts_to(a_top, bottom), b.amounts_to(b_top, bottom)
  claim a.is_at_most(b) == (a_top <= b_top)
}
