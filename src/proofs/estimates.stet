// Why each chance in the table is kept: a draft only ever gains chances.
part of estimates

spec fn Draft.known(self, later: Team, earlier: Team) -> Fraction? {
  @against_earlier.get((later, earlier))
}

spec fn Draft.extends(self, before: Draft) -> Bool {
  every pair, chance in before.against_earlier { @against_earlier.get(pair) == chance }
}

spec fn Draft.has(self, estimate: Estimate) -> Bool {
  stored =
    @known(max(estimate.team, estimate.rival), min(estimate.team, estimate.rival)) else return false
  estimate.chance.is_exactly(
    if estimate.team > estimate.rival { stored.value() } else { stored.value().complement() }
  )
}

spec fn Draft.has_row(self, teams: Teams, header: Row, row: Row, columns: Int) -> Bool {
  every column in 0..columns {
    if estimate_at(teams, header, row, column) is some(estimate) { @has(estimate) }
  }
}

// A chance that's given twice may be written in two ways. Either does, for both of its teams.
proof fn equals_stand_in(one: Fraction, other: Fraction) {
  claim if one.compare(other) == 0 {
    other.is_exactly(one.value())
      and one.value()
        .complement()
        .amounts_to(other.bottom.value() - other.top.value(), other.bottom.value())
  }
}
