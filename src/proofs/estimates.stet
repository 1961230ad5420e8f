// Why each chance in the table is kept: a draft only ever gains chances.
part of estimates

spec fn Draft.known(self, later: Team, earlier: Team) -> Fraction? {
  @against_earlier.get((later, earlier))
}

spec fn Draft.extends(self, before: Draft) -> Bool {
  every pair, chance in before.against_earlier { @against_earlier.get(pair) == chance }
}

spec fn Draft.has(self, entry: Entry) -> Bool {
  stored = @known(max(entry.team, entry.rival), min(entry.team, entry.rival)) else return false
  entry.chance.is_exactly(
    if entry.team > entry.rival { stored.value() } else { stored.value().complement() }
  )
}

spec fn Draft.has_row(self, teams: Teams, header: Row, row: Row, columns: Int) -> Bool {
  every column in 0..columns {
    if entry_at(teams, header, row, column) is some(entry) { @has(entry) }
  }
}

// A chance that's given twice may be written in two ways. Either does, for both of its teams.
proof fn equals_stand_in(one: Fraction, other: Fraction) {
  claim if one.compare(other) == 0 {
    other.is_exactly(one.value())
      and one.value()
        .complement()
        .amounts_to(other.bottom.value() - other.top.value(), other.bottom.value())
  }
}
