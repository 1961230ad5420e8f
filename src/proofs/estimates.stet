// Why each chance in the table is kept: a draft only ever gains chances.
part of estimates

spec fn Draft.known(self, later: Int, earlier: Int) -> Fraction? {
  row = try @against_earlier.get(later)
  try row.get(earlier)
}

spec fn Draft.extends(self, before: Draft) -> Bool {
  every later, row in before.against_earlier {
    every earlier, chance in row { chance is none or @known(later, earlier) == chance }
  }
}

spec fn Draft.has(self, entry: Entry) -> Bool {
  stored = @known(max(entry.team, entry.rival), min(entry.team, entry.rival)) else return false
  entry.chance.is_exactly(
    if entry.team > entry.rival { stored.value() } else { stored.value().complement() }
  )
}

spec fn Draft.has_row(self, teams: Teams, header: Row, row: Row, columns: Int) -> Bool {
  every column in 0..columns {
    if entry_at(teams, header, row, column) is some(entry) { @has(entry) }
  }
}
