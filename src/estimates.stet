// Reads the [chances] section, a table of each team's chance of winning one game against each
// other.
part proofs/estimates

import ./bracket { Team }
import ./fraction { Fraction }
import ./ratio { Ratio }
import ./sections { Mistake, Row }
import ./teams { Teams }

// Each pair is stored once, so its two chances can't disagree. `against_earlier[team]` has that
// team's chance against each team with a lower number.
pub type Estimates { against_earlier: List<List<Fraction>> }

// A team's chance of winning one game against another.
pub spec fn Estimates.game(self, winner: Team, loser: Team) -> Ratio {
  row = @against_earlier.get(max(winner, loser)) else []
  stored = row.get(min(winner, loser))?.value() else Ratio.whole(0)
  if winner > loser { stored } else { stored.complement() }
}

pub fn Estimates.chance(self, winner: Team, loser: Team) -> Fraction {
  require winner != loser
  claim result.value() == @game(winner, loser)
  claim result.value().complement() == @game(loser, winner)

  if winner > loser {
    @against_earlier[winner][loser]
  } else {
    @against_earlier[loser][winner].complement()
  }
}

// The table while it's being read, by the later team and then the earlier. It has only the pairs
// that were given, which may be far fewer than the bracket needs.
type Draft { against_earlier: Map<(Team, Team), Fraction> = Map() }

// What one cell of the table says.
pub spec data Estimate { team: Team, rival: Team, chance: Fraction }

pub spec fn estimate_at(teams: Teams, header: Row, row: Row, column: Int) -> Estimate? {
  cell = try row.cells.get(column)
  if column == 0 or cell.is_empty() or cell == "-" { return none }
  team = try teams.find(row.cells[0])
  rival = try teams.find(try header.cells.get(column))
  if team == rival {
    none
  } else {
    Estimate { team, rival, chance: try fraction.parse_chance(cell) }
  }
}

// Each chance in the table is the one that's used for its row's team against its column's.
pub spec fn Estimates.follow(self, teams: Teams, rows: [Row]) -> Bool {
  every at in 1..rows.size {
    every column in 0..rows[at].cells.size {
      if estimate_at(teams, rows[0], rows[at], column) is some(estimate) {
        estimate.chance.is_exactly(@game(estimate.team, estimate.rival))
      }
    }
  }
}

// The first row names the columns. Each later one gives a team's chances against those teams.
pub fn read(rows: [Row], teams: Teams) -> Estimates {
  claim if succeeds { result.follow(teams, rows) }

  header = rows.first() else fail Mistake { message: "[chances] is missing or empty" }
  columns = header.cells[1..].map(name => teams.named_in(header, name))

  var draft = Draft {}
  for at in 1..rows.size {
    invariant every done in 1..at {
      draft.has_row(teams, header, rows[done], rows[done].cells.size)
    }

    draft.add_row(teams, header, columns, rows[at])
  }

  draft.finish(teams)
}

// Refuses a table that has a column or a row for "bye".
pub fn refuse_bye(rows: [Row]) {
  for at, row in rows {
    names = if at == 0 { row.cells[1..] } else { row.cells[..1] }
    for name in names {
      if teams.is_bye(name) { fail row.mistake(teams.unknown(name)) }
    }
  }
}

fn Draft.add_row(edit self, teams: Teams, header: Row, columns: [Team], row: Row) {
  proved require columns.size == header.cells.size - 1
  proved require every at, team in columns { teams.find(header.cells[at + 1]) == team }
  claim @extends(old self)
  claim if succeeds { @has_row(teams, header, row, row.cells.size) }

  team = teams.named_in(row, row.cells[0])
  if row.cells.size > header.cells.size {
    fail row.mistake("this row is longer than the table's first")
  }

  for column, cell in row.cells[1..] {
    invariant @extends(old self) and @has_row(teams, header, row, column + 1)

    if cell.is_empty() or cell == "-" { continue }
    chance = fraction.parse_chance(cell)
      else fail row.mistake("expected a chance such as 60%, 0.6 or 3/5, not \"{cell}\"")
    rival = columns[column]
    if not @add(team, rival, chance) { fail row.mistake(conflict(teams, team, rival)) }
  }
}

// Returns false if the chance contradicts what's known.
fn Draft.add(edit self, team: Team, rival: Team, chance: Fraction) -> Bool {
  claim @extends(old self)
  claim if result and team != rival { @has(Estimate { team, rival, chance }) }

  if team == rival { return chance.compare(Fraction(1, 2)) == 0 }

  later_wins = if team > rival { chance } else { chance.complement() }
  pair = (max(team, rival), min(team, rival))
  if @against_earlier.get(pair) is some(given) {
    proof equals_stand_in(given, later_wins)
    return given.compare(later_wins) == 0
  }

  @against_earlier[pair] = later_wins
  true
}

fn conflict(teams: Teams, team: Team, rival: Team) -> Text {
  if team == rival {
    return "{teams.name(team)} can't play itself, so put - in that cell"
  }

  "the chances of {teams.name(team)} and {teams.name(rival)} against each other don't add up to one"
}

fn Draft.finish(self, teams: Teams) -> Estimates {
  claim if succeeds {
    result.against_earlier.size == teams.count() and every team, row in result.against_earlier {
      row.size == team and every rival, chance in row { @known(team, rival) == chance }
    }
  }

  against_earlier = List.filled_by(teams.count(), team => List.filled_by(team, rival => {
    @against_earlier.get((team, rival)) else fail Mistake {
      message: "[chances] has nothing for {teams.name(rival)} against {teams.name(team)}",
    }
  }))

  Estimates { against_earlier }
}
