// Reads the [bracket] section: who's playing, and where the byes are.
import unicode
import ./bracket { Team, teams_in }
import ./sections { Mistake, Row }
import ./words { is_keyword, name_key }

pub type Seed = Int where it >= 1

// A team, as its line in [bracket] lists it.
pub data Listing { name: Text, seed: Seed? }

pub type Teams {
  pub readonly listings: List<Listing> = [],  // by team number
  pub readonly slots: List<Bool> = [],        // from the top: true for a team, and false for a bye
  by_key: Map<Text, Team> = Map(),
}
  claim @listings.size == teams_in(@slots)

  // A name leads to the team that has it, so no two teams share one.
  claim every key, team in @by_key {
    team < @listings.size and name_key(@listings[team].name) == key
  }
  claim every team, listing in @listings { @by_key.get(name_key(listing.name)) == team }

pub fn Teams.count(self) -> Size { @listings.size }

pub fn Teams.name(self, team: Team) -> Str { @listings[team].name }

pub fn Teams.find(self, name: Str) -> Team? {
  claim if result is some(team) { team < @listings.size }
  claim every team, listing in @listings {
    (result == team) == (name_key(listing.name) == name_key(name))
  }

  @by_key.get(name_key(name))
}

// Finds a team that a later section names.
pub fn Teams.named_in(self, row: Row, name: Str) -> Team {
  @find(name) else fail row.mistake(unknown(name))
}

// A cell has been trimmed, but a name on the command line hasn't.
pub fn is_bye(name: Str) -> Bool {
  claim result == unicode.trim(name).equals_no_case_ascii("bye")

  is_keyword(unicode.trim(name), "bye")
}

// Says why a name leads to no team.
pub fn unknown(name: Str) -> Text {
  if is_bye(name) {
    return `a team can't be called "bye", which is an empty slot in [bracket]`
  }

  "the bracket has no team called \"{name}\""
}

pub fn Teams.round_count(self) -> Size {
  var rounds: Size = 0
  while (1 << rounds) < @slots.size { rounds += 1 }
  rounds
}

// Each row is a slot, which holds a bye or else the team that the row names.
pub spec fn Teams.are_listed_in(self, rows: [Row]) -> Bool {
  @slots.size == rows.size and every slot, row in rows {
    @slots[slot] == not unicode.trim(row.cells[0]).equals_no_case_ascii("bye")
      and if @slots[slot] {
        @listings.get(teams_in(@slots[..slot]))?.name == row.cells[0]
      }
  }
}

pub fn read(rows: [Row]) -> Teams {
  claim if succeeds { result.are_listed_in(rows) and result.count() >= 2 }

  var teams = Teams {}
  for slot, row in rows {
    invariant teams.are_listed_in(rows[..slot])

    if is_bye(row.cells[0]) { teams.slots.push(false) } else { teams.add(row) }
  }

  if teams.count() < 2 {
    fail Mistake { message: "[bracket] needs at least two teams" }
  }

  full_size = 1 << teams.round_count()
  if rows.size != full_size {
    fail Mistake {
      message: "[bracket] has {rows.size} lines, so add \"bye\" lines to make it {full_size}",
    }
  }

  teams
}

fn Teams.add(edit self, row: Row) {
  name = row.cells[0]
  if name.is_empty() or row.cells.size > 2 {
    fail row.mistake("expected a team, and then its seed if it has one, as in: Owls, 1")
  }

  row.check_printable_name("a team's")
  if @find(name) is not none { fail row.mistake("{name} is in the bracket twice") }

  var seed: Seed? = none
  if row.cells.get(1) is some(cell) {
    seed = parse_seed(cell) else fail row.mistake("a seed is a whole number from 1, not \"{cell}\"")
  }

  @by_key[name_key(name)] = @count()
  @listings.push(Listing { name, seed })
  @slots.push(true)
}

fn parse_seed(text: Str) -> Seed? { Seed.of(try text.to_int()) }
