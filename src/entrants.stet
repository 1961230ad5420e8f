// Reads the [sheets] section: each entrant's name and picks.
import ./bracket { Bracket, Round, Team }
import ./rounds { Rules }
import ./sections { Row }
import ./sheet { Pick, Sheet, advances_no_loser, fills }
import ./teams { Teams }
import ./words { name_key }

// A person who has handed in a sheet.
pub type Entrant { pub readonly name: Text, pub readonly sheet: Sheet }
  claim advances_no_loser(@sheet.picks)

// The row has this entrant's name, and then the winners of these picks.
pub spec fn Entrant.is_listed_in(self, row: Row, teams: Teams) -> Bool {
  @name == row.cells[0]
    and @sheet.picks.size == row.cells.size - 1
    and every at, pick in sheet.by_round(@sheet.picks) {
      teams.find(row.cells[at + 1]) == pick.winner
    }
}

pub spec fn are_listed_in(entrants: [Entrant], rows: [Row], teams: Teams) -> Bool {
  entrants.size == rows.size
    and every at, entrant in entrants { entrant.is_listed_in(rows[at], teams) }
}

pub fn Entrant.is_called(self, name: Str) -> Bool { name_key(@name) == name_key(name) }

pub fn read(rows: [Row], teams: Teams, rules: [Rules], bracket: Bracket) -> List<Entrant> {
  require bracket.first() == 0 and bracket.end() == teams.count()
  claim if succeeds { are_listed_in(result, rows, teams) }
  claim if succeeds {
    every entrant in result { fills(bracket, entrant.sheet.picks, entrant.sheet.champion) }
  }

  var entrants = List<Entrant>(), names = Set<Text>()
  for row in rows {
    name = row.cells[0]
    if name.is_empty() { fail row.mistake("a sheet starts with its entrant's name") }
    row.check_printable_name("an entrant's")
    if not names.add(name_key(name)) { fail row.mistake("{name} is in [sheets] twice") }
    entrants.push(read_entrant(row, teams, rules, bracket))
  }

  entrants
}

fn read_entrant(row: Row, teams: Teams, rules: [Rules], bracket: Bracket) -> Entrant {
  require bracket.first() == 0 and bracket.end() == teams.count()
  claim if succeeds {
    result.is_listed_in(row, teams) and fills(bracket, result.sheet.picks, result.sheet.champion)
  }

  name = row.cells[0]
  cells = row.cells[1..]
  needed = teams.count() - 1
  if cells.size != needed {
    wanted = needed.with_noun("pick", "picks")
    fail row.mistake("a sheet needs {wanted}, one for each match, but {name}'s has {cells.size}")
  }

  named = cells.map(cell => teams.find(cell))
  var next = List.filled_by(rules.size, round => matches_before(bracket, round))
  (champion, picks) = fill(bracket, named, edit next)

  for at, pick in sheet.by_round(picks) {
    if named[at] != pick.winner {
      upper = teams.name(min(pick.winner, pick.loser))
      lower = teams.name(max(pick.winner, pick.loser))
      round = rules[pick.round].name
      fail row.mistake("{name}'s pick in {round} has to be {upper} or {lower}, not \"{cells[at]}\"")
    }
  }

  proof sheet.losers_stay_out(bracket, picks, champion)
  Entrant { name, sheet: Sheet { champion, picks } }
}

fn matches_before(part: Bracket, round: Round) -> Size {
  :winner_of(decider) = part else return 0
  earlier = matches_before(decider.upper, round) + matches_before(decider.lower, round)
  if decider.round < round { earlier + 1 } else { earlier }
}

// Returns the team that a line sends through this part of the bracket, and its picks on the way.
// `next` has the place in `named` of each round's next pick. If that's neither of a match's teams,
// the upper one goes through, so the caller has to compare the picks with the line.
fn fill(part: Bracket, named: [Team?], edit next: List<Size>) -> (Team, List<Pick>) {
  claim fills(part, result.1, result.0)

  :winner_of(decider) = part else return (part.first(), [])
  (above, upper_picks) = fill(decider.upper, named, edit next)
  (below, lower_picks) = fill(decider.lower, named, edit next)

  round = decider.round
  (winner, loser) = if named[next[round]] == below { (below, above) } else { (above, below) }
  next[round] += 1
  (winner, upper_picks + lower_picks + [Pick { round, winner, loser }])
}
