// Reads the [sheets] section: each entrant's name and picks.
import ./bracket { Bracket, Round, Team }
import ./rounds { Rules }
import ./sections { Row }
import ./sheet { Pick, fills }
import ./teams { Teams }
import ./words { name_key }

// An entrant's sheet. Its picks are in the same order as a `Sheet`'s.
pub type Entry {
  pub readonly name: Text,
  pub readonly champion: Team,
  pub readonly picks: List<Pick>,
}
  // A team that's picked to lose isn't picked to win in that round or a later one.
  claim every loss in @picks {
    every win in @picks {
      if win.winner == loss.loser { win.round < loss.round }
    }
  }

// The row has this entrant's name, and then the winners of these picks.
pub spec fn Entry.is_listed_in(self, row: Row, teams: Teams) -> Bool {
  @name == row.cells[0]
    and @picks.size == row.cells.size - 1
    and every at, pick in sheet.by_round(@picks) { teams.find(row.cells[at + 1]) == pick.winner }
}

pub spec fn are_listed_in(entries: [Entry], rows: [Row], teams: Teams) -> Bool {
  entries.size == rows.size and every at, entry in entries { entry.is_listed_in(rows[at], teams) }
}

pub fn Entry.is_called(self, name: Str) -> Bool { name_key(@name) == name_key(name) }

pub fn read(rows: [Row], teams: Teams, rules: [Rules], bracket: Bracket) -> List<Entry> {
  require bracket.first() == 0 and bracket.end() == teams.count()
  claim if succeeds { are_listed_in(result, rows, teams) }
  claim if succeeds {
    every entry in result { fills(bracket, entry.picks, entry.champion) }
  }

  var entries = List<Entry>(), names = Set<Text>()
  for row in rows {
    name = row.cells[0]
    if name.is_empty() { fail row.mistake("a sheet starts with its entrant's name") }
    if name.chars.any(letter => letter.is_unsafe_to_print()) {
      fail row.mistake("an entrant's name can't hold a control character")
    }

    if not names.add(name_key(name)) { fail row.mistake("{name} is in [sheets] twice") }
    entries.push(read_entry(row, teams, rules, bracket))
  }

  entries
}

fn read_entry(row: Row, teams: Teams, rules: [Rules], bracket: Bracket) -> Entry {
  require bracket.first() == 0 and bracket.end() == teams.count()
  claim if succeeds {
    result.is_listed_in(row, teams) and fills(bracket, result.picks, result.champion)
  }

  name = row.cells[0]
  cells = row.cells[1..]
  needed = teams.count() - 1
  if cells.size != needed {
    wanted = needed.with_noun("pick", "picks")
    fail row.mistake("a sheet needs {wanted}, one for each match, but {name}'s has {cells.size}")
  }

  named = cells.map(cell => teams.find(cell))
  var next = List.filled_by(rules.size, round => matches_before(bracket, round))
  (champion, picks) = fill(bracket, named, edit next)

  for at, pick in sheet.by_round(picks) {
    if named[at] != pick.winner {
      upper = teams.name(min(pick.winner, pick.loser))
      lower = teams.name(max(pick.winner, pick.loser))
      round = rules[pick.round].name
      fail row.mistake("{name}'s pick in {round} has to be {upper} or {lower}, not \"{cells[at]}\"")
    }
  }

  proof sheet.losers_stay_out(bracket, picks, champion)
  Entry { name, champion, picks }
}

fn matches_before(part: Bracket, round: Round) -> Size {
  :winner_of(decider) = part else return 0
  earlier = matches_before(decider.upper, round) + matches_before(decider.lower, round)
  if decider.round < round { earlier + 1 } else { earlier }
}

// Returns the team that a line sends through this part of the bracket, and its picks on the way.
// `next` has the place in `named` of each round's next pick. If that's neither of a match's teams,
// the upper one goes through, so the caller has to compare the picks with the line.
fn fill(part: Bracket, named: [Team?], edit next: List<Size>) -> (Team, List<Pick>) {
  claim fills(part, result.1, result.0)

  :winner_of(decider) = part else return (part.first(), [])
  (above, upper_picks) = fill(decider.upper, named, edit next)
  (below, lower_picks) = fill(decider.lower, named, edit next)

  round = decider.round
  (winner, loser) = if named[next[round]] == below { (below, above) } else { (above, below) }
  next[round] += 1
  (winner, upper_picks + lower_picks + [Pick { round, winner, loser }])
}
