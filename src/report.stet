// The tables that the commands print.
import unicode
import ./bracket { Team }
import ./forecast { Forecast }
import ./fraction { Fraction }
import ./pool { Pool }
import ./sheet
import ./stakes { Stakes }

pub type Style = rounded | exact

fn Style.chance(self, value: Fraction) -> Text {
  match self {
    :rounded => value.percent()
    :exact => value.exact()
  }
}

fn Style.points(self, value: Fraction) -> Text {
  match self {
    :rounded => value.decimal(2)
    :exact => value.exact()
  }
}

// The first `text_columns` are aligned left, and the numbers after them right. Exact fractions
// differ too much in length for that.
fn Style.table(self, rows: [List<Text>], text_columns: Int) -> Text {
  alignments = List<unicode.Align>.filled_by(rows[0].size, column => {
    if column < text_columns or self == :exact { :left } else { :right }
  })

  unicode.format_table(rows, alignments)
}

// A team's chance of reaching each round after the first, and then of the title.
data Prospects { team: Team, chances: List<Fraction> }

fn is_ahead(one: Prospects, other: Prospects) -> Bool {
  for column in reverse 0..one.chances.size {
    order = one.chances[column].compare(other.chances[column])
    if order != 0 { return order > 0 }
  }

  false
}

pub fn odds(pool: Pool, style: Style) -> Text {
  outlook = Forecast(pool.bracket, pool.estimates)
  var ranking = List.filled_by(pool.teams.count(), team => {
    var chances = List<Fraction>()
    for round in 1..pool.rounds.size { chances.push(outlook.reaches(team, round)) }
    chances.push(outlook.title.chance(team))
    Prospects { team, chances }
  })

  ranking.sort_with(is_ahead)

  var rows: List<List<Text>> = [["Team"]]
  for rules in pool.rounds[1..] { rows[0].push(rules.name) }
  rows[0].push("Title")

  for prospects in ranking {
    is_out = pool.bracket.is_out(prospects.team)
    var row: List<Text> = [pool.teams.name(prospects.team)]
    for chance in prospects.chances {
      row.push(if is_out and chance.top.is_zero() { "out" } else { style.chance(chance) })
    }

    rows.push(row)
  }

  style.table(rows, text_columns: 1)
}

// Who may meet in each match that isn't over.
pub fn meetings(pool: Pool, style: Style) -> Text {
  var matches = Forecast(pool.bracket, pool.estimates).matches
  matches.retain(found => not found.is_over)
  if matches.is_empty() { return "Every match has been played.\n" }
  matches.sort_by(found => found.round)

  var rows: List<List<Text>> = [["Round", "Team", "Against", "Chance"]]
  for found in matches {
    found.each_meeting(pair => {
      rows.push([
        pool.rounds[found.round].name,
        pool.teams.name(pair.upper),
        pool.teams.name(pair.lower),
        style.chance(pair.chance),
      ])
    })
  }

  style.table(rows, text_columns: 3)
}

// The best sheet, with each pick's chance of being right and the points that it's expected to earn.
pub fn picks(pool: Pool, style: Style) -> Text {
  at_stake = Stakes(pool)
  best = sheet.best(pool.bracket, at_stake)

  var rows: List<List<Text>> = [["Round", "Pick", "Over", "Chance", "Points"]]
  for pick in best.picks.sorted_by(pick => pick.round) {
    stake = at_stake.of(pick.round, pick.winner)
    rows.push([
      pool.rounds[pick.round].name,
      pool.teams.name(pick.winner),
      pool.teams.name(pick.loser),
      style.chance(stake.chance else panic("the best sheet agrees with the results")),
      style.points(Fraction { top: stake.points, bottom: copy at_stake.whole }),
    ])
  }

  score = style.points(Fraction { top: best.score, bottom: at_stake.whole })
  listed = style.table(rows, text_columns: 3)
  "{listed}\nChampion: {pool.teams.name(best.champion)}\nExpected score: {score}\n"
}
