// Prints each command's answer. Other modules work out the numbers and their order, and this one
// only names, rounds and lays them out. It has no claims, so all that it does is only tested.
import unicode
import ./advice { Advice }
import ./appraisal { Appraisal }
import ./forecast
import ./fraction { Fraction }
import ./pool { Pool }
import ./sheet { by_round }
import ./standings
import ./team_odds

pub type Style = rounded | exact

fn Style.chance(self, value: Fraction) -> Text {
  match self {
    :rounded => value.percent()
    :exact => value.exact()
  }
}

fn Style.points(self, value: Fraction) -> Text {
  match self {
    :rounded => value.decimal(2)
    :exact => value.exact()
  }
}

// The first `text_columns` are aligned left, and the numbers after them right. Exact fractions
// differ too much in length for that.
fn Style.table(self, rows: [List<Text>], text_columns: Int) -> Text {
  alignments = List<unicode.Align>.filled_by(rows[0].size, column => {
    if column < text_columns or self == :exact { :left } else { :right }
  })

  unicode.format_table(rows, alignments)
}

pub fn odds(pool: Pool, style: Style) -> Text {
  var rows: List<List<Text>> = [["Team"]]
  for rules in pool.rounds[1..] { rows[0].push(rules.name) }
  rows[0].push("Title")

  for found in team_odds.of(pool) {
    is_out = pool.bracket.is_out(found.team)
    var row: List<Text> = [pool.teams.name(found.team)]
    for chance in found.rounds + [found.title] {
      row.push(if is_out and chance.top.is_zero() { "out" } else { style.chance(chance) })
    }

    rows.push(row)
  }

  style.table(rows, text_columns: 1)
}

// Who may meet in each match that isn't over.
pub fn meetings(pool: Pool, style: Style) -> Text {
  matches = forecast.matches_to_come(pool.bracket, pool.estimates)
  if matches.is_empty() { return "Every match has been played.\n" }

  var rows: List<List<Text>> = [["Round", "Team", "Against", "Chance"]]
  for found in matches {
    found.each_meeting(pair => {
      rows.push([
        pool.rounds[found.round].name,
        pool.teams.name(pair.upper),
        pool.teams.name(pair.lower),
        style.chance(pair.chance),
      ])
    })
  }

  style.table(rows, text_columns: 3)
}

// A sheet, with each pick's chance of being right and the points that it's expected to earn.
pub fn sheet_table(pool: Pool, appraisal: Appraisal, style: Style) -> Text {
  var rows: List<List<Text>> = [["Round", "Pick", "Over", "Chance", "Points"]]
  for pick in by_round(appraisal.sheet.picks) {
    prospect = appraisal.prospect(pick)
    rows.push([
      pool.rounds[pick.round].name,
      pool.teams.name(pick.winner),
      pool.teams.name(pick.loser),
      style.chance(prospect.chance),
      style.points(prospect.points),
    ])
  }

  listed = style.table(rows, text_columns: 3)
  champion = pool.teams.name(appraisal.sheet.champion)
  "{listed}\nChampion: {champion}\nExpected score: {style.points(appraisal.score())}\n"
}

pub fn picks(pool: Pool, advice: Advice, style: Style) -> Text {
  shown = sheet_table(pool, advice.appraisal, style)
  cost = advice.cost else return shown
  "{shown}Cost of this champion: {style.points(cost)}\n"
}

// The recommended sheet, as a line for [sheets].
pub fn picks_line(pool: Pool, advice: Advice) -> Text {
  filled = advice.appraisal.sheet
  name = if advice.cost is none { "Best" } else { "Best for {pool.teams.name(filled.champion)}" }
  winners = by_round(filled.picks).map(pick => pool.teams.name(pick.winner))
  "{name}, {winners.join(", ")}\n"
}

pub fn standings(pool: Pool, style: Style) -> Text {
  found = standings.of(pool)
  var rows: List<List<Text>> = [["Rank", "Entrant", "Champion", "Points", "Expected", "Most"]]
  has_win = found[0].win is not :not_shown
  if has_win { rows[0].push("Win") }

  ranks = standings.ranks(found)
  for at, standing in found {
    entrant = pool.entrants[standing.entrant]
    var row: List<Text> = [
      "{ranks[at]}",
      entrant.name,
      pool.teams.name(entrant.sheet.champion),
      style.points(standing.points),
      style.points(standing.expected),
      style.points(standing.most),
    ]

    match standing.win {
      :not_shown => {}
      :out => row.push("out")
      :chance(chance) => row.push(style.chance(chance))
    }

    rows.push(row)
  }

  listed = style.table(rows, text_columns: 3)
  if has_win { return listed }
  "{listed}\nWin is shown once at most {standings.max_matches_left} matches are left.\n"
}
