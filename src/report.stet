// Prints each command's answer. Other modules work out the numbers and their order, and this one
// only names, rounds and lays them out. It has no claims, so all that it does is only tested.
import unicode
import ./advice { Advice, Backing, Prospect, expectation_of, prospect_of }
import ./bracket { Team }
import ./forecast
import ./fraction { Fraction }
import ./pool { Pool }
import ./sheet { Pick, Sheet }
import ./stakes { Stakes }
import ./standings
import ./team_odds

pub type Style = rounded | exact

fn Style.chance(self, value: Fraction) -> Text {
  match self {
    :rounded => value.percent()
    :exact => value.exact()
  }
}

fn Style.points(self, value: Fraction) -> Text {
  match self {
    :rounded => value.decimal(2)
    :exact => value.exact()
  }
}

// The first `text_columns` are aligned left, and the numbers after them right. Exact fractions
// differ too much in length for that.
fn Style.table(self, rows: [List<Text>], text_columns: Int) -> Text {
  alignments = List<unicode.Align>.filled_by(rows[0].size, column => {
    if column < text_columns or self == :exact { :left } else { :right }
  })

  unicode.format_table(rows, alignments)
}

pub fn odds(pool: Pool, style: Style) -> Text {
  var rows: List<List<Text>> = [["Team"]]
  for rules in pool.rounds[1..] { rows[0].push(rules.name) }
  rows[0].push("Title")

  for found in team_odds.of(pool) {
    is_out = pool.bracket.is_out(found.team)
    var row: List<Text> = [pool.teams.name(found.team)]
    for chance in found.rounds + [found.title] {
      row.push(if is_out and chance.top.is_zero() { "out" } else { style.chance(chance) })
    }

    rows.push(row)
  }

  style.table(rows, text_columns: 1)
}

// Who may meet in each match that isn't over.
pub fn meetings(pool: Pool, style: Style) -> Text {
  matches = forecast.matches_to_come(pool.bracket, pool.estimates)
  if matches.is_empty() { return "Every match has been played.\n" }

  var rows: List<List<Text>> = [["Round", "Team", "Against", "Chance"]]
  for found in matches {
    found.each_meeting(pair => {
      rows.push([
        pool.rounds[found.round].name,
        pool.teams.name(pair.upper),
        pool.teams.name(pair.lower),
        style.chance(pair.chance),
      ])
    })
  }

  style.table(rows, text_columns: 3)
}

pub fn picks(pool: Pool, style: Style) -> Text { advice_table(pool, Advice(pool), style) }

pub fn picks_for(pool: Pool, champion: Str, style: Style) -> Text {
  backing = Backing(pool, champion)
  "{advice_table(pool, backing.advice, style)}Cost of this champion: {style.points(backing.cost)}\n"
}

fn advice_table(pool: Pool, best: Advice, style: Style) -> Text {
  lines = sheet.by_round(best.sheet.picks).map(pick => (pick, best.prospect(pick)))
  sheet_table(pool, lines, best.sheet.champion, best.score(), style)
}

pub fn entrants_sheet(pool: Pool, name: Str, style: Style) -> Text {
  entrant = pool.entrant_called(name)
  stakes = Stakes(pool)
  scored: ProofOnly<Pool> = proof_only(pool)
  lines = sheet.by_round(entrant.sheet.picks).map(pick => (pick, prospect_of(pick, scored, stakes)))
  sheet_table(
    pool,
    lines,
    entrant.sheet.champion,
    expectation_of(entrant.sheet, scored, stakes),
    style,
  )
}

// A sheet, with each pick's chance of being right and the points that it's expected to earn.
fn sheet_table(
  pool: Pool,
  lines: [(Pick, Prospect)],
  champion: Team,
  score: Fraction,
  style: Style,
) -> Text {
  var rows: List<List<Text>> = [["Round", "Pick", "Over", "Chance", "Points"]]
  for (pick, prospect) in lines {
    rows.push([
      pool.rounds[pick.round].name,
      pool.teams.name(pick.winner),
      pool.teams.name(pick.loser),
      style.chance(prospect.chance),
      style.points(prospect.points),
    ])
  }

  listed = style.table(rows, text_columns: 3)
  "{listed}\nChampion: {pool.teams.name(champion)}\nExpected score: {style.points(score)}\n"
}

// The best sheet, as a line for [sheets].
pub fn picks_line(pool: Pool) -> Text { sheet_line(pool, "Best", Advice(pool).sheet) }

pub fn picks_line_for(pool: Pool, champion: Str) -> Text {
  backed = Backing(pool, champion).advice.sheet
  sheet_line(pool, "Best for {pool.teams.name(backed.champion)}", backed)
}

fn sheet_line(pool: Pool, entrant: Str, filled: Sheet) -> Text {
  winners = sheet.by_round(filled.picks).map(pick => pool.teams.name(pick.winner))
  "{entrant}, {winners.join(", ")}\n"
}

pub fn standings(pool: Pool, style: Style) -> Text {
  found = standings.of(pool)
  var rows: List<List<Text>> = [["Rank", "Entrant", "Champion", "Points", "Expected", "Most"]]
  has_win = found[0].win is not :not_shown
  if has_win { rows[0].push("Win") }

  ranks = standings.ranks(found)
  for at, standing in found {
    entrant = pool.entrants[standing.entrant]
    var row: List<Text> = [
      "{ranks[at]}",
      entrant.name,
      pool.teams.name(entrant.sheet.champion),
      style.points(standing.points),
      style.points(standing.expected),
      style.points(standing.most),
    ]

    match standing.win {
      :not_shown => {}
      :out => row.push("out")
      :chance(chance) => row.push(style.chance(chance))
    }

    rows.push(row)
  }

  listed = style.table(rows, text_columns: 3)
  if has_win { return listed }
  "{listed}\nWin is shown once at most {standings.max_matches_left} matches are left.\n"
}
