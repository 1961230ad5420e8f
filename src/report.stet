// The tables that the commands print.
import unicode
import ./advice { Advice, Backing, Prospect, expectation_of, prospect_of }
import ./bracket { Team, has_lost }
import ./chances { advances, gets_to }
import ./forecast { Forecast }
import ./fraction { Fraction }
import ./odds { weight_of }
import ./pool { Pool, Refused }
import ./sheet { Pick, Sheet }
import ./stakes { Stakes }
import ./standings

pub type Style = rounded | exact

fn Style.chance(self, value: Fraction) -> Text {
  match self {
    :rounded => value.percent()
    :exact => value.exact()
  }
}

fn Style.points(self, value: Fraction) -> Text {
  match self {
    :rounded => value.decimal(2)
    :exact => value.exact()
  }
}

// The first `text_columns` are aligned left, and the numbers after them right. Exact fractions
// differ too much in length for that.
fn Style.table(self, rows: [List<Text>], text_columns: Int) -> Text {
  alignments = List<unicode.Align>.filled_by(rows[0].size, column => {
    if column < text_columns or self == :exact { :left } else { :right }
  })

  unicode.format_table(rows, alignments)
}

// A team's chance of reaching each round after the first, and then of the title.
data Prospects { team: Team, rounds: List<Fraction>, title: Fraction }

spec fn Prospects.is_right(self, pool: Pool) -> Bool {
  opaque

  @title.is_exactly(advances(pool.bracket, pool.estimates, @team))
    and @rounds.size == pool.rounds.size - 1
    and every at, chance in @rounds {
      chance.is_exactly(gets_to(pool.bracket, pool.estimates, at + 1, @team))
    }
}

fn is_ahead(one: Prospects, other: Prospects) -> Bool {
  var order = one.title.compare(other.title)
  for at in reverse 0..one.rounds.size {
    if order == 0 { order = one.rounds[at].compare(other.rounds[at]) }
  }

  order > 0
}

// The rows of the odds table, with the likeliest champion first.
fn ranking(pool: Pool) -> List<Prospects> {
  // Each team in the file has one row.
  claim result.size == pool.teams.count()
  claim every team in 0..pool.teams.count() { result.count(row => row.team == team) == 1 }

  // Each chance in a row is its team's.
  claim every row in result { row.is_right(pool) }

  // The rows' title chances add up to one, and a team that has lost has none.
  claim every row in result {
    result.sum(other => other.title.top.value()) == row.title.bottom.value()
  }

  claim every row in result {
    if has_lost(pool.bracket, row.team) { row.title.top.value() == 0 }
  }

  outlook = Forecast(pool.bracket, pool.estimates)
  var rows = List.filled_by(pool.teams.count(), team => Prospects {
    team,
    rounds: List.filled_by(pool.rounds.size - 1, at => outlook.reaches(team, at + 1)),
    title: outlook.wins_title(team),
  })

  prove rows.sum(row => row.title.top.value())
    == range_list(0, pool.teams.count()).sum(team => weight_of(outlook.title.shares, team))
  rows.sort_with(is_ahead)
  rows
}

pub fn odds(pool: Pool, style: Style) -> Text {
  var rows: List<List<Text>> = [["Team"]]
  for rules in pool.rounds[1..] { rows[0].push(rules.name) }
  rows[0].push("Title")

  for prospects in ranking(pool) {
    is_out = pool.bracket.is_out(prospects.team)
    var row: List<Text> = [pool.teams.name(prospects.team)]
    for chance in prospects.rounds + [prospects.title] {
      row.push(if is_out and chance.top.is_zero() { "out" } else { style.chance(chance) })
    }

    rows.push(row)
  }

  style.table(rows, text_columns: 1)
}

// Who may meet in each match that isn't over.
pub fn meetings(pool: Pool, style: Style) -> Text {
  var matches = Forecast(pool.bracket, pool.estimates).matches
  matches.retain(found => not found.is_over)
  if matches.is_empty() { return "Every match has been played.\n" }
  matches.sort_by(found => found.round)

  var rows: List<List<Text>> = [["Round", "Team", "Against", "Chance"]]
  for found in matches {
    found.each_meeting(pair => {
      rows.push([
        pool.rounds[found.round].name,
        pool.teams.name(pair.upper),
        pool.teams.name(pair.lower),
        style.chance(pair.chance),
      ])
    })
  }

  style.table(rows, text_columns: 3)
}

pub fn picks(pool: Pool, style: Style) -> Text { advice_table(pool, Advice(pool), style) }

pub fn picks_for(pool: Pool, champion: Str, style: Style) -> Text {
  backing = Backing(pool, champion)
  "{advice_table(pool, backing.advice, style)}Cost of this champion: {style.points(backing.cost)}\n"
}

fn advice_table(pool: Pool, best: Advice, style: Style) -> Text {
  lines = sheet.by_round(best.sheet.picks).map(pick => (pick, best.prospect(pick)))
  sheet_table(pool, lines, best.sheet.champion, best.score(), style)
}

pub fn entrants_sheet(pool: Pool, name: Str, style: Style) -> Text {
  entrant = pool.entrants.first_where(known => known.is_called(name))
    else fail Refused { why: "[sheets] has no entrant called \"{name}\"" }
  stakes = Stakes(pool)
  scored: ProofOnly<Pool> = proof_only(pool)
  lines = sheet.by_round(entrant.picks).map(pick => (pick, prospect_of(pick, scored, stakes)))
  sheet_table(pool, lines, entrant.champion, expectation_of(entrant, scored, stakes), style)
}

// A sheet, with each pick's chance of being right and the points that it's expected to earn.
fn sheet_table(
  pool: Pool,
  lines: [(Pick, Prospect)],
  champion: Team,
  score: Fraction,
  style: Style,
) -> Text {
  var rows: List<List<Text>> = [["Round", "Pick", "Over", "Chance", "Points"]]
  for (pick, prospect) in lines {
    rows.push([
      pool.rounds[pick.round].name,
      pool.teams.name(pick.winner),
      pool.teams.name(pick.loser),
      style.chance(prospect.chance),
      style.points(prospect.points),
    ])
  }

  listed = style.table(rows, text_columns: 3)
  "{listed}\nChampion: {pool.teams.name(champion)}\nExpected score: {style.points(score)}\n"
}

// The best sheet, as a line for [sheets].
pub fn picks_line(pool: Pool) -> Text { sheet_line(pool, "Best", Advice(pool).sheet) }

pub fn picks_line_for(pool: Pool, champion: Str) -> Text {
  backed = Backing(pool, champion).advice.sheet
  sheet_line(pool, "Best for {pool.teams.name(backed.champion)}", backed)
}

fn sheet_line(pool: Pool, entrant: Str, filled: Sheet) -> Text {
  winners = sheet.by_round(filled.picks).map(pick => pool.teams.name(pick.winner))
  "{entrant}, {winners.join(", ")}\n"
}

pub fn standings(pool: Pool, style: Style) -> Text {
  if pool.entrants.is_empty() {
    fail Refused { why: "the file has no sheets, so add them under [sheets]" }
  }

  found = standings.of(pool)
  var rows: List<List<Text>> = [["Rank", "Entrant", "Champion", "Points", "Expected", "Most"]]
  has_win = found[0].win is not :not_shown
  if has_win { rows[0].push("Win") }

  var rank = 1
  for at, standing in found {
    if at > 0 and standing.points.compare(found[at - 1].points) != 0 { rank = at + 1 }
    entrant = pool.entrants[standing.entrant]
    var row: List<Text> = [
      "{rank}",
      entrant.name,
      pool.teams.name(entrant.champion),
      style.points(standing.points),
      style.points(standing.expected),
      style.points(standing.most),
    ]

    match standing.win {
      :not_shown => {}
      :out => row.push("out")
      :chance(chance) => row.push(style.chance(chance))
    }

    rows.push(row)
  }

  listed = style.table(rows, text_columns: 3)
  if has_win { return listed }
  "{listed}\nWin is shown once at most {standings.max_matches_left} matches are left.\n"
}
