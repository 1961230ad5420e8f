// A pool's file as a whole: reading it, and entering results.
import ./bracket {
  Bracket, Extent, Refusal, Result, SeriesScore, Team, are_playing, is_unplayed, keeps_slots,
  played,
}
import ./entrants { Entrant }
import ./estimates { Estimates }
import ./rounds { Rules }
import ./sections { Mistake, Row, Section, Sections }
import ./sheet { fills }
import ./teams { Teams }
import ./words { is_keyword, single_spaced }

pub type Pool {
  pub readonly teams: Teams,
  pub readonly rounds: List<Rules>,
  pub readonly estimates: Estimates,
  pub readonly bracket: Bracket,
  pub readonly entrants: List<Entrant>,
}
  // The bracket has just the teams that were read, each in its slot, whatever results are entered.
  claim @bracket.first() == 0 and @bracket.end() == @teams.count()
  claim keeps_slots(@bracket, @teams.slots)
  claim @bracket.ends_before(@rounds.size)

  // Each entrant has a pick for each match, between the teams that their sheet sent there.
  claim every entrant in @entrants { fills(@bracket, entrant.sheet.picks, entrant.sheet.champion) }

  // No series is longer than 99 games. All odds, and all that's saved, come from a Pool. This says
  // 99, as README.md does, so that it fails if `max_games` in rounds.stet is raised.
  claim every rules in @rounds { 2 * rules.wins_needed - 1 <= 99 }

// A result that can't be entered, or a question that the pool has no answer to.
pub data Refused { why: Text }

// The middle cell of a line in [results].
table verb(extent: Extent) -> Str {
  :game   => "beat"
  :series => "knocked out"
}

// The result that has these names for its teams, if they're both in the pool.
pub spec fn named(teams: Teams, winner: Str, loser: Str, extent: Extent) -> Result? {
  Result { winner: try teams.find(winner), loser: try teams.find(loser), extent }
}

// The result that a row of [results] gives, if it's well formed.
pub spec fn typed(teams: Teams, row: Row) -> Result? {
  [winner, middle, loser] = row.cells else return none
  word = single_spaced(middle)
  if word.equals_no_case_ascii("beat") { return named(teams, winner, loser, :game) }
  if word.equals_no_case_ascii("knocked out") { return named(teams, winner, loser, :series) }
  none
}

// The bracket after a result, or none unless its two teams were playing each other.
pub spec fn after_result(before: Bracket, given: Result?) -> Bracket? {
  real = try given
  if are_playing(before, real.winner, real.loser) { played(before, real) } else { none }
}

// The same, for each of these rows in turn.
pub spec fn after_rows(start: Bracket, teams: Teams, rows: [Row]) -> Bracket? {
  last = rows.last() else return start
  after_result(try after_rows(start, teams, rows[..rows.size - 1]), typed(teams, last))
}

pub fn parse(text: Str) -> Pool {
  claim if succeeds {
    sections.split(text) returns file
      and result.teams.are_listed_in(file.rows_of(:bracket))
      and result.estimates.follow(result.teams, file.rows_of(:chances))
      and entrants.are_listed_in(result.entrants, file.rows_of(:sheets), result.teams)
  }

  // The bracket is the draw, with just the file's results. Each was between teams that were
  // playing.
  claim if succeeds {
    sections.split(text) returns file
      and draw(result.teams, result.rounds) is some(drawn)
      and after_rows(drawn, result.teams, file.rows_of(:results)) == result.bracket
  }

  read(sections.split(text))
}

fn read(file: Sections) -> Pool {
  chance_rows = file.rows_of(:chances)

  // This comes first, or a bracket of Bye and one other team would only be called too small.
  estimates.refuse_bye(chance_rows)

  listed = teams.read(file.rows_of(:bracket))
  rules = rounds.read(file.rows_of(:rounds), listed)
  chances = estimates.read(chance_rows, listed)
  drawn = draw(listed, rules) else panic("there are at least two teams")
  people = entrants.read(file.rows_of(:sheets), listed, rules, drawn)

  var pool = Pool {
    teams: listed,
    rounds: rules,
    estimates: chances,
    bracket: drawn,
    entrants: people,
  }

  pool.read_results(file.rows_of(:results))
  pool
}

pub fn draw(teams: Teams, rules: [Rules]) -> Bracket? {
  claim if result is some(drawn) { is_unplayed(drawn, rules.map(round => round.wins_needed)) }

  bracket.draw(teams.slots, rules.map(round => round.wins_needed))
}

pub fn Pool.entrant_called(self, name: Str) -> read Entrant {
  @entrants.first_where(entrant => entrant.is_called(name))
    else fail Refused { why: "[sheets] has no entrant called \"{name}\"" }
}

// A pool with one more result: its file, and a sentence that says what was entered.
pub data Entered { pool: Pool, text: Text, summary: Text }

// What has to follow a file's text to add a result. `last` is the section that the text ends in.
pub spec fn addition(text: Str, last: Section?, teams: Teams, real: Result) -> [u8] {
  require real.winner < teams.count() and real.loser < teams.count()

  newline = if text.contains("\r\n") { "\r\n" } else { "\n" }
  line_end = if text.ends_with("\n") { "" } else { newline }
  heading = if last == :results { "" } else { newline + "[results]" + newline }
  word = if real.extent == :game { ", beat, " } else { ", knocked out, " }
  line_end
    + heading
    + teams.listings[real.winner].name
    + word
    + teams.listings[real.loser].name
    + newline
}

// Adds a result to the end of a pool's file.
pub fn enter(text: Str, winner: Str, loser: Str, extent: Extent) -> Entered {
  // Nothing that was in the file is lost or changed.
  claim if succeeds { result.text.starts_with(text) }

  // A result is accepted just when the file is sound, and has its two teams playing each other.
  claim if parse(text) fails _ { fails Mistake }
  claim if parse(text) returns before {
    after = after_result(before.bracket, named(before.teams, winner, loser, extent))
    if succeeds { after == result.pool.bracket } else { after is none }
  }

  // Only the bracket changes.
  claim if succeeds {
    parse(text) returns before
      and identical(result.pool.teams, before.teams)
      and result.pool.rounds == before.rounds
      and result.pool.estimates == before.estimates
      and result.pool.entrants == before.entrants
  }

  // All that's added is that result's line, below a heading if it needs one.
  claim if succeeds {
    parse(text) returns before
      and sections.split(text) returns file
      and named(before.teams, winner, loser, extent) is some(real)
      and result.text == text + addition(text, file.last, before.teams, real)
  }

  file = sections.split(text)
  var pool = read(file)
  real = pool.result_of(winner, loser, extent)
  score = pool.record(real)

  newline = if text.contains("\r\n") { "\r\n" } else { "\n" }
  var added = ""
  if not text.ends_with("\n") { added += newline }
  if file.last != :results { added += "{newline}[results]{newline}" }
  added += "{pool.teams.name(real.winner)}, {verb(extent)}, {pool.teams.name(real.loser)}{newline}"

  summary = pool.summarize(real, score)
  Entered { pool, text: "{text}{added}", summary }
}

fn Pool.summarize(self, real: Result, score: SeriesScore) -> Text {
  rules = @rounds[score.round]
  winner = @teams.name(real.winner)
  loser = @teams.name(real.loser)
  if score.winner_needs == 0 { return "{rules.name}: {winner} knocked out {loser}." }

  games = "{rules.wins_needed - score.winner_needs}-{rules.wins_needed - score.loser_needs}"
  "{rules.name}: {winner} beat {loser}, which makes it {games}."
}

fn Pool.read_results(edit self, rows: [Row]) {
  // The rows are accepted just when each is a result between teams that are then playing.
  claim if succeeds {
    after_rows(old @bracket, @teams, rows) == @bracket
  } else {
    after_rows(old @bracket, @teams, rows) is none
  }

  for at, row in rows {
    invariant after_rows(old @bracket, @teams, rows[..at]) == @bracket

    @read_result(row)
  }
}

fn Pool.read_result(edit self, row: Row) {
  spec after = after_result(old @bracket, typed(old @teams, row))
  claim if succeeds { after == @bracket } else { after is none }

  usage = `expected a result such as "Owls, beat, Foxes" or "Owls, knocked out, Foxes", `
    + "and a sheet goes under [sheets]"
  [winner, middle, loser] = row.cells else fail row.mistake(usage)
  extent =
    Extent.all.first_where(known => is_keyword(middle, verb(known))) else fail row.mistake(usage)
  _ = @record(@result_of(winner, loser, extent)) catch refused { fail row.mistake(refused.why) }
}

fn Pool.result_of(self, winner: Str, loser: Str, extent: Extent) -> Result {
  unknown = match (@teams.find(winner), @teams.find(loser)) {
    (some(won), some(lost)) => return Result { winner: won, loser: lost, extent }
    (some(_), none) => loser
    (none, _) => if teams.is_bye(loser) { loser } else { winner }
  }

  fail Refused { why: teams.unknown(unknown) }
}

fn Pool.record(edit self, real: Result) -> SeriesScore {
  prove every entrant in @entrants {
    fills(played(@bracket, real), entrant.sheet.picks, entrant.sheet.champion)
  } by {
    sheet.results_keep_sheets(@bracket, real, entrant.sheet.picks, entrant.sheet.champion)
  }

  @bracket.record(real) catch refusal { fail Refused { why: @explain(real, refusal) } }
}

fn Pool.explain(self, real: Result, refusal: Refusal) -> Text {
  pair = "{@teams.name(real.winner)} and {@teams.name(real.loser)}"
  match refusal {
    :same_team => "{@teams.name(real.winner)} can't play itself"
    :already_out(team) => "{pair} can't play: {@teams.name(team)} went out earlier"
    :not_there_yet(team, round) => {
      "{pair} can only meet in {@rounds[round].name}, and no result has put {@teams.name(team)} there"
    }
  }
}
