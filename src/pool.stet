// A pool's file as a whole: reading it, and entering results.
import ./bracket { Bracket, Extent, Refusal, Result, Standing, Team, keeps_slots }
import ./estimates { Estimates }
import ./rounds { Rules }
import ./sections { Mistake, Row }
import ./teams { Teams }

pub type Pool {
  pub readonly teams: Teams,
  pub readonly rounds: List<Rules>,
  pub readonly estimates: Estimates,
  pub readonly bracket: Bracket,
  ends_in_results: Bool,
}
  // The bracket has just the teams that were read, each in its slot, whatever results are entered.
  claim @bracket.first() == 0 and @bracket.end() == @teams.count()
  claim keeps_slots(@bracket, @teams.slots)
  claim @bracket.ends_before(@rounds.size)

// A result that can't be entered.
pub data Refused { why: Text }

// The middle cell of a line in [results].
table verb(extent: Extent) -> Str {
  :game   => "beat"
  :series => "knocked out"
}

pub fn parse(text: Str) -> Pool {
  claim if succeeds {
    sections.split(text) returns file and result.teams.are_listed_in(file.rows_of(:bracket))
  }

  file = sections.split(text)
  entered = teams.read(file.rows_of(:bracket))
  rules = rounds.read(file.rows_of(:rounds), entered)
  chances = estimates.read(file.rows_of(:chances), entered)
  drawn = bracket.draw(entered.slots, rules.map(round => round.wins_needed))
    else panic("there are at least two teams")

  var pool = Pool {
    teams: entered,
    rounds: rules,
    estimates: chances,
    bracket: drawn,
    ends_in_results: file.last == :results,
  }

  for row in file.rows_of(:results) { pool.read_result(row) }
  pool
}

// A pool with one more result: its file, and a sentence that says what was entered.
pub data Entered { pool: Pool, text: Text, summary: Text }

// Adds a result to the end of a pool's file.
pub fn enter(text: Str, winner: Str, loser: Str, extent: Extent) -> Entered {
  // Nothing that was in the file is lost or changed.
  claim if succeeds { result.text.starts_with(text) }

  var pool = parse(text)
  real = pool.result_of(winner, loser, extent)
  standing = pool.record(real)

  newline = if text.contains("\r\n") { "\r\n" } else { "\n" }
  var added = ""
  if not text.ends_with("\n") { added += newline }
  if not pool.ends_in_results { added += "{newline}[results]{newline}" }
  added += "{pool.teams.name(real.winner)}, {verb(extent)}, {pool.teams.name(real.loser)}{newline}"
  pool.ends_in_results = true

  summary = pool.summarize(real, standing)
  Entered { pool, text: "{text}{added}", summary }
}

fn Pool.summarize(self, real: Result, standing: Standing) -> Text {
  rules = @rounds[standing.round]
  winner = @teams.name(real.winner)
  loser = @teams.name(real.loser)
  if standing.winner_needs == 0 { return "{rules.name}: {winner} knocked out {loser}." }

  score = "{rules.wins_needed - standing.winner_needs}-{rules.wins_needed - standing.loser_needs}"
  "{rules.name}: {winner} beat {loser}, which makes it {score}."
}

fn Pool.read_result(edit self, row: Row) {
  usage = "expected a result such as \"Owls, beat, Foxes\" or \"Owls, knocked out, Foxes\""
  [winner, word, loser] = row.cells else fail row.mistake(usage)
  extent = Extent.all.first_where(known => word.equals_no_case_ascii(verb(known)))
    else fail row.mistake(usage)
  _ = @record(@result_of(winner, loser, extent)) catch refused { fail row.mistake(refused.why) }
}

fn Pool.result_of(self, winner: Str, loser: Str, extent: Extent) -> Result {
  Result { winner: @team_called(winner), loser: @team_called(loser), extent }
}

fn Pool.team_called(self, name: Str) -> Team {
  @teams.find(name) else fail Refused { why: teams.unknown(name) }
}

fn Pool.record(edit self, real: Result) -> Standing {
  @bracket.record(real) catch refusal { fail Refused { why: @explain(real, refusal) } }
}

fn Pool.explain(self, real: Result, refusal: Refusal) -> Text {
  pair = "{@teams.name(real.winner)} and {@teams.name(real.loser)}"
  match refusal {
    :same_team => "{@teams.name(real.winner)} can't play itself"
    :already_out(team) => "{pair} can't play: {@teams.name(team)} went out earlier"
    :not_there_yet(team, round) => {
      "{pair} can only meet in {@rounds[round].name}, and no result has put {@teams.name(team)} there"
    }
  }
}
