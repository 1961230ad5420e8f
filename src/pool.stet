// A pool's file as a whole: reading it, and entering results.
import ./bracket { Bracket, Extent, Refusal, Result, Round, Team }
import ./estimates { Estimates }
import ./rounds { Rules }
import ./sections { Mistake, Row }
import ./teams { Teams }

pub type Pool {
  pub readonly teams: Teams,
  pub readonly rounds: List<Rules>,
  pub readonly estimates: Estimates,
  pub readonly bracket: Bracket,
}

// A result that can't be entered.
pub data Refused { why: Text }

// The middle cell of a line in [results].
table verb(extent: Extent) -> Str {
  :game   => "beat"
  :series => "knocked out"
}

pub fn parse(text: Str) -> Pool {
  file = sections.split(text)
  entered = teams.read(file.rows_of(:bracket))
  rules = rounds.read(file.rows_of(:rounds), entered)
  chances = estimates.read(file.rows_of(:chances), entered)
  drawn = bracket.draw(entered.slots, rules.map(round => round.wins_needed))
    else panic("there are at least two teams")

  var pool = Pool { teams: entered, rounds: rules, estimates: chances, bracket: drawn }
  for row in file.rows_of(:results) { pool.read_result(row) }
  pool
}

fn Pool.read_result(edit self, row: Row) {
  usage = "expected a result such as \"Owls, beat, Foxes\" or \"Owls, knocked out, Foxes\""
  [winner, word, loser] = row.cells else fail row.mistake(usage)
  extent = Extent.all.first_where(known => word.equals_no_case_ascii(verb(known)))
    else fail row.mistake(usage)
  _ = @record(@result_of(winner, loser, extent)) catch refused { fail row.mistake(refused.why) }
}

fn Pool.result_of(self, winner: Str, loser: Str, extent: Extent) -> Result {
  Result { winner: @team_called(winner), loser: @team_called(loser), extent }
}

fn Pool.team_called(self, name: Str) -> Team {
  @teams.find(name) else fail Refused { why: teams.unknown(name) }
}

fn Pool.record(edit self, real: Result) -> Round {
  @bracket.record(real) catch refusal { fail Refused { why: @explain(real, refusal) } }
}

fn Pool.explain(self, real: Result, refusal: Refusal) -> Text {
  pair = "{@teams.name(real.winner)} and {@teams.name(real.loser)}"
  match refusal {
    :same_team => "{@teams.name(real.winner)} can't play itself"
    :already_out(team) => "{pair} can't play: {@teams.name(team)} went out earlier"
    :not_there_yet(team, round) => {
      "{pair} can only meet in {@rounds[round].name}, and no result has put {@teams.name(team)} there"
    }
  }
}
