// The command line, the pool's file and the exit codes.
import cli
import io
import system
import ./advice { Advice }
import ./appraisal { Appraisal }
import ./bracket { Extent }
import ./forecast { Forecast }
import ./pool
import ./report
import ./sections { Mistake }

// Works out the odds in a knockout bracket, and the best picks for a prediction pool.
data Options {
  exact: Bool,  // print fractions in place of rounded numbers
  command: Command,
}

type Command =
  | odds(file: cli.File)  // print each team's chance of reaching each round
  | meetings(file: cli.File)  // print who may meet whom, and how likely that is
  | picks(file: cli.File, PicksOptions)  // print the sheet with the highest expected score
  | standings(file: cli.File)  // print each entrant's points, and who can still win
  | sheet(file: cli.File, name: Text)  // print an entrant's sheet
  | result(file: cli.File, winner: Text, loser: Text, ResultOptions)  // enter a game's result

data PicksOptions {
  champion: Text?,  // print the best sheet on which TEAM wins the final, and what that costs
  line: Bool,       // print it as a line for [sheets]
}

data ResultOptions {
  series: Bool,  // the winner has won the whole series, whatever its score
}

Options is cli.Cli { command as "COMMAND" }
PicksOptions is cli.Cli { champion as "--champion TEAM" }
ResultOptions is cli.Cli

type OutputLost { why: Text }

// Only `save_result` changes a file.
claim never uses files except [files.read, save_result]

fn run(options: Options) {
  // Only `result` saves anything, and it saves just the result that it was given.
  claim save_result.calls.size <= 1
  claim before save_result(_, winner, loser, extent) {
    options.command is :result(_, given_winner, given_loser, given)
      and winner == given_winner
      and loser == given_loser
      and (extent == :series) == given.series
  }

  // It always tries to, and doesn't succeed unless it has.
  claim if options.command is :result(_, _, _, _) { save_result called }
  claim if succeeds and options.command is :result(_, _, _, _) { save_result returned _ }

  // A game that's entered again counts twice. So a saved result is always reported, and before any
  // odds are worked out, which can take long enough for the user to give up.
  claim after save_result returned _ { io.write_stdout called }
  claim before Forecast.new(_, _) {
    after save_result returned entered {
      any io.write_stdout(said) returned _ { said.starts_with(entered.summary) }
    }
  }

  style: report.Style = if options.exact { :exact } else { :rounded }
  output = match options.command {
    :odds(file) => report.odds(load(file.path()), style)
    :meetings(file) => report.meetings(load(file.path()), style)
    :picks(file, given) => picks(load(file.path()), given, style)
    :standings(file) => report.standings(load(file.path()), style)
    :sheet(file, name) => entrants_sheet(load(file.path()), name, style)
    :result(file, winner, loser, given) => {
      entered = save_result(file.path(), winner, loser, if given.series { :series } else { :game })
      io.write_stdout("{entered.summary}\n\n") catch e { fail cut_short(options.command, e) }
      report.odds(entered.pool, style)
    }
  }

  io.with_stdout(add => add(output)) catch e { fail cut_short(options.command, e) }
}

fn picks(loaded: pool.Pool, given: PicksOptions, style: report.Style) -> Text {
  advice = match given.champion {
    none => Advice(loaded)
    some(name) => Advice.for_champion(loaded, name)
  }

  if given.line { report.picks_line(loaded, advice) } else { report.picks(loaded, advice, style) }
}

fn entrants_sheet(loaded: pool.Pool, name: Str, style: report.Style) -> Text {
  report.sheet_table(loaded, Appraisal.of_entrant(loaded, name), style)
}

fn cut_short(command: Command, cause: io.Error) -> OutputLost {
  saved = if command is :result(_, _, _, _) { "the result was saved, but " } else { "" }
  OutputLost { why: "{saved}the output is incomplete: {cause}" }
}

fn load(path: Path) -> pool.Pool { pool.parse(io.read_text(path)) }

// Other runs wait while this one checks its result and saves it.
fn save_result(path: Path, winner: Str, loser: Str, extent: Extent) -> pool.Entered {
  claim never uses files except [io.update]
  claim io.update.calls.size == 1
  claim succeeds == io.update returned _

  var saved: pool.Entered? = none
  io.update(path, contents => {
    // What's saved is the file as it was just read, with this result entered.
    claim if succeeds {
      contents is some(was)
        and was.utf8() is some(before)
        and pool.enter(before, winner, loser, extent) returns after
        and result == after.text.bytes
    }

    // A result that the pool accepts is never turned away here.
    claim if contents is some(was)
        and was.utf8() is some(before)
        and pool.enter(before, winner, loser, extent) returns _ {
      succeeds
    }

    bytes = contents else fail io.error(path, :missing)
    text = bytes.utf8() else fail io.error(path, :not_utf8)
    entered = pool.enter(text, winner, loser, extent)
    updated = copy entered.text.bytes
    saved = entered
    updated
  }) catch io.Error(e) {
    if saved is none { fail e }

    // A save that fails late may still have replaced the file.
    fail OutputLost { why: "{e}, so see if the file has the result before you enter it again" }
  }

  saved else panic("an update that succeeds has called its closure")
}

fn complain(exit_code: u8, message: Str) -> u8 {
  io.report(exit_code, "knockout: {system.unquoted_line(message)}")
}

fn main() -> u8 {
  options = cli.read<Options>("knockout") catch e { return cli.report(e) }
  run(options) catch failure {
    return match failure {
      Mistake(mistake) => complain(1, mistake.describe())
      pool.Refused(refused) => complain(1, "refused: {refused.why}")
      io.Error(e) => complain(2, "{e}")
      OutputLost(lost) => complain(3, lost.why)
    }
  }

  0
}
