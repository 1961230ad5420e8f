// The command line, the pool's file and the exit codes.
import cli
import io
import system
import ./pool
import ./report
import ./sections { Mistake }

// Works out the odds in a knockout bracket, and the best picks for a prediction pool.
data Options {
  exact: Bool,  // print fractions in place of rounded numbers
  command: Command,
}

type Command =
  | odds(file: cli.File)      // print each team's chance of reaching each round
  | meetings(file: cli.File)  // print who may meet whom, and how likely that is

Options is cli.Cli { command as "COMMAND" }

type OutputLost { why: Text }

fn run(options: Options) {
  style: report.Style = if options.exact { :exact } else { :rounded }
  output = match options.command {
    :odds(file) => report.odds(load(file.path()), style)
    :meetings(file) => report.meetings(load(file.path()), style)
  }

  io.with_stdout(add => add(output)) catch e { fail OutputLost { why: e.text() } }
}

fn load(path: Path) -> pool.Pool { pool.parse(io.read_text(path)) }

fn complain(exit_code: u8, message: Str) -> u8 {
  io.report(exit_code, "knockout: {system.unquoted_line(message)}")
}

fn main() -> u8 {
  options = cli.read<Options>("knockout") catch e { return cli.report(e) }
  run(options) catch failure {
    return match failure {
      Mistake(mistake) => complain(1, mistake.describe())
      io.Error(e) => complain(2, "{e}")
      OutputLost(lost) => complain(3, "the output is incomplete: {lost.why}")
    }
  }

  0
}
