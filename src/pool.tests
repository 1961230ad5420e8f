import sim
import tasks
import ./model { Model, Sample }
import ./verdict { verdict_on }

const three_teams = """
  [bracket]
  Owls
  bye
  Foxes
  Hares
  [rounds]
  Semifinal
  Final, best of 3
  [chances]
  , Foxes, Hares
  Owls, 1/2, 3/4
  Foxes, -, 60%

  """

fn with_results(lines: Str) -> Pool { parse("{three_teams}[results]\n{lines}") }

fn complaint(lines: Str) -> Text { verdict_on(() => with_results(lines)).describe() }

test "the file's results are played in order" {
  expect with_results("Hares, beat, Foxes\nhares, BEAT, owls").bracket.winner() is none
  expect with_results("Hares, beat, Foxes\nHares, knocked out, Owls").bracket.winner() == 2
}

test "a result that was typed into the file is checked too" {
  expect complaint("Owls, beat, Bats") == `line 14: the bracket has no team called "Bats"`
  expect complaint("Owls, beat, owls") == "line 14: Owls can't play itself"
  expect complaint("Owls, beat, Hares")
    == "line 14: Owls and Hares can only meet in Final, and no result has put Hares there"
  expect complaint("Foxes, beat, Hares\nOwls, beat, Hares")
    == "line 15: Owls and Hares can't play: Hares went out earlier"
  expect complaint(each("Foxes beat Hares", "Foxes, lost to, Hares"))
    .starts_with("line 14: expected a")
}

test "a result is added on a line of its own, under a heading" {
  added = "\n[results]\nHares, beat, Foxes\n"
  expect enter(each(three_teams, three_teams.trim_end()), "hares", "FOXES", :game).text
    == three_teams + added
  expect enter(three_teams + added, "Owls", "Hares", :series).text
    == "{three_teams}{added}Owls, knocked out, Hares\n"
  expect enter(three_teams.replace("\n", "\r\n"), "Hares", "Foxes", :game).text
    == (three_teams + added).replace("\n", "\r\n")
}

data Attempt { winner: Name, loser: Name, extent: Extent }
type Name = owls | foxes | hares

test "what's entered is what's read back" (attempts: List<Attempt>, results_come_first: Bool) {
  var text = if results_come_first { "[results]\n{three_teams}" } else { "{three_teams}# end" }
  for attempt in attempts {
    entered = enter(
      text, attempt.winner.name, attempt.loser.name, attempt.extent,
    ) catch Refused(_) {
      continue
    }

    expect parse(entered.text) == entered.pool
    text = entered.text
  }
}

test "a result is accepted just when the model has the two teams playing" (sample: Sample) {
  plain = Model(sample)
  parsed = parse(plain.text())
  for winner in plain.teams() {
    for loser in plain.teams() {
      are_playing = [1, 2, 3, 4, 5, 6, 7].any(node => {
        sides = [plain.known(2 * node), plain.known(2 * node + 1)]
        plain.known(node) is none and winner != loser and sides.has(winner) and sides.has(loser)
      })

      var changed = copy parsed
      real = changed.result_of("T{winner}", "T{loser}", :game)
      is_accepted = {
        _ = changed.record(real)
        true
      } catch _ {
        false
      }

      expect is_accepted == are_playing
    }
  }
}

// Pieces of names that look like the file's own marks, or that are trimmed or folded.
table Piece  | text: Str {
  letter     | "a"
  capital    | "A"
  space      | " "
  wide_space | "\u{3000}"
  hash       | "#"
  heading    | "[results]"
  verb       | "beat"
  quote      | `"`
  accent     | "\u{301}"
  sharp_s    | "ß"
  dotted_i   | "İ"
  order_mark | "\u{feff}"
}

type OddName = List<Piece> where 1 <= it.size <= 3

// How a file may end, after its last chance.
const endings: List<Text> = [
  "", "\n", "\r", "\r\n", "\n# end", "\n[results]", "\n[results]\n[rounds]",
]

test "a result reads back, whatever the names and however the file ends" (
  upper: OddName,
  lower: OddName,
  extent: Extent,
) {
  [winner, loser] = [upper, lower].map(name => name.map(piece => piece.text).join(""))
    else panic("there are two names")
  for ending in endings {
    text = "[bracket]\n{loser}, 1\n{winner}, 2\n[chances]\n,{winner}\n{loser}, 1/3{ending}"
    _ = parse(text) catch _ { continue }
    entered = enter(text, winner, loser, extent)
    expect entered.pool.bracket.winner() == 1 and parse(entered.text) == entered.pool
  }
}

test "a comma that's left out or mistyped is always noticed" {
  settings = each("best of 3, points 2", "points 2, upset 1", "upset .5", "per seed 1/2, best of 5")
  text = """
    [bracket]
    Owls, 1
    bye
    Foxes, 2
    Hares, 3
    [rounds]
    Round 1, {settings}
    Final, {settings}
    [chances]
    vs, Foxes, Hares
    Owls, 0.5, 1
    Foxes, -, 60%
    [results]
    Hares, beat, Foxes
    """
  expect parse(text) succeeds
  for at, byte in text.bytes {
    if byte != ',' { continue }
    for slip in ["", " ", "  ", ". ", "; ", ": ", " - ", "\t", " (", "， "] {
      // Each comma has a space after it, which is replaced too.
      expect parse("{text[..at]}{slip}{text[at + 2..]}") fails Mistake { .. }
    }
  }
}

const long = 4096

test "reading takes memory in step with the file's size, whichever parts are long" {
  names = List.filled_by(long, team => "T{team}")
  text = [
    "[bracket]",
    each(names.join("\n"), "T0\nT1" + "\nbye".repeat(long - 2)),
    "[chances]",
    each(
      ",T1\nT0,1",
      ",{names[1..].join(",")}\nT0{",1".repeat(long - 1)}",
      ",T0\n{names[1..].join(",1\n")},1",
      ",{names.join(",")}\n{names.join("\n")}",
    ),
    "[results]",
    each("", "T0, beat, T1\n".repeat(long)),
  ].join("\n")
  expect tasks.isolated(limits: tasks.Limits { memory: 200 * text.size }, () => {
    _ = parse(text) catch _ {}
  }) succeeds
}

const byes: List<Text> = ["bye", "byE", "bYe", "bYE", "Bye", "ByE", "BYe", "BYE", " bye\u{a0}"]
const not_a_team = `a team can't be called "bye"`

test "whichever team of a sound file is renamed to bye, the message says so at its first use" {
  count = each(2..=4)
  names = List.filled_by(count, team => "T{team}")
  var lines: List<Text> = ["[bracket]"]
  for name in names { lines.push("{name}, 1") }
  if count == 3 { lines.push("bye") }

  // The first team has only a row, and the last only a column.
  lines += ["[chances]", "vs,{names[1..].join(",")}"]
  header_line = lines.size
  for team in 0..count - 1 {
    lines.push("{names[team]}{",-".repeat(team)}{",1".repeat(count - 1 - team)}")
  }

  text = lines.join("\n")
  expect parse(text) succeeds
  for team, name in names {
    for bye in byes {
      expect parse(text.replace(name, bye)) fails Mistake { line, message }
        and line == header_line + (if team == 0 { 1 } else { 0 })
        and message.starts_with(not_a_team)
    }
  }
}

test "a result that has bye as a team says so, whatever its other name" {
  other = each("Owls", "Bats", "bye")
  (is_winner, extent) = (each(true, false), each(Extent.all))
  for bye in byes {
    winner: Str = if is_winner { bye } else { other }
    loser: Str = if is_winner { other } else { bye }
    expect complaint("{winner}, {verb(extent)}, {loser}").starts_with("line 14: {not_a_team}")
    expect enter(three_teams, winner, loser, extent) fails Refused { why }
      and why.starts_with(not_a_team)
  }
}

test "bye is still allowed where it isn't a team" {
  expect parse(three_teams.replace("bye", "Bye, 4")) == parse(three_teams)
  expect parse(three_teams.replace(", Foxes", "bye, Foxes")) == parse(three_teams)
  expect parse(three_teams.replace("Owls", each("Byes", "Goodbye", "Bye Bye"))) succeeds
}

const line_ends: List<Text> = ["\n", "\r\n", "\r"]

// Gives each line its own kind of end.
fn with_any_ends(lines: [Str]) -> Text {
  var text = ""
  for line in lines {
    text += line

    // Here a line feed would be the second half of the last line's end.
    text += sim.one_of(if text.ends_with("\r") { line_ends[1..] } else { line_ends[..] })
  }

  text
}

test "the kind of line end changes no pool and no line number" (sample: Sample) {
  plain = Model(sample).text()
  var lines = List<Str>()
  for line in plain.lines() {
    for _ in 0..Sim.below(3) {
      lines.push(if Sim.below(2) == 0 { "# Monday" } else { "" })
    }

    lines.push(line)
  }

  expect parse(with_any_ends(lines)) == parse(plain)

  at = Sim.below(lines.size)
  lines.insert(at, "[oops]")
  expect parse(with_any_ends(lines)) fails Mistake { line, .. } and line == at + 1
}

test "results are only added to the end, and read back, whatever the line ends" (extent: Extent) {
  last = each("", "# end", "[results]", "[results]\n# end", "[results]\n[rounds]")
  plain = three_teams + last
  before = with_any_ends(plain.lines())
  first = enter(before, "Hares", "Foxes", extent)
  second = enter(first.text, "Hares", "Owls", extent)
  expect first.text.starts_with(before) and second.text.starts_with(first.text)
  expect parse(second.text)
    == with_results("Hares, {verb(extent)}, Foxes\nHares, {verb(extent)}, Owls")
}
