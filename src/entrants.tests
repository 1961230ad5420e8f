import ./advice { Advice }
import ./model { Model, Sample }
import ./pool
import ./report
import ./sections { Mistake }
import ./verdict { verdict_on }

const six_teams = """
  [bracket]
  Owls
  bye
  Hares
  Otters
  Foxes
  bye
  Badgers
  Moles
  [chances]
  vs, Foxes, Badgers, Hares, Otters, Moles
  Owls, 1, 1, 1, 1, 1
  Foxes, -, 1, 1, 1, 1
  Badgers, -, -, 1, 1, 1
  Hares, -, -, -, 1, 1
  Otters, -, -, -, -, 1
  [sheets]

  """

const sound = "Hares, Badgers, Owls, Foxes, Owls"

fn complaint(lines: Str) -> Text { verdict_on(() => pool.parse(six_teams + lines)).describe() }

test "a sheet's picks come round by round, in any case, and may go against the results" {
  results = each("", "\n[results]\nHares, beat, Otters\nOwls, beat, Hares")
  expect pool.parse("{six_teams}Bob, otters, MOLES, Otters, Foxes, Foxes,,{results}").entrants == [
    Entrant {
      name: "Bob",
      sheet: Sheet {
        champion: 3,
        picks: [
          Pick { round: 0, winner: 2, loser: 1 },
          Pick { round: 1, winner: 2, loser: 0 },
          Pick { round: 0, winner: 5, loser: 4 },
          Pick { round: 1, winner: 3, loser: 5 },
          Pick { round: 2, winner: 3, loser: 2 },
        ],
      },
    },
  ]
}

test "a sheet with too few or too many picks is told how many it needs" {
  needs = "line 18: a sheet needs 5 picks, one for each match, but Ann's has"
  expect complaint("Ann") == "{needs} 0"
  expect complaint("Ann, Hares, Badgers, Owls, Foxes,") == "{needs} 4"
  expect complaint("Ann, Owls, Hares, Foxes, Badgers, Owls, Foxes, Owls") == "{needs} 7"
}

test "a wrong pick is told the two teams that the sheet sent there" {
  pick = each("Otters", "Owls", "Bats", "bye", "")
  expect complaint("Ann, Hares, Badgers, Owls, {pick}, Owls")
    == "line 18: Ann's pick in Semifinal has to be Foxes or Badgers, not \"{pick}\""
}

test "of several wrong picks, the first in the line is reported" {
  expect complaint("Ann, Hares, Owls, Badgers, Foxes, Owls")
    == `line 18: Ann's pick in Quarterfinal has to be Badgers or Moles, not "Owls"`
}

test "an entrant needs a name of their own, which may be a team's" {
  expect complaint(" , {sound}") == "line 18: a sheet starts with its entrant's name"
  expect complaint("A{each("\t", "\u{1b}", "\u{202e}")}nn, {sound}")
    == "line 18: an entrant's name can't hold a control character"
  expect complaint("Zoë, {sound}\n[sheets]\nZOË, {sound}") == "line 20: ZOË is in [sheets] twice"
  expect complaint("{each("Owls", "Bye", "[IT] Ann", "Fan #1")}, {sound}") == "accepted"
}

test "a line is accepted just when the model has it as a way to fill in the bracket" (
  sample: Sample,
  which: u8,
  changed: u8,
  team: u8,
) {
  plain = Model(sample)
  outcomes = plain.outcomes()
  var winners = outcomes[Int(which) % outcomes.size].picks()
  winners[Int(changed) % winners.size] = Int(team) % 8
  text = "{plain.text()}[sheets]\nAnn, {winners.map(slot => "T{slot}").join(", ")}"

  is_sound = outcomes.any(way => way.picks() == winners)
  parsed = pool.parse(text) catch mistake {
    expect not is_sound and mistake.message.starts_with("Ann's pick in R")
    return
  }

  expect is_sound
  expect sheet.by_round(parsed.entrants[0].sheet.picks).map(pick => plain.teams()[pick.winner])
    == winners
}

test "the line for the best sheet reads back as that sheet" (sample: Sample) {
  text = Model(sample).text()
  parsed = pool.parse(text)
  best = Advice(parsed)
  expect pool.parse("{text}[sheets]\n{report.picks_line(parsed, best)}").entrants
    == [Entrant { name: "Best", sheet: best.appraisal.sheet }]
}

test "a sheet of any length that's among the results is told where it goes" (sample: Sample) {
  text = Model(sample).text()
  parsed = pool.parse(text)
  expect pool.parse(text + report.picks_line(parsed, Advice(parsed))) fails Mistake {
    line,
    message,
  }
    and line == text.count("\n") + 1
    and message.contains("a sheet goes under [sheets]")
}
