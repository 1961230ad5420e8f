// The entrants' sheets, and the commands `sheet` and `standings`.
import server/scenarios { read_file, run_command, write_file }
import ../main { with_tool }
import ./helpers { printed, refused, with_cup }
import ./pools { four_teams, one_match, otters_lead, trio }

test "sound sheets change no other command's answer, and a result goes below them" with scenarios {
  sheets = "[sheets]\nAnn, Foxes, Owls\nBob, Hares, Hares\n"
  with_tool(() => {
    write_file("with", trio + sheets)
    for command in ["odds _", "result _ Hares Foxes", "meetings _", "picks _"] {
      expect run_command(command.replace("_", "with")) == run_command(command.replace("_", "trio"))
    }

    expect read_file("with") == "{trio}{sheets}\n[results]\nHares, beat, Foxes\n"
  })
}

test "an entrant's sheet is printed with the picks that can no longer be right" with scenarios {
  with_cup(otters_lead, () => {
    expect run_command("sheet cup BOB") == printed([
      "Round         Pick    Over     Chance  Points",
      "Quarterfinal  Otters  Hares      100%    2.00",
      "Quarterfinal  Moles   Badgers      0%    0.00",
      "Semifinal     Otters  Owls      51.0%    2.04",
      "Semifinal     Moles   Foxes        0%    0.00",
      "Final         Otters  Moles     14.1%    0.56",
      "",
      "Champion: Otters",
      "Expected score: 4.60",
    ])
    expect run_command("sheet cup Owls")
      == refused(1, `refused: [sheets] has no entrant called "Owls"`)
  })
}

test "the best sheet looks the same when an entrant follows it" with scenarios {
  options = each("", " --exact")
  with_tool(() => {
    write_file("cup", four_teams)
    write_file("cup", four_teams + run_command("picks cup --line").stdout)
    expect run_command("sheet cup best{options}") == run_command("picks cup{options}")
  })
}

test "an entrant's sheet and the standings need points for every round" with scenarios {
  with_tool(() => {
    write_file("cup", four_teams.replace("points 2, ", ""))
    expect run_command(each("sheet cup Ann", "standings cup"))
      == refused(1, "the picks need points for Final, in [rounds]")
  })
}

test "the standings go by points, and then by the expected score" with scenarios {
  with_cup(otters_lead, () => {
    expect run_command("standings cup") == printed([
      "Rank  Entrant   Champion  Points  Expected   Most    Win",
      "1     Cy Young  Badgers     3.00      6.24  11.50  25.2%",
      "1     Eve       Owls        3.00      6.23  11.00  41.2%",
      "3     Bob       Otters      2.00      4.60  10.00  33.6%",
      "4     Ann       Owls        1.00      4.23   9.00    out",
      "5     Dee       Hares       0.00      1.00   2.00    out",
    ])
  })
}

test "the standings need a sheet" with scenarios {
  with_tool(() => {
    write_file(
      "cup",
      each(trio, "{trio}[sheets]\n# Ann, Foxes, Owls", one_match("Final, best of 3")),
    )
    expect run_command("standings cup")
      == refused(1, "refused: the file has no sheets, so add them under [sheets]")
  })
}

test "entrants who tie share a win, and one who needs a chance of zero isn't out" with scenarios {
  sheets = """
    Bob, Moles, Hares, Hares
    Bye, Owls, Foxes, Owls
    Dee, Moles, Foxes, Moles
    Owls, Owls, Foxes, Foxes
    """
  with_tool(() => {
    write_file("cup", four_teams + sheets)
    expect run_command("standings cup --exact") == printed([
      "Rank  Entrant  Champion  Points  Expected  Most  Win",
      "1     Ann      Owls      0       11/4      4     5/16",
      "1     Bye      Owls      0       11/4      4     5/16",
      "1     Owls     Foxes     0       11/4      7     1/4",
      "1     Bob      Hares     0       9/8       6     1/8",
      "1     Dee      Moles     0       1/2       7     0",
    ])
  })
}

test "once every match is over, those who are first share the win" with scenarios {
  played = """
    Bob, Owls, Hares, Hares
    Cy, Owls, Foxes, Owls
    [results]
    Moles, beat, Owls
    Foxes, beat, Hares
    Moles, beat, Foxes
    """
  with_tool(() => {
    write_file("cup", four_teams + played)
    expect run_command("standings cup") == printed([
      "Rank  Entrant  Champion  Points  Expected  Most    Win",
      "1     Ann      Owls        1.00      1.00  1.00  50.0%",
      "1     Cy       Owls        1.00      1.00  1.00  50.0%",
      "3     Bob      Hares       0.00      0.00  0.00    out",
    ])
  })
}

// Only P and Q have no bye, and every game is even.
fn seventeen_teams() -> Text {
  names = "A,B,C,D,E,F,G,H,I,J,K,L,M,N,O,P,Q"
  var text = "[bracket]\nA\nbye\nP\nQ\n"
  for team in "HIDMELBOGJCNFK".chars { text += "{team}\nbye\n" }

  text += "[rounds]\n"
  for round in 1..=5 { text += "Round {round}, points {round}\n" }

  text += "[chances]\nvs,{names}\n"
  for at, team in names.split(',').list() { text += "{team}{",.5".repeat(at)}\n" }

  text + """
    [sheets]
    Ann, Q, Q, I, M, L, O, J, N, K, Q, M, O, N, Q, O, Q
    Bob, P, A, H, D, E, B, G, C, F, A, D, B, C, A, B, A

    """
}

test "Win is left out with 16 matches left, and shown with 15" with scenarios {
  with_tool(() => {
    write_file("cup", seventeen_teams())
    expect run_command("standings cup") == printed([
      "Rank  Entrant  Champion  Points  Expected   Most",
      "1     Bob      A           0.00     12.81  42.00",
      "1     Ann      Q           0.00     11.53  42.00",
      "",
      "Win is shown once at most 15 matches are left.",
    ])

    write_file("cup", "{seventeen_teams()}[results]\nP, beat, Q")
    shown = run_command("standings cup").stdout.lines()
    expect shown.size == 3 and shown[0].ends_with("Win") and shown[1].ends_with("%")
  })
}
