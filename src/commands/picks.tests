// The command `picks`, with and without a chosen champion.
import server/scenarios { run_command, write_file }
import ../main { with_tool }
import ./helpers { not_a_team, printed, refused, with_cup }
import ./pools { example, half_played, office_cup, one_match, trio }

test "the picks count the upset bonus, and follow the results" with scenarios {
  with_tool(() => {
    expect run_command("picks trio") == printed([
      "Round      Pick   Over   Chance  Points",
      "Semifinal  Hares  Foxes   40.0%    0.80",
      "Final      Owls   Hares   63.8%    1.28",
      "",
      "Champion: Owls",
      "Expected score: 2.08",
    ])
    expect run_command("result trio Foxes Hares").exit_code == 0
    expect run_command("result trio Foxes Owls").exit_code == 0
    expect run_command("picks trio --exact") == printed([
      "Round      Pick   Over   Chance  Points",
      "Semifinal  Foxes  Hares  1       1",
      "Final      Foxes  Owls   3/4     3/2",
      "",
      "Champion: Foxes",
      "Expected score: 5/2",
    ])
  })
}

test "the picks keep an upset that has happened, with its bonus" with scenarios {
  with_cup("{half_played}Otters, knocked out, Owls\n", () => {
    expect run_command("picks cup") == printed([
      "Round         Pick     Over     Chance  Points",
      "Quarterfinal  Otters   Hares      100%    2.00",
      "Quarterfinal  Badgers  Moles     70.0%    0.70",
      "Semifinal     Otters   Owls       100%    4.00",
      "Semifinal     Foxes    Badgers   60.3%    1.21",
      "Final         Foxes    Otters    46.1%    1.85",
      "",
      "Champion: Foxes",
      "Expected score: 9.75",
    ])
  })
}

test "between picks that score the same, the likelier wins, and then the upper" with scenarios {
  text = """
    [bracket]
    Owls, 4
    Foxes, 1
    Hares, 2
    Moles, 2
    [rounds]
    Semifinal, points 1, upset 1
    Final, points 0
    [chances]
    vs, Foxes, Hares, Moles
    Owls, 1/3, 1/2, 1/2
    Foxes, -, 1/2, 1/2
    Hares, -, -, 1/2

    """
  with_cup(text, () => {
    expect run_command("picks cup --exact") == printed([
      "Round      Pick   Over   Chance  Points",
      "Semifinal  Foxes  Owls   2/3     2/3",
      "Semifinal  Hares  Moles  1/2     1/2",
      "Final      Foxes  Hares  1/3     0",
      "",
      "Champion: Foxes",
      "Expected score: 7/6",
    ])
  })
}

test "the best sheet can be printed as a line for [sheets]" with scenarios {
  with_cup(office_cup, () => {
    expect run_command("picks cup --line{each("", " --exact")}")
      == printed(["Best, Otters, Badgers, Owls, Badgers, Owls"])
  })
}

test "the sheet for a chosen champion is printed with its cost" with scenarios {
  with_cup(example, () => {
    expect run_command("picks cup --champion Hares") == printed([
      "Round         Pick     Over     Chance  Points",
      "Quarterfinal  Hares    Otters    55.0%    0.55",
      "Quarterfinal  Badgers  Moles     70.0%    0.70",
      "Semifinal     Hares    Owls      14.3%    0.50",
      "Semifinal     Foxes    Badgers   60.3%    1.21",
      "Final         Hares    Foxes      5.2%    0.21",
      "",
      "Champion: Hares",
      "Expected score: 3.16",
      "Cost of this champion: 3.11",
    ])
    expect run_command("picks cup --champion owls") == printed([
      "Round         Pick     Over     Chance  Points",
      "Quarterfinal  Otters   Hares     45.0%    0.90",
      "Quarterfinal  Badgers  Moles     70.0%    0.70",
      "Semifinal     Owls     Otters    76.0%    1.52",
      "Semifinal     Foxes    Badgers   60.3%    1.21",
      "Final         Owls     Foxes     48.7%    1.95",
      "",
      "Champion: Owls",
      "Expected score: 6.28",
      "Cost of this champion: 0.00",
    ])
  })
}

test "the line for a chosen champion is named as [bracket] spells the team" with scenarios {
  with_cup(example, () => {
    expect run_command("picks cup --champion MOLES --line{each("", " --exact")}")
      == printed(["Best for Moles, Otters, Moles, Owls, Moles, Moles"])
  })
}

const otters_trail =
  example + "[results]\nOtters, beat, Hares\nBadgers, beat, Moles\nOwls, beat, Otters\n"

test "a team that's behind in a series can be chosen as champion" with scenarios {
  with_cup(otters_trail, () => {
    expect run_command("picks cup --champion Otters") == printed([
      "Round         Pick     Over     Chance  Points",
      "Quarterfinal  Otters   Hares      100%    2.00",
      "Quarterfinal  Badgers  Moles      100%    1.00",
      "Semifinal     Otters   Owls       9.0%    0.36",
      "Semifinal     Badgers  Foxes     50.0%    1.25",
      "Final         Otters   Badgers    2.5%    0.10",
      "",
      "Champion: Otters",
      "Expected score: 4.71",
      "Cost of this champion: 3.68",
    ])
  })
}

test "a champion may have been given no chance, and its cost may be exact" with scenarios {
  text = """
    [bracket]
    Red Sox
    Blues
    Greens
    Golds
    [rounds]
    Semifinal, points 1
    Final, points 2
    [chances]
    vs, Blues, Greens, Golds
    Red Sox, 100%, 2/3, 2/3
    Blues, -, 25%, 25%
    Greens, -, -, 50%
    """
  with_tool(() => {
    write_file("four", text)
    expect run_command("picks four --champion Blues") == printed([
      "Round      Pick    Over     Chance  Points",
      "Semifinal  Blues   Red Sox      0%    0.00",
      "Semifinal  Greens  Golds     50.0%    0.50",
      "Final      Blues   Greens       0%    0.00",
      "",
      "Champion: Blues",
      "Expected score: 0.50",
      "Cost of this champion: 2.33",
    ])
    expect run_command("picks four --champion Golds --exact") == printed([
      "Round      Pick     Over     Chance  Points",
      "Semifinal  Red Sox  Blues    1       1",
      "Semifinal  Golds    Greens   1/2     1/2",
      "Final      Golds    Red Sox  1/6     1/3",
      "",
      "Champion: Golds",
      "Expected score: 11/6",
      "Cost of this champion: 1",
    ])
  })
}

test "a champion that's unknown or knocked out is refused, before missing points" with scenarios {
  picks = "picks {each("cup", "pointless")}{each("", " --line")} --champion"
  with_cup(otters_trail, () => {
    write_file("pointless", "{trio.replace(", points 2", "")}[results]\nFoxes, beat, Hares\n")
    expect run_command("{picks} Wolves")
      == refused(1, `refused: the bracket has no team called "Wolves"`)
    expect run_command("{picks} bye") == refused(1, "refused: {not_a_team}")
    expect run_command("{picks} hares")
      == refused(1, "refused: Hares can't be the champion: it's been knocked out")
    expect run_command("picks pointless --champion Owls")
      == refused(1, "the picks need points for Final, in [rounds]")
  })
}

test "the loser of the final gets no line as champion" with scenarios {
  with_tool(() => {
    write_file("cup", "{one_match("Final, best of 1")}[results]\nFoxes, beat, Owls\n")
    expect run_command("picks cup --champion owls --line")
      == refused(1, "refused: Owls can't be the champion: it's been knocked out")
  })
}

test "a chosen champion's line stands beside the best one in the standings" with scenarios {
  with_tool(() => {
    best = run_command("picks trio --line").stdout
    backed = run_command("picks trio --line --champion foxes").stdout
    write_file("cup", "{trio}[sheets]\n{backed}{best}")
    expect run_command("standings cup --exact") == printed([
      "Rank  Entrant         Champion  Points  Expected  Most  Win",
      "1     Best            Owls      0       83/40     4     7/10",
      "1     Best for Foxes  Foxes     0       6/5       3     3/10",
    ])
  })
}
