// The commands `odds` and `meetings`.
import server/scenarios { run_command, write_file }
import ../main { with_tool }
import ./helpers { printed, with_cup }
import ./pools { half_played, trio }

test "the odds are rounded, or exact on request" with scenarios {
  with_tool(() => {
    expect run_command("odds trio") == printed([
      "Team   Final  Title",
      "Owls    100%  63.8%",
      "Foxes  60.0%  30.0%",
      "Hares  40.0%   6.3%",
    ])
    expect run_command("odds trio --exact") == printed([
      "Team   Final  Title",
      "Owls   1      51/80",
      "Foxes  3/5    3/10",
      "Hares  2/5    1/16",
    ])
  })
}

test "the odds are read from a spreadsheet's file, with byes side by side" with scenarios {
  text = """
    [Bracket],,,
    Owls,,,
    BYE,,,
    bye,,,
    Bye,,,
    Foxes,,,
    bye,,,
    Hares,,,
    Moles,,,
    ,,,
    [CHANCES],,,
    ,Foxes,Hares,Moles
    Owls,1/2,.75,1
    Foxes,,60%,0.5
    Hares,,,99.99%

    """
  with_cup(text, () => {
    expect run_command("odds cup") == printed([
      "Team   Semifinal  Final  Title",
      "Owls        100%   100%  60.0%",
      "Foxes       100%  60.0%  30.0%",
      "Hares     >99.9%  40.0%  10.0%",
      "Moles      <0.1%  <0.1%     0%",
    ])
  })
}

test "the meetings are those that are still to come" with scenarios {
  with_tool(() => {
    expect run_command("meetings trio") == printed([
      "Round      Team   Against  Chance",
      "Semifinal  Foxes  Hares      100%",
      "Final      Owls   Foxes     60.0%",
      "Final      Owls   Hares     40.0%",
    ])
    write_file("later", "{trio}[results]\nHares, beat, Foxes\n")
    expect run_command("meetings later")
      == printed(["Round  Team  Against  Chance", "Final  Owls  Hares      100%"])
    write_file("over", "{trio}[results]\nHares, beat, Foxes\nOwls, knocked out, Hares")
    expect run_command("meetings over") == printed(["Every match has been played."])
  })
}

test "the meetings include a series that has begun, and follow its score" with scenarios {
  with_cup(half_played, () => {
    expect run_command("meetings cup") == printed([
      "Round         Team     Against  Chance",
      "Quarterfinal  Badgers  Moles      100%",
      "Semifinal     Owls     Otters     100%",
      "Semifinal     Foxes    Badgers   70.0%",
      "Semifinal     Foxes    Moles     30.0%",
      "Final         Owls     Foxes     54.9%",
      "Final         Owls     Badgers   31.9%",
      "Final         Owls     Moles      4.3%",
      "Final         Otters   Foxes      5.4%",
      "Final         Otters   Badgers    3.2%",
      "Final         Otters   Moles      0.4%",
    ])
  })
}

test "no meeting is left once results above and below the bracket have ended it" with scenarios {
  text = """
    [results]
    Owls, Beat, Foxes
    [bracket]
    Owls
    Foxes
    [rounds]
    Final (best of 7), BEST  OF 7
    [chances]
    vs, Foxes
    Owls, 100%
    [results]
    foxes, Knocked  Out, owls

    """
  with_cup(text, () => {
    expect run_command("meetings cup") == printed(["Every match has been played."])
  })
}
