// The commands `odds` and `meetings`.
import server/scenarios { run_command, write_file }
import ../main { with_tool }
import ./helpers { printed }
import ./pools { trio }

test "the odds are rounded, or exact on request" with scenarios {
  with_tool(() => {
    expect run_command("odds trio") == printed([
      "Team   Final  Title",
      "Owls    100%  63.8%",
      "Foxes  60.0%  30.0%",
      "Hares  40.0%   6.3%",
    ])
    expect run_command("odds trio --exact") == printed([
      "Team   Final  Title",
      "Owls   1      51/80",
      "Foxes  3/5    3/10",
      "Hares  2/5    1/16",
    ])
  })
}

test "the meetings are those that are still to come" with scenarios {
  with_tool(() => {
    expect run_command("meetings trio") == printed([
      "Round      Team   Against  Chance",
      "Semifinal  Foxes  Hares      100%",
      "Final      Owls   Foxes     60.0%",
      "Final      Owls   Hares     40.0%",
    ])
    write_file("later", "{trio}[results]\nHares, beat, Foxes\n")
    expect run_command("meetings later")
      == printed(["Round  Team  Against  Chance", "Final  Owls  Hares      100%"])
    write_file("over", "{trio}[results]\nHares, beat, Foxes\nOwls, knocked out, Hares")
    expect run_command("meetings over") == printed(["Every match has been played."])
  })
}
