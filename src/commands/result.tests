// The command `result`: what it prints, what it refuses and how it saves.
import server/scenarios {
  check_all_or_nothing, check_concurrent, read_file, run_command, start_command, write_file,
}
import ../main { with_tool }
import ./helpers { printed, refused }
import ./pools { half_played, office_cup, otters_lead, trio }

test "results update the odds, game by game" with scenarios {
  with_tool(() => {
    expect run_command("result trio hares foxes") == printed([
      "Semifinal: Hares knocked out Foxes.",
      "",
      "Team   Final  Title",
      "Owls    100%  84.4%",
      "Hares   100%  15.6%",
      "Foxes    out    out",
    ])
    expect run_command("result trio Hares Owls --exact") == printed([
      "Final: Hares beat Owls, which makes it 1-0.",
      "",
      "Team   Final  Title",
      "Owls   1      9/16",
      "Hares  1      7/16",
      "Foxes  out    out",
    ])
    expect run_command("result trio Owls Hares --series").stdout
      .starts_with("Final: Owls knocked out Hares.")
    expect run_command("odds trio") == printed([
      "Team   Final  Title",
      "Owls    100%   100%",
      "Hares   100%    out",
      "Foxes    out    out",
    ])
  })
}

test "a game is saved below the sheets, and changes the odds of its series" with scenarios {
  with_tool(() => {
    write_file("cup", office_cup)
    expect run_command("result cup Otters Owls") == printed([
      "Semifinal: Otters beat Owls, which makes it 1-0.",
      "",
      "Team     Semifinal  Final  Title",
      "Owls          100%  49.0%  31.3%",
      "Foxes         100%  50.0%  29.5%",
      "Badgers       100%  50.0%  25.2%",
      "Otters        100%  51.0%  14.1%",
      "Hares          out    out    out",
      "Moles          out    out    out",
    ])
    expect read_file("cup") == otters_lead
  })
}

test "a team that's behind can win the whole series, and then waits for its next rival"
    with scenarios {
  with_tool(() => {
    write_file("cup", half_played)
    expect run_command("result cup otters OWLS --series --exact") == printed([
      "Semifinal: Otters knocked out Owls.",
      "",
      "Team     Semifinal  Final    Title",
      "Foxes    1          193/320  236179697/512000000",
      "Otters   1          1        35935149/128000000",
      "Badgers  7/10       7/20     14931/62500",
      "Moles    3/10       3/64     1952991/102400000",
      "Owls     1          out      out",
      "Hares    out        out      out",
    ])
    expect run_command("result cup Otters Foxes") == refused(
      1,
      "refused: Otters and Foxes can only meet in Final, and no result has put Foxes there",
    )
    expect read_file("cup") == "{half_played}Otters, knocked out, Owls\n"
  })
}

test "a result that's refused changes nothing" with scenarios {
  with_tool(() => {
    expect run_command("result trio Owls Hares") == refused(
      1,
      "refused: Owls and Hares can only meet in Final, and no result has put Hares there",
    )
    expect run_command("result trio Owls Bats")
      == refused(1, `refused: the bracket has no team called "Bats"`)
    expect read_file("trio") == trio
    expect run_command("result x Owls Hares") == refused(2, `"x": no such file or folder`)
    expect read_file("x") is none
  })
}

table Concurrent | arguments: Str {
  odds           | "odds trio"
  foxes_win      | "result trio Foxes Hares"
  hares_win      | "result trio Hares Foxes"
  final_game     | "result trio Owls Foxes"
}

test "two commands at once act as if one ran after the other" (
  first: Concurrent,
  second: Concurrent,
) with scenarios {
  with_tool(() => check_concurrent(first.arguments, second.arguments))
}

test "whatever fails, the file has the result or is as it was" with scenarios {
  with_tool(() => check_all_or_nothing("result trio Foxes Hares"))
}

test "a result is reported as saved even if the reader has gone" with scenarios {
  with_tool(() => {
    process = start_command("result trio Foxes Hares")
    process.close_output()
    expect process.wait_for_exit(1m) == 3
    expect process.stderr().starts_with("knockout: the result was saved, but")
    expect read_file("trio") == "{trio}\n[results]\nFoxes, beat, Hares\n"
  })
}

test "the exit code says whether a disk's failure may have left the result in" with scenarios {
  with_tool(() => {
    // The first change takes the lock, before the file is read.
    scenarios.main_host().edit_disk(disk => { disk.failing_changes = [0] })
    expect run_command("result trio Foxes Hares")
      == refused(2, `"trio": the system reported an error`)
    expect read_file("trio") == trio

    scenarios.main_host().edit_disk(disk => { disk.free_bytes = 0 })
    expect run_command("result trio Foxes Hares") == refused(
      3,
      `"trio": the disk is full, so see if the file has the result before you enter it again`,
    )
    expect read_file("trio") == trio
  })
}
