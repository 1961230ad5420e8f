// The mistakes in a file that stop every command, section by section.
import server/scenarios { read_file, run_command, write_file }
import ../main { with_tool }
import ./helpers { expect_mistake, not_a_team, printed, refused }
import ./pools { example, four_teams, one_match, trio }

test "a team that's written as #1 Duke is refused, and not left out" with scenarios {
  text = """
    [bracket]
    #1 Duke
    #2 Kansas
    Yale
    Navy
    [chances]
    vs, Yale, Navy
    #1 Duke, 90%, 90%
    #2 Kansas, 80%, 80%
    Yale, -, 60%
    """
  message =
    `line 2: a team's name can't start with "#", and a space after the "#" makes it a comment`
  with_tool(() => {
    expect_mistake(text, message)
    expect_mistake(text.replace("#2 ", ""), message)
  })
}

test "any other line that starts with # is a comment" with scenarios {
  text = """
    #2027 cup
    [bracket]
    # 1 plays 4
    #East
    [IT] Owls, 1
    bye, 4
    Foxes #2, 2
    Hares, 3
    [chances]
    #1 game each
    vs, Foxes #2, Hares
    [IT] Owls, 60%, 80%
    Foxes #2, -, 75%
    """
  with_tool(() => {
    write_file("cup", text)
    expect run_command("odds cup") == printed([
      "Team       Final  Title",
      "[IT] Owls   100%  65.0%",
      "Foxes #2   75.0%  30.0%",
      "Hares      25.0%   5.0%",
    ])
  })
}

test "a team that's called Bye is told that its name is the cause" with scenarios {
  text = """
    [bracket]
    Bye, 1
    Yale, 4
    Kansas, 2
    Navy, 3
    [chances]
    vs, Yale, Kansas, Navy
    Bye, 90%, 55%, 90%
    Yale, -, 20%, 60%
    Kansas, -, -, 80%
    """
  with_tool(() => {
    expect_mistake(text, "line 8: {not_a_team}")
    expect run_command("result trio Owls Bye") == refused(1, "refused: {not_a_team}")
    expect read_file("trio") == trio
  })
}

test "a team whose name starts with [ is told that it needs a seed" with scenarios {
  with_tool(
    () => expect_mistake(
      "[bracket]\n[IT] Owls\n[HR] Foxes\n[chances]\nvs, [HR] Foxes\n[IT] Owls, 60%\n",
      "line 2: the sections are [bracket], [rounds], [chances], [results] and [sheets], "
        + `and a team whose name starts with "[" needs a seed`,
    )
  )
}

test "a series is the best of at most 99 games" with scenarios {
  with_tool(() => {
    write_file("cup", one_match("Final, best of 99"))
    expect run_command("odds cup") == printed(["Team   Title", "Owls   97.8%", "Foxes   2.2%"])
    for games in ["101", "100", "1000001", "99999999999999999999999"] {
      expect_mistake(
        one_match("Final, best of {games}"),
        "line 5: a series is the best of at most 99 games",
      )
    }
  })
}

test "rounds that are listed from the final down are refused" with scenarios {
  var lines = example.lines().map(line => "{line}\n")
  lines.swap(14, 16)
  with_tool(() => {
    expect_mistake(
      lines.join(""),
      "line 16: Semifinal comes before Final, so list [rounds] from the first round to the last",
    )
  })
}

test "a round called Best of the West is told which words it can't start with" with scenarios {
  with_tool(() => {
    expect_mistake(
      one_match("Best of the West, points 4"),
      "line 5: a round's line starts with its name, as in: Final, best of 3, points 4 "
        + `(a round's name can't start with "best of")`,
    )
  })
}

test "a pair's two chances have to add up to exactly one" with scenarios {
  with_tool(() => {
    expect_mistake(
      "[bracket]\nOwls\nFoxes\n[chances]\nvs, Owls, Foxes\nOwls, -, 33%\nFoxes, 2/3, -\n",
      "line 7: the chances of Foxes and Owls against each other don't add up to one",
    )
  })
}

test "a mistake in a sheet stops every command" with scenarios {
  with_tool(() => {
    expect_mistake(
      "{four_teams}Bob, Owls, Foxes, Hares\n",
      `line 16: Bob's pick in Final has to be Owls or Foxes, not "Hares"`,
    )
    expect_mistake(
      "{four_teams}#1 Fan, Owls, Hares, Hares\n",
      `line 16: an entrant's name can't start with "#", and a space after the "#" makes it a comment`,
    )
  })
}

test "a sheet that has landed among the results is told where it goes" with scenarios {
  added = """
    [sheets]
    Ann, Hares, Badgers, Owls, Foxes, Owls

    [results]
    Otters, beat, Hares
    Best, Otters, Badgers, Owls, Foxes, Owls

    """
  with_tool(() => {
    expect_mistake(
      example + added,
      `line 32: expected a result such as "Owls, beat, Foxes" or "Owls, knocked out, Foxes", `
        + "and a sheet goes under [sheets]",
    )
  })
}
