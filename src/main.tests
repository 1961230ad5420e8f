// These tests run the real main on a simulated machine.
import random
import tasks
import unicode
import server/scenarios { read_file, run_command, start_command, write_file }
import ./commands/helpers { expect_mistake, not_a_team, printed, refused }
import ./commands/pools { example, four_teams, office_cup, one_match, trio }

// The machine starts with one file, "trio".
pub fn with_tool(scene: fn()) {
  scenarios.run(main, autostart: false, files: [("trio", trio)], scene)
}

test "a file that's faulty or missing is reported" with scenarios {
  with_tool(() => {
    write_file("bad", trio.replace("60%", "160%"))
    expect run_command("odds bad")
      == refused(1, `line 12: expected a chance such as 60%, 0.6 or 3/5, not "160%"`)
    expect run_command("odds x") == refused(2, `"x": no such file or folder`)
    expect run_command("").exit_code == 2
    expect run_command("--help").stdout.contains("usage")
  })
}

// Changes one byte of a sound file, or cuts the file there, and asks for every report of it.
fn report_damaged(text: Str, index: Int, new_byte: u8?) {
  var input = copy text.bytes
  if new_byte is some(byte) { input[index] = byte } else { input.truncate(index) }
  _ = tasks.isolated(limits: tasks.Limits { cpu: :total(1s), memory: 1 << 28 }, () => {
    parsed = pool.parse(input.utf8_lossy()) catch _ { return 0 }
    var reports = parsed.entries.map(entry => report.entrants_sheet(parsed, entry.name, :exact))
    if not parsed.entries.is_empty() { reports.push(report.leaderboard(parsed, :rounded)) }

    // The damage may have left a round without points.
    reports.push(report.picks(parsed, :exact) catch _ { "" })
    reports.push(report.odds(parsed, :exact))
    reports.push(report.meetings(parsed, :rounded))
    reports.sum(shown => shown.size)
  })
}

test "a damaged file doesn't crash or hang the program" (position: u16, new_byte: u8?) {
  text = "{example}[results]\nOtters, knocked out, Hares\nOwls, beat, Otters\n"
  report_damaged(text, Int(position) % text.size, new_byte)
}

test "damaged sheets don't crash or hang the program" (position: u16, new_byte: u8?) {
  index = example.size + Int(position) % (office_cup.size - example.size)
  report_damaged(office_cup, index, new_byte)
}

test "a reader that goes away ends the tool with 141" with scenarios {
  with_tool(() => {
    process = start_command("odds trio")
    process.close_output()
    expect process.wait_for_exit(1m) == 141
  })
}

test "a team that's written as #1 Duke is refused, and not left out" with scenarios {
  text = """
    [bracket]
    #1 Duke
    #2 Kansas
    Yale
    Navy
    [chances]
    vs, Yale, Navy
    #1 Duke, 90%, 90%
    #2 Kansas, 80%, 80%
    Yale, -, 60%
    """
  message =
    `line 2: a team's name can't start with "#", and a space after the "#" makes it a comment`
  with_tool(() => {
    expect_mistake(text, message)
    expect_mistake(text.replace("#2 ", ""), message)
  })
}

test "any other line that starts with # is a comment" with scenarios {
  text = """
    #2027 cup
    [bracket]
    # 1 plays 4
    #East
    [IT] Owls, 1
    bye, 4
    Foxes #2, 2
    Hares, 3
    [chances]
    #1 game each
    vs, Foxes #2, Hares
    [IT] Owls, 60%, 80%
    Foxes #2, -, 75%
    """
  with_tool(() => {
    write_file("cup", text)
    expect run_command("odds cup") == printed([
      "Team       Final  Title",
      "[IT] Owls   100%  65.0%",
      "Foxes #2   75.0%  30.0%",
      "Hares      25.0%   5.0%",
    ])
  })
}

test "a series is the best of at most 99 games" with scenarios {
  with_tool(() => {
    write_file("cup", one_match("Final, best of 99"))
    expect run_command("odds cup") == printed(["Team   Title", "Owls   97.8%", "Foxes   2.2%"])
    for games in ["101", "100", "1000001", "99999999999999999999999"] {
      expect_mistake(
        one_match("Final, best of {games}"),
        "line 5: a series is the best of at most 99 games",
      )
    }
  })
}

test "a team that's called Bye is told that its name is the cause" with scenarios {
  text = """
    [bracket]
    Bye, 1
    Yale, 4
    Kansas, 2
    Navy, 3
    [chances]
    vs, Yale, Kansas, Navy
    Bye, 90%, 55%, 90%
    Yale, -, 20%, 60%
    Kansas, -, -, 80%
    """
  with_tool(() => {
    expect_mistake(text, "line 8: {not_a_team}")
    expect run_command("result trio Owls Bye") == refused(1, "refused: {not_a_team}")
    expect read_file("trio") == trio
  })
}

test "a team whose name starts with [ is told that it needs a seed" with scenarios {
  with_tool(
    () => expect_mistake(
      "[bracket]\n[IT] Owls\n[HR] Foxes\n[chances]\nvs, [HR] Foxes\n[IT] Owls, 60%\n",
      "line 2: the sections are [bracket], [rounds], [chances], [results] and [sheets], "
        + `and a team whose name starts with "[" needs a seed`,
    )
  )
}

test "a mistake in a sheet stops every command" with scenarios {
  with_tool(() => {
    expect_mistake(
      "{four_teams}Bob, Owls, Foxes, Hares\n",
      `line 16: Bob's pick in Final has to be Owls or Foxes, not "Hares"`,
    )
    expect_mistake(
      "{four_teams}#1 Fan, Owls, Hares, Hares\n",
      `line 16: an entrant's name can't start with "#", and a space after the "#" makes it a comment`,
    )
  })
}

test "a sheet that has landed among the results is told where it goes" with scenarios {
  added = """
    [sheets]
    Ann, Hares, Badgers, Owls, Foxes, Owls

    [results]
    Otters, beat, Hares
    Best, Otters, Badgers, Owls, Foxes, Owls

    """
  with_tool(() => {
    expect_mistake(
      example + added,
      `line 32: expected a result such as "Owls, beat, Foxes" or "Owls, knocked out, Foxes", `
        + "and a sheet goes under [sheets]",
    )
  })
}

test "a setting in a round's name is refused, however it's spaced" with scenarios {
  name = each("Final best\u{a0}of 5", "Final best  of 5", "Final best of\u{a0}5")
  with_tool(() => {
    expect_mistake(
      one_match(name),
      `line 5: "best of" is part of this round's name, so give it its own cell, after a comma`,
    )
  })
}

test "a pasted name can be typed, and is printed and saved as it's listed" with scenarios {
  text = """
    [bracket]
    Red\u{a0}Sox
    Foxes
    [rounds]
    Final, best  of\u{a0}3
    [chances]
    vs, Foxes
    Red \u{2009}Sox, 60%

    """
  with_tool(() => {
    write_file("cup", text)
    expect run_command("result cup 'red sox' Foxes") == printed([
      "Final: Red\u{a0}Sox beat Foxes, which makes it 1-0.",
      "",
      "Team     Title",
      "Red\u{a0}Sox  84.0%",
      "Foxes    16.0%",
    ])
    expect read_file("cup") == "{text}\n[results]\nRed\u{a0}Sox, beat, Foxes\n"
  })
}

test "a sheet that's pasted again with two spaces isn't a second entrant" with scenarios {
  sheets = "[sheets]\nAnn Lee, Owls\nBob, Foxes\nAnn  Lee, Owls\n"
  with_tool(() => {
    expect_mistake(one_match("Final, points 1") + sheets, "line 12: Ann  Lee is in [sheets] twice")
  })
}

// All of Unicode's space separators.
const spaces = " \u{a0}\u{1680}\u{2000}\u{2001}\u{2002}\u{2003}\u{2004}\u{2005}\u{2006}\u{2007}"
  + "\u{2008}\u{2009}\u{200a}\u{202f}\u{205f}\u{3000}"

// Replaces each _ with its own run of spaces.
fn respaced(text: Str, edit rng: random.Rng) -> Text {
  kinds = spaces.char_list()
  var changed = ""
  for letter in text.chars {
    if letter != '_' {
      changed.push_char(letter)
      continue
    }

    for _ in 0..=rng.below(3) { changed.push_char(kinds[rng.below(kinds.size)]) }
  }

  changed
}

// It has a _ in every kind of cell that can have a space. RedSox and AnnLee are other names.
const spaced_cup = """
  [bracket]
  Red_Sox,_1
  RedSox,_4
  Los_Ángeles_Owls,_2
  Blue_Jays,_3
  [rounds]
  Round_1_(best_of_3),_best_of_3,_points_1,_upset_2,_per_seed_1/2
  The_best_of_all,_best_of_5,_points_4
  [chances]
  one_game,_RedSox,_Los_Ángeles_Owls,_Blue_Jays
  Red_Sox,_60%,_55%,_2/3
  RedSox,_-,_25%,_50%
  Los_Ángeles_Owls,_-,_-,_70%
  [sheets]
  Ann_Lee,_Red_Sox,_Blue_Jays,_Red_Sox
  AnnLee,_RedSox,_Los_Ángeles_Owls,_Los_Ángeles_Owls
  [results]
  Blue_Jays,_knocked_out,_Los_Ángeles_Owls
  Red_Sox,_beat,_RedSox

  """

// What a command gives, apart from the spaces in it.
fn words_from(arguments: Str) -> (Bool, Text) {
  ran = run_command(arguments)
  (ran.exit_code == 0, unicode.words(ran.stdout + ran.stderr).join(" "))
}

test "the spaces between words change no answer, and names keep their listed spelling" (seed: Int)
    with scenarios {
  with_tool(() => {
    var rng = random.new(seed)
    text = respaced(spaced_cup, edit rng)
    write_file("odd", text)
    write_file("plain", spaced_cup.replace("_", " "))
    for command in [
      "odds FILE",
      "meetings FILE",
      "picks FILE --champion 'blue_jays'",
      "standings FILE",
      "sheet FILE '_ann_lee_'",
      "result FILE 'red_sox' RedSox",
      "result FILE 'Blue_Jays' 'Red_Sox' --series",
      "standings FILE",
    ] {
      wanted = words_from(command.replace("FILE", "plain").replace("_", " "))
      expect wanted.0 and words_from(respaced(command.replace("FILE", "odd"), edit rng)) == wanted
    }

    listed = text.lines().map(line => line.cut(',').0)
    (sox, jays, round, ann) = (listed[1], listed[4], listed[6], listed[14])
    expect read_file("odd") == "{text}{sox}, beat, RedSox\n{jays}, knocked out, {sox}\n"
    expect run_command("picks odd --line").stdout == "Best, {sox}, {jays}, {jays}\n"
    expect run_command("picks odd").stdout.contains(round)
    expect run_command("standings odd").stdout.contains(ann)
  })
}

test "the spaces between words hide no mistake" (seed: Int) with scenarios {
  with_tool(() => {
    var rng = random.new(seed)
    for (sound, faulty) in [
      ("RedSox,_4", "red_sox,_4"),
      ("AnnLee", "ANN_LEE"),
      ("all,_best_of_5", "all_best_of_5"),
      ("all,_best_of_5", "all_per_seed_.5"),
      ("all,_best_of_5,_points_4", "all_points_4"),
      ("The_best_of_all", "best_of_five"),
      ("The_best_of_all", "Upset_Saturday"),
      ("points_4", "best_of_7"),
      ("best_of_5", "best_of_101"),
    ] {
      text = spaced_cup.replace(sound, faulty)
      write_file("odd", respaced(text, edit rng))
      write_file("plain", text.replace("_", " "))
      wanted = words_from("odds plain")
      expect not wanted.0 and words_from("odds odd") == wanted
    }
  })
}

test "rounds that are listed from the final down are refused" with scenarios {
  var lines = example.lines().map(line => "{line}\n")
  lines.swap(14, 16)
  with_tool(() => {
    expect_mistake(
      lines.join(""),
      "line 16: Semifinal comes before Final, so list [rounds] from the first round to the last",
    )
  })
}

test "a comment that ends in a lone carriage return doesn't hide a result" with scenarios {
  with_tool(() => {
    write_file("cup", "{one_match("Final, best of 1")}[results]\n# Monday\rFoxes, beat, Owls\n")
    expect run_command("odds cup") == printed(["Team   Title", "Foxes   100%", "Owls     out"])
  })
}

test "a round called Best of the West is told which words it can't start with" with scenarios {
  with_tool(() => {
    expect_mistake(
      one_match("Best of the West, points 4"),
      "line 5: a round's line starts with its name, as in: Final, best of 3, points 4 "
        + `(a round's name can't start with "best of")`,
    )
  })
}
