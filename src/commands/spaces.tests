// Spaces and line ends, which can't be told apart on the screen.
import random
import unicode
import server/scenarios { read_file, run_command, write_file }
import ../main { with_tool }
import ./helpers { expect_mistake, printed }
import ./pools { one_match }

test "a setting in a round's name is refused, however it's spaced" with scenarios {
  name = each("Final best\u{a0}of 5", "Final best  of 5", "Final best of\u{a0}5")
  with_tool(() => {
    expect_mistake(
      one_match(name),
      `line 5: "best of" is part of this round's name, so give it its own cell, after a comma`,
    )
  })
}

test "a pasted name can be typed, and is printed and saved as it's listed" with scenarios {
  text = """
    [bracket]
    Red\u{a0}Sox
    Foxes
    [rounds]
    Final, best  of\u{a0}3
    [chances]
    vs, Foxes
    Red \u{2009}Sox, 60%

    """
  with_tool(() => {
    write_file("cup", text)
    expect run_command("result cup 'red sox' Foxes") == printed([
      "Final: Red\u{a0}Sox beat Foxes, which makes it 1-0.",
      "",
      "Team     Title",
      "Red\u{a0}Sox  84.0%",
      "Foxes    16.0%",
    ])
    expect read_file("cup") == "{text}\n[results]\nRed\u{a0}Sox, beat, Foxes\n"
  })
}

test "a sheet that's pasted again with two spaces isn't a second entrant" with scenarios {
  sheets = "[sheets]\nAnn Lee, Owls\nBob, Foxes\nAnn  Lee, Owls\n"
  with_tool(() => {
    expect_mistake(one_match("Final, points 1") + sheets, "line 12: Ann  Lee is in [sheets] twice")
  })
}

test "a comment that ends in a lone carriage return doesn't hide a result" with scenarios {
  with_tool(() => {
    write_file("cup", "{one_match("Final, best of 1")}[results]\n# Monday\rFoxes, beat, Owls\n")
    expect run_command("odds cup") == printed(["Team   Title", "Foxes   100%", "Owls     out"])
  })
}

// All of Unicode's space separators.
const spaces = " \u{a0}\u{1680}\u{2000}\u{2001}\u{2002}\u{2003}\u{2004}\u{2005}\u{2006}\u{2007}"
  + "\u{2008}\u{2009}\u{200a}\u{202f}\u{205f}\u{3000}"

// Replaces each _ with its own run of spaces.
fn respaced(text: Str, edit rng: random.Rng) -> Text {
  kinds = spaces.char_list()
  var changed = ""
  for letter in text.chars {
    if letter != '_' {
      changed.push_char(letter)
      continue
    }

    for _ in 0..=rng.below(3) { changed.push_char(kinds[rng.below(kinds.size)]) }
  }

  changed
}

// It has a _ in every kind of cell that can have a space. RedSox and AnnLee are other names.
const spaced_cup = """
  [bracket]
  Red_Sox,_1
  RedSox,_4
  Los_Ángeles_Owls,_2
  Blue_Jays,_3
  [rounds]
  Round_1_(best_of_3),_best_of_3,_points_1,_upset_2,_per_seed_1/2
  The_best_of_all,_best_of_5,_points_4
  [chances]
  one_game,_RedSox,_Los_Ángeles_Owls,_Blue_Jays
  Red_Sox,_60%,_55%,_2/3
  RedSox,_-,_25%,_50%
  Los_Ángeles_Owls,_-,_-,_70%
  [sheets]
  Ann_Lee,_Red_Sox,_Blue_Jays,_Red_Sox
  AnnLee,_RedSox,_Los_Ángeles_Owls,_Los_Ángeles_Owls
  [results]
  Blue_Jays,_knocked_out,_Los_Ángeles_Owls
  Red_Sox,_beat,_RedSox

  """

// What a command gives, apart from the spaces in it.
fn words_from(arguments: Str) -> (Bool, Text) {
  ran = run_command(arguments)
  (ran.exit_code == 0, unicode.words(ran.stdout + ran.stderr).join(" "))
}

test "the spaces between words change no answer, and names keep their listed spelling" (seed: Int)
    with scenarios {
  with_tool(() => {
    var rng = random.new(seed)
    text = respaced(spaced_cup, edit rng)
    write_file("odd", text)
    write_file("plain", spaced_cup.replace("_", " "))
    for command in [
      "odds FILE",
      "meetings FILE",
      "picks FILE --champion 'blue_jays'",
      "standings FILE",
      "sheet FILE '_ann_lee_'",
      "result FILE 'red_sox' RedSox",
      "result FILE 'Blue_Jays' 'Red_Sox' --series",
      "standings FILE",
    ] {
      wanted = words_from(command.replace("FILE", "plain").replace("_", " "))
      expect wanted.0 and words_from(respaced(command.replace("FILE", "odd"), edit rng)) == wanted
    }

    listed = text.lines().map(line => line.cut(',').0)
    (sox, jays, round, ann) = (listed[1], listed[4], listed[6], listed[14])
    expect read_file("odd") == "{text}{sox}, beat, RedSox\n{jays}, knocked out, {sox}\n"
    expect run_command("picks odd --line").stdout == "Best, {sox}, {jays}, {jays}\n"
    expect run_command("picks odd").stdout.contains(round)
    expect run_command("standings odd").stdout.contains(ann)
  })
}

test "the spaces between words hide no mistake" (seed: Int) with scenarios {
  with_tool(() => {
    var rng = random.new(seed)
    for (sound, faulty) in [
      ("RedSox,_4", "red_sox,_4"),
      ("AnnLee", "ANN_LEE"),
      ("all,_best_of_5", "all_best_of_5"),
      ("all,_best_of_5", "all_per_seed_.5"),
      ("all,_best_of_5,_points_4", "all_points_4"),
      ("The_best_of_all", "best_of_five"),
      ("The_best_of_all", "Upset_Saturday"),
      ("points_4", "best_of_7"),
      ("best_of_5", "best_of_101"),
    ] {
      text = spaced_cup.replace(sound, faulty)
      write_file("odd", respaced(text, edit rng))
      write_file("plain", text.replace("_", " "))
      wanted = words_from("odds plain")
      expect not wanted.0 and words_from("odds odd") == wanted
    }
  })
}
