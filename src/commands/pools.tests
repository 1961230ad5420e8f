// Pools that the tests of several commands share.

pub const example: Str = embed "../../example.txt"

// Otters have won their quarterfinal and lost a game of their semifinal. Badgers and Moles have yet
// to play.
pub const half_played = example + "\n[results]\nOtters, beat, Hares\nOwls, beat, Otters\n"

// The example's cup after its quarterfinals, with five entrants.
pub const office_cup = example + """

  [results]
  Otters, beat, Hares
  Badgers, beat, Moles

  [sheets]
  Ann, Hares, Badgers, Owls, Foxes, Owls
  Bob, otters, moles, otters, moles, otters
  Cy Young, Otters, Badgers, Owls, Badgers, Badgers
  Dee, Hares, Moles, Hares, Foxes, Hares
  Eve, Otters, Badgers, Owls, Foxes, Owls

  """

// The same, once Otters have won a game of their semifinal.
pub const otters_lead = office_cup + "\n[results]\nOtters, beat, Owls\n"

// Small enough to check by hand.
pub const trio = """
  [bracket]
  Owls, 1
  bye
  Foxes, 2
  Hares, 3
  [rounds]
  Semifinal, points 1, upset 1
  Final, best of 3, points 2
  [chances]
  , Foxes, Hares
  Owls, 1/2, 3/4
  Foxes, -, 60%

  """

// Its last section is [sheets], so a test can add more of them.
pub const four_teams = """
  [bracket]
  Owls, 1
  Moles, 4
  Foxes, 2
  Hares, 3
  [rounds]
  Semifinal, points 1
  Final, points 2, upset 3
  [chances]
  vs, Moles, Foxes, Hares
  Owls, 100%, 50%, 75%
  Moles, -, 25%, 50%
  Foxes, -, -, 50%
  [sheets]
  Ann, Owls, Foxes, Owls

  """

// Owls against Foxes. `round` is the one line of [rounds], which is the file's fifth.
pub fn one_match(round: Str) -> Text {
  "[bracket]\nOwls\nFoxes\n[rounds]\n{round}\n[chances]\nvs, Foxes\nOwls, 60%\n"
}
