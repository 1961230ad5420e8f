// Each letter is a team, and each dot is a bye.
fn drawn(slots: Str, wins_needed: [WinsNeeded]) -> Bracket {
  draw(slots.bytes.map(slot => slot != '.'), wins_needed) else panic("there's a team")
}

// Shows each match as (upper round lower).
fn shape(bracket: Bracket) -> Text {
  match bracket {
    :team(team) => "{team}"
    :winner_of(decider) => "({shape(decider.upper)} r{decider.round} {shape(decider.lower)})"
  }
}

expect shape(drawn("abcd", [1, 1])) == "((0 r0 1) r1 (2 r0 3))"
expect draw([false, false], [1]) is none

test "a team with a bye enters in a later round" {
  expect shape(drawn(each("a.bc", ".abc"), [1, 1])) == "(0 r1 (1 r0 2))"
  expect shape(drawn("a...b.cd", [1, 1, 1])) == "(0 r2 (1 r1 (2 r0 3)))"
  expect shape(drawn("..ab", [1, 1])) == "(0 r0 1)"
}
