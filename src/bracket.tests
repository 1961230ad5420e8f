// Each letter is a team, and each dot is a bye.
fn drawn(slots: Str, wins_needed: [WinsNeeded]) -> Bracket {
  draw(slots.bytes.map(slot => slot != '.'), wins_needed) else panic("there's a team")
}

// Shows each match as (upper round lower).
fn shape(bracket: Bracket) -> Text {
  match bracket {
    :team(team) => "{team}"
    :winner_of(decider) => "({shape(decider.upper)} r{decider.round} {shape(decider.lower)})"
  }
}

expect shape(drawn("abcd", [1, 1])) == "((0 r0 1) r1 (2 r0 3))"
expect draw([false, false], [1]) is none

test "a team with a bye enters in a later round" {
  expect shape(drawn(each("a.bc", ".abc"), [1, 1])) == "(0 r1 (1 r0 2))"
  expect shape(drawn("a...b.cd", [1, 1, 1])) == "(0 r2 (1 r1 (2 r0 3)))"
  expect shape(drawn("..ab", [1, 1])) == "(0 r0 1)"
}

fn game(winner: Team, loser: Team) -> Result { Result { winner, loser, extent: :game } }

test "results carry a team to the title" {
  var bracket = drawn("a.bc", [1, 1])
  expect bracket.record(game(2, 1)).round == 0
  expect bracket.is_out(1) and not bracket.is_out(2) and bracket.winner() is none
  expect bracket.record(game(2, 0)).round == 1
  expect bracket.winner() == 2
}

test "a series goes on until one team has won most of its games" {
  var bracket = drawn("ab", [3])
  for real in [game(0, 1), game(1, 0), game(1, 0), game(0, 1)] {
    _ = bracket.record(real)
    expect bracket.winner() is none
  }

  _ = bracket.record(game(1, 0))
  expect bracket.winner() == 1
  expect bracket.record(game(0, 1)) fails :already_out(0)
}

test "a whole series can be entered at once" {
  var bracket = drawn("ab", [4])
  _ = bracket.record(game(0, 1))
  _ = bracket.record(Result { winner: 1, loser: 0, extent: :series })
  expect bracket.winner() == 1
}

test "teams that could not have met are refused" {
  var bracket = drawn("abcd", [1, 1])
  expect bracket.record(game(1, 1)) fails :same_team
  expect bracket.record(game(2, 0)) fails :not_there_yet(0, 1)
  _ = bracket.record(game(0, 1))
  expect bracket.record(game(0, 2)) fails :not_there_yet(2, 1)
  expect bracket.record(game(0, 1)) fails :already_out(1)
  expect bracket.record(game(1, 2)) fails :already_out(1)
}
