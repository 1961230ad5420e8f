import ./appraisal { expectation_of }
import ./fraction { Fraction }
import ./model { Model, Outcome, Sample, certain, nobody }
import ./pool

fn best_for(text: Str) -> (Sheet, Text) {
  parsed = pool.parse(text)
  stakes = Stakes(parsed)
  found = best(parsed.bracket, stakes)
  (found, expectation_of(found, proof_only(parsed), stakes).exact())
}

// Every way to fill in the model's bracket, with its expected score in sixths of `certain`.
fn scored_sheets(plain: Model) -> List<(Outcome, Int)> {
  outcomes = plain.outcomes()
  var earnings = [[0; 8]; 8]  // by node and slot
  for way in outcomes {
    for node in 1..8 {
      if way.winners[node] != nobody {
        earnings[node][way.winners[node]] += way.weight * plain.award(way, node)
      }
    }
  }

  outcomes.map(way => {
    matches = [1, 2, 3, 4, 5, 6, 7].filter(node => way.winners[node] != nobody)
    (way, matches.sum(node => earnings[node][way.winners[node]]))
  })
}

// The sheet is just one of these, none of them scores more, and its own score is right.
fn expect_best_of(rivals: [(Outcome, Int)], plain: Model, found: Sheet, score: Str) {
  slots = plain.teams()
  var highest = 0, ours = List<Int>()
  for (way, expected) in rivals {
    highest = max(highest, expected)
    is_ours = found.picks.all(pick => {
      way.winners[(8 + slots[pick.winner]) >> (pick.round + 1)] == slots[pick.winner]
        and way.winners[(8 + slots[pick.loser]) >> pick.round] == slots[pick.loser]
    })

    if is_ours { ours.push(expected) }
  }

  expect ours == [highest]
  expect score == Fraction(highest, 6 * certain).exact()
}

test "the sheet is one of the model's, and none of those scores more" (sample: Sample) {
  plain = Model(sample)
  (found, score) = best_for(plain.text())
  expect_best_of(scored_sheets(plain), plain, found, score)
}

test "the sheet for a champion is the best of the model's that have it" (sample: Sample) {
  plain = Model(sample)
  sheets = scored_sheets(plain)
  parsed = pool.parse(plain.text())
  stakes = Stakes(parsed)
  for team, slot in plain.teams() {
    found = best_with(parsed.bracket, stakes, team)
    score = expectation_of(found, proof_only(parsed), stakes).exact()
    expect found.champion == team
    expect_best_of(sheets.filter(((way, _)) => way.winners[1] == slot), plain, found, score)
  }
}

test "choosing the best sheet's own champion gives that sheet" (sample: Sample) {
  parsed = pool.parse(Model(sample).text())
  stakes = Stakes(parsed)
  found = best(parsed.bracket, stakes)
  expect best_with(parsed.bracket, stakes, found.champion) == found
}

test "the sheet agrees with the real results" (sample: Sample) {
  plain = Model(sample)
  slots = plain.teams()
  parsed = pool.parse(plain.text())
  stakes = Stakes(parsed)
  for pick in best(parsed.bracket, stakes).picks {
    expect stakes.of(pick.round, pick.winner).chance is not none
    if plain.known((8 + slots[pick.winner]) >> (pick.round + 1)) is some(winner) {
      expect winner == slots[pick.winner]
    }
  }
}

test "an early underdog is picked if it's worth more later" {
  // Team a is likelier to win the semifinal, but only b could then win the final.
  file = "[bracket]\na\nb\nc\nd\n[chances]\n,b,c,d\na,55%,0,0\nb,-,1,1\nc,-,-,1/2\n"
  (found, score) = best_for("{file}[rounds]\nSemifinal, points 1\nFinal, points 4")
  expect found.picks.map(pick => pick.winner) == [1, 2, 1] and score == "11/4"
}

test "a big enough bonus makes the underdog the better pick" {
  file = "[bracket]\na, 1\nb, 9\n[chances]\n,b\na,60%\n[rounds]\nFinal, points 2"
  expect best_for(file) is (Sheet { champion: 0, .. }, "6/5")
  expect best_for("{file}, upset 2") is (Sheet { champion: 1, .. }, "8/5")
  expect best_for("{file}, per seed 0.5") is (Sheet { champion: 1, .. }, "12/5")
}

test "a tie goes to the likelier team, and then to the upper one" {
  file = "[bracket]\na, 2\nb, 1\n[rounds]\nFinal, points 1, upset 1\n[chances]\n,b\na,1/3"
  expect best_for(file).0.champion == 1
  expect best_for("[bracket]\na\nb\n[rounds]\nFinal, points 1\n[chances]\n,b\na,1/2").0.champion
    == 0
}
