import ./model { Model, Outcome, Sample, certain, nobody, round_of }
import ./pool

fn chance_that(outcomes: [Outcome], happens: fn(Outcome) -> Bool) -> Text {
  Fraction(outcomes.sum(outcome => if happens(outcome) { outcome.weight } else { 0 }), certain)
    .exact()
}

fn forecast_of(text: Str) -> Forecast {
  parsed = pool.parse(text)
  Forecast(parsed.bracket, parsed.estimates)
}

test "each team's chance of each round agrees with the model" (sample: Sample) {
  plain = Model(sample)
  outcomes = plain.outcomes()
  found = forecast_of(plain.text())
  for team, slot in plain.teams() {
    expect found.title.chance(team).exact() == chance_that(outcomes, way => way.winners[1] == slot)
    for round in 0..3 {
      expect found.reaches(team, round).exact()
        == chance_that(outcomes, way => way.winners[(8 + slot) >> round] == slot)
    }
  }
}

test "the meetings agree with the model" (sample: Sample) {
  plain = Model(sample)
  slots = plain.teams()
  var expected = Map<(Int, Int, Int), Int>()
  for way in plain.outcomes() {
    for node in 1..8 {
      (upper, lower) = (way.winners[2 * node], way.winners[2 * node + 1])
      if way.weight == 0 or upper == nobody or lower == nobody { continue }
      expected.get_or_insert((round_of(node), upper, lower), 0) += way.weight
    }
  }

  for found in forecast_of(plain.text()).matches {
    found.each_meeting(meeting => {
      weight =
        expected.swap_remove((found.round, slots[meeting.upper], slots[meeting.lower])) else 0
      expect meeting.chance.compare(Fraction(weight, certain)) == 0
    })
  }

  expect expected.is_empty()
}

test "a result stands even if it was thought impossible" {
  found = forecast_of("[bracket]\na\nb\n[chances]\n,b\na,100%\n[results]\nb, beat, a")
  expect found.title.chance(0).exact() == "0" and found.title.chance(1).exact() == "1"
}
