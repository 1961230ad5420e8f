import ./model { Model, Sample, certain }

test "each pick's expected points agree with the model" (sample: Sample) {
  plain = Model(sample)
  outcomes = plain.outcomes()
  found = Stakes(pool.parse(plain.text()))
  for team, slot in plain.teams() {
    for round in 0..3 {
      node = (8 + slot) >> (round + 1)
      expected = outcomes.sum(way => if way.winners[node] == slot {
        way.weight * plain.award(way, node)
      } else {
        0
      })

      points = Fraction { top: found.of(round, team).points, bottom: found.whole }
      expect points.compare(Fraction(expected, 6 * certain)) == 0
    }
  }
}

test "every round needs its points" {
  expect Stakes(pool.parse("[bracket]\na\nb\n[chances]\n,b\na,1")) fails Mistake {
    message: "the picks need points for Final, in [rounds]",
    ..,
  }
}
