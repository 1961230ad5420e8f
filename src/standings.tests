import ./model { Model, Outcome, Sample, certain }

// Each number chooses one of the model's ways to fill in the bracket.
type Choices = List<u8> where 1 <= it.size <= 6

fn sheets_for(plain: Model, choices: Choices) -> List<Outcome> {
  outcomes = plain.outcomes()
  choices.map(choice => outcomes[Int(choice) % outcomes.size])
}

fn standings_for(plain: Model, sheets: [Outcome]) -> List<Standing> {
  var text = "{plain.text()}[sheets]\n"
  for at, filled in sheets {
    text += "E{at}, {filled.picks().map(slot => "T{slot}").join(", ")}\n"
  }

  of(pool.parse(text))
}

fn is_same(found: Fraction, top: Int, bottom: Int) -> Bool {
  found.compare(Fraction(top, bottom)) == 0
}

test "Points, Expected, Most, the order and the ranks agree with the model" (
  sample: Sample,
  choices: Choices,
) {
  plain = Model(sample)
  ways = plain.finishes()
  sheets = sheets_for(plain, choices)
  found = standings_for(plain, sheets)

  var keys = List<(Int, Int, Int)>()
  for standing in found {
    filled = sheets[standing.entrant]
    points = plain.points(filled)
    expected = ways.sum(way => way.weight * plain.score(filled, way))
    finals = ways.map(way => plain.score(filled, way))
    expect is_same(standing.points, points, 6) and finals.all(final => final >= points)
    expect is_same(standing.expected, expected, 6 * certain)
    expect finals.max() is some(most) and is_same(standing.most, most, 6)
    keys.push((-points, -expected, standing.entrant))
  }

  expect keys.is_sorted()
  expect ranks(found) == keys.map(own => 1 + keys.count(other => other.0 < own.0))
  expect found.map(standing => standing.entrant).sorted() == List.filled_by(sheets.size, at => at)
}

test "Win agrees with the model, and adds up to one" (sample: Sample, choices: Choices) {
  plain = Model(sample)
  sheets = sheets_for(plain, choices)

  // Sixty can be shared by any number of entrants up to six.
  var sixtieths = List<Int?>.filled(sheets.size, none)
  for way in plain.finishes() {
    scores = sheets.map(filled => plain.score(filled, way))
    tied = scores.count(score => score == scores.max())
    for entrant, score in scores {
      if score == scores.max() {
        sixtieths[entrant] = (sixtieths[entrant] else 0) + 60 * way.weight / tied
      }
    }
  }

  expect sixtieths.sum(won => won else 0) == 60 * certain
  for standing in standings_for(plain, sheets) {
    if sixtieths[standing.entrant] is some(won) {
      expect standing.win is :chance(chance) and is_same(chance, won, 60 * certain)
    } else {
      expect standing.win is :out
    }
  }
}

test "Most may need a pick to go wrong, so that another earns its bonus" {
  parsed = pool.parse("""
    [bracket]
    a, 2
    bye
    b, 3
    c, 1
    [rounds]
    Semifinal, points 1
    Final, points 1, upset 5
    [chances]
    , b, c
    a, 1, 1
    b, -, 1
    [sheets]
    Ann, b, a
    """)
  expect of(parsed)[0].most.exact() == "6"
}
