import ./sections
import ./verdict { verdict_on }

fn parse(lines: Str, slots: Str = "a, 1\nb, 2") -> List<Rules> {
  found = sections.split("[bracket]\n{slots}\n[rounds]\n{lines}")
  read(found.rows_of(:rounds), teams.read(found.rows_of(:bracket)))
}

fn complaint(lines: Str, slots: Str = "a, 1\nb, 2") -> Text {
  verdict_on(() => parse(lines, slots)).message
}

test "a round's settings come in any order" {
  expect parse("Cup, Per Seed 1/2, best of 7,, upset 3, points 10") == [
    Rules {
      name: "Cup",
      wins_needed: 4,
      points: Fraction(10),
      upset: Fraction(3),
      per_seed: Fraction(1, 2),
    },
  ]
}

test "without the section, rounds are single games with the usual names" {
  found = parse("", "a\nb" + "\nbye".repeat(14))
  expect found.map(rules => rules.name) == ["Round 1", "Quarterfinal", "Semifinal", "Final"]
  expect found.all(rules => rules.wins_needed == 1 and rules.points is none)
}

test "faulty rounds are refused" {
  expect complaint("Semi\nFinal") == "the bracket has 1 round, but [rounds] has 2"
  expect complaint(each("best of 3, points 1", ", points 1")).starts_with("a round's line starts")
  expect complaint("Final, best of {each("0", "2", "-1", "x")}")
    .starts_with("a series is the best of an odd")
  expect complaint("Final, points -1") == `expected a number such as 2 or 0.5, not "-1"`
  expect complaint("Final, points 1, points 2") == `"points" is given twice`
  expect complaint("Final, 4").starts_with("expected best of N")
  expect complaint("Fi\tnal") == "a round's name can't hold a control character"
  expect complaint("Final, {each("upset", "per seed")} 1", "a, 1\nb")
    == "an upset bonus needs every team's seed, and b has none"
}

test "a setting that has run into the round's name is refused" {
  expect complaint(each("Final best of 5, points 4", "Final (Best-of-5)", "Final: best of 5"))
    == `"best of" is part of this round's name, so give it its own cell, after a comma`
}

test "a name may describe a setting that the line also gives, or just use its words" {
  expect parse("Final (best of 5), best of 5")[0].wins_needed == 3
  expect parse(each("Round of 16", "The best of the rest", "Big upset day 2"))[0].wins_needed == 1
}

const too_long = "a series is the best of at most 99 games"

test "a series' length is accepted just when it's odd and at most 99, however it's written" {
  prefix = each("", "+", "0".repeat(30))
  for games in 0..=300 {
    line = "Final, best of {prefix}{games}"
    if games > 99 {
      expect complaint(line) == too_long
    } else if games % 2 == 1 {
      expect parse(line)[0].wins_needed == (games + 1) / 2
    } else {
      expect complaint(line).starts_with("a series is the best of an odd")
    }
  }
}

test "a whole number is too long a series, however many digits it has" {
  for size in 3..=40 {
    for digits in ["1".repeat(size), "8".repeat(size), "9".repeat(size * 150)] {
      for number in [digits, "+{digits}"] {
        expect complaint("Final, best of {number}") == too_long
      }

      for other in ["-{digits}", "{digits}x", "{digits}.5"] {
        expect complaint("Final, best of {other}").starts_with("a series is the best of an odd")
      }
    }
  }
}

// A round's name, and how many teams it says are left.
table Label | text: Str      | teams_left: Int? {
  quarter   | "QUARTERFINAL" | 8
  semi      | "semiFinal"    | 4
  final     | "Final"        | 2
  plural    | "Semifinals"   | none
  longer    | "Grand Final"  | none
}

test "rounds are refused at the first name that has more teams left than one above it" {
  labels = [each(Label.all), each(Label.all), each(Label.all), each(Label.all)]
  var fewest = 16, wrong_lines = List<Size>()
  for at, label in labels {
    left = label.teams_left else continue
    if left > fewest { wrong_lines.push(19 + at) } else { fewest = left }
  }

  names = labels.map(label => label.text)
  found = parse(names.join("\n"), "a\nb" + "\nbye".repeat(14)) catch mistake {
    expect wrong_lines.first() is some(line) and mistake.line == line
    expect mistake.message.ends_with("from the first round to the last")
    return
  }

  expect wrong_lines.is_empty()
  expect found.map(rules => rules.name).join("\n") == names.join("\n")
}

test "a name is refused for a setting's words just at its start, and is told which" {
  words = each("best of", "points", "upset", "per seed")
  written = each(words, words.upper_ascii(), words.replace(" ", "\u{a0} "))
  (rest, settings) = (each("five", "the West", "Final"), each("", ", points 4"))
  for name in ["{written} {rest}", "{written}\u{3000}{rest}", "{written} 3"] {
    said = complaint(name + settings)
    expect said.starts_with("a round's line starts with its name")
    expect said.contains("a round's name can't start with \"{words}\"")
  }

  for name in ["Final {written} {rest}", "{written}s {rest}", "{written}"] {
    expect parse(name + settings)[0].name == name and parse(name + settings)[0].wins_needed == 1
  }
}

expect complaint(", points 1")
  == "a round's line starts with its name, as in: Final, best of 3, points 4"

test "of several mistakes in a line, the name's come first, and the seeds' last" {
  unseeded = "a, 1\nb"
  expect complaint("Points \u{1b} best of 5, x", unseeded).starts_with("a round's line starts")
  expect complaint("F\u{1b} best of 5, x", unseeded).ends_with("a control character")
  expect complaint("F best of 5, upset 1, x, upset y", unseeded).starts_with("expected best of N")
  expect complaint("F best of 5, upset 1, upset y", unseeded) == `"upset" is given twice`
  expect complaint("F best of 5, upset 1, points y", unseeded).starts_with("expected a number")
  expect complaint("F points 1 best of 5, upset 1", unseeded).starts_with(`"best of" is part of`)
  expect complaint("F, upset 1", unseeded).starts_with("an upset bonus needs")
}

test "a mistake in any line comes before one in the order of the rounds" {
  expect complaint("Final\nSemifinal, x", "a\nb\nc\nd").starts_with("expected best of N")
}

test "a setting needs a space before its value, and a tab may follow that" {
  expect complaint("Final, {each("points", "points2", "points\t2", "best-of 3")}")
    .starts_with("expected best of N")
  expect complaint(each("Final, points \t2", "Final points2")) == "accepted"
}

// Teams' names would be the same with these letters: a long s, and f and i joined.
expect complaint(each("Final\n\u{17f}emifinal", "\u{fb01}nal\nSemifinal"), "a\nb\nc\nd")
  == "accepted"
