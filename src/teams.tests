import ./sections
import ./verdict { verdict_on }

fn parse(lines: Str) -> Teams { read(sections.split("[bracket]\n{lines}").rows) }

fn complaint(lines: Str) -> Text { verdict_on(() => parse(lines)).message }

test "teams are numbered from the top, past the byes" {
  teams = parse("St. John's, 1\nBYE\n1860 München\nÉlan, 12")
  expect teams.slots == [true, false, true, true] and teams.round_count() == 2
  expect teams.listings.map(listing => listing.seed) == [1, none, 12]
  expect teams.find("1860 MÜNCHEN") == 1 and teams.name(1) == "1860 München"
  expect teams.find("bye") is none
}

test "a name that only looks like bye is a team's" {
  expect parse("a\n{each("b ye", "bye.", "byé", "ｂｙｅ", "bye\u{200b}")}").slots == [true, true]
}

test "a faulty bracket is refused" {
  expect complaint(each("", "Owls", "Owls\nbye")) == "[bracket] needs at least two teams"
  expect complaint("a\nb\nc") == `[bracket] has 3 lines, so add "bye" lines to make it 4`
  expect complaint("Owls\nOWLS") == "OWLS is in the bracket twice"
  expect complaint("a\nb, 0") == `a seed is a whole number from 1, not "0"`
  expect complaint(each("a\n, 1", "a\nb, 1, 2")).starts_with("expected a team")
  expect complaint("a\nb\u{1b}[2J") == "a team's name can't hold a control character"
}
