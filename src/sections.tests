import sim

test "comments, blank lines and a spreadsheet's padding are skipped" {
  found = split(
    "\u{feff}# Ours\r\n[Bracket],,\r\n,,\r\n Owls , 1,\r\n\r\n[chances]\r\n,Owls\r\n[results]"
  )
  expect found.rows == [
    Row { section: :bracket, line: 4, cells: ["Owls", "1"] },
    Row { section: :chances, line: 7, cells: ["", "Owls"] },
  ]
  expect found.last == :results
}

expect split("[results]\na\n[rounds]\nb\n[results]\nc").rows_of(:results).map(row => row.line)
  == [2, 6]

expect split("\nOwls") fails Mistake { line: 2, .. }
expect split("[teams]") fails Mistake { line: 1, .. }

// Teams' names would be the same with these letters: the kelvin sign, and a long s.
expect split(each("[brac\u{212a}et]", "[\u{17f}heets]")) fails Mistake { line: 1, .. }

type Digit = Int where 0 <= it <= 9

// What a line's writer means by it. A ranked team is written as on the sports pages.
type Meant = heading(Section) | team(Digit) | ranked_team(Digit) | comment(Digit) | blank

fn Meant.written(self) -> Text {
  forms: List<Text> = match self {
    :heading(section) => ["[{section.name}]", "[{section.name.upper_ascii()}]"]
    :team(n) => ["Duke #{n}", "{n} Duke", "Duke, #{n}", ", #{n} Duke"]
    :ranked_team(n) => ["#{n}", "#{n} Duke", "#{n}Duke", "#{n}6 Duke, 16"]
    :comment(n) => [
      "#",
      "# {n} Duke",
      "#\t{n}",
      "##{n}",
      "#,{n}",
      "#-{n}",
      "#Sales",
      "#１",
      "#/",
      "#:",
    ]
    :blank => [""]
  }

  indents: List<Text> = ["", " ", "\t", "\u{a0}"]
  endings: List<Text> = ["\n", "\r\n", ",,\n"]
  "{sim.one_of(indents)}{sim.one_of(forms)}{sim.one_of(endings)}"
}

test "each team in [bracket] and each entrant in [sheets] is kept, or else refused at its line" (
  lines: List<Meant>,
) {
  var text = "[bracket]\n", section = Section.bracket
  var kept = List<Size>(), refused = List<(Size, Text)>()
  for at, meant in lines {
    text += meant.written()
    match meant {
      :heading(next) => section = next
      :team(_) => kept.push(at + 2)
      :ranked_team(_) if section == :bracket => refused.push((at + 2, "a team's"))
      :ranked_team(_) if section == :sheets => refused.push((at + 2, "an entrant's"))
      else => {}
    }
  }

  found = split(text) catch mistake {
    expect refused.first() is some((line, whose))
      and mistake.line == line
      and mistake.message.starts_with(whose + ` name can't start with "#"`)
    return
  }

  expect refused.is_empty()
  expect found.rows.map(row => row.line) == kept
}

test "an unknown heading gets the advice of a seed just in [bracket], where that mends it" {
  name = "[" + each("", "]", "IT", "IT]", "IT] Owls", "rounds] Owls", "round]")
  listed = "the sections are [bracket], [rounds], [chances], [results] and [sheets]"
  advice = `, and a team whose name starts with "[" needs a seed`
  expect split(name) fails Mistake { line: 1, message } and message == listed

  (earlier, section) = (each(Section.all), each(Section.all))
  text = "[{earlier.name}]\n[{section.name}]\nFoxes\n{name}"
  wanted = if section == :bracket { listed + advice } else { listed }
  expect split(text + each("", ",,")) fails Mistake { line: 4, message: said } and said == wanted
  expect split("{text}, 1").rows[1] == Row { section, line: 4, cells: [name, "1"] }
}
