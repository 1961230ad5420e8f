import tasks
import ./sections
import ./verdict { verdict_on }

fn parse(table: Str) -> Estimates {
  found = sections.split("[bracket]\na\nb\nc\nbye\n[chances]\n{table}")
  read(found.rows_of(:chances), teams.read(found.rows_of(:bracket)))
}

fn complaint(table: Str) -> Text { verdict_on(() => parse(table)).message }

test "the table may be whole or half filled, and in any order" {
  found = parse(
    each(
      ",a,b,c\na,-,60%,1\nb,0.4,50%,1/3\nc,0,2/3,-",
      "vs,b,c\na,60%,1\nb,,1/3",
      ",B,A\nC,2/3,0\nB,,0.4",
    )
  )
  expect found.chance(0, 1).exact() == "3/5" and found.chance(1, 0).exact() == "2/5"
  expect found.chance(0, 2).exact() == "1" and found.chance(2, 1).exact() == "2/3"
}

test "a faulty table is refused" {
  expect complaint("") == "[chances] is missing or empty"
  expect complaint(each(",a,z", ",a\nz,1")) == `the bracket has no team called "z"`
  expect complaint(",b,c\na,1,1") == "[chances] has nothing for b against c"
  expect complaint(",b\na,1,1") == "this row is longer than the table's first"
  expect complaint(",b\na,60") == `expected a chance such as 60%, 0.6 or 3/5, not "60"`
  expect complaint(",a,b\na,60%") == "a can't play itself, so put - in that cell"
  expect complaint(",a,b\na,-,33%\nb,2/3")
    == "the chances of b and a against each other don't add up to one"
}

test "a long list of teams with hardly any chances is refused, in little memory" {
  text = "[bracket]\n{List.filled_by(4096, team => "T{team}\n").join("")}[chances]\n,T1\nT0,1"
  message = tasks.isolated(limits: tasks.Limits { memory: 1 << 25 }, () => {
    found = sections.split(text)
    verdict_on(() => read(found.rows_of(:chances), teams.read(found.rows_of(:bracket)))).message
  })

  expect message == "[chances] has nothing for T0 against T2"
}
