test "comments, blank lines and a spreadsheet's padding are skipped" {
  found = split(
    "\u{feff}# Ours\r\n[Bracket],,\r\n,,\r\n Owls , 1,\r\n\r\n[chances]\r\n,Owls\r\n[results]"
  )
  expect found.rows == [
    Row { section: :bracket, line: 4, cells: ["Owls", "1"] },
    Row { section: :chances, line: 7, cells: ["", "Owls"] },
  ]
  expect found.last == :results
}

expect split("[results]\na\n[rounds]\nb\n[results]\nc").rows_of(:results).map(row => row.line)
  == [2, 6]

expect split("\nOwls") fails Mistake { line: 2, .. }
expect split("[teams]") fails Mistake { line: 1, .. }
