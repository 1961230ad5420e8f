// These tests run the real main on a simulated machine.
import tasks
import server/scenarios { run_command, start_command, write_file }
import ./commands/helpers { refused }
import ./commands/pools { example, office_cup, trio }

// The machine starts with one file, "trio".
pub fn with_tool(scene: fn()) {
  scenarios.run(main, autostart: false, files: [("trio", trio)], scene)
}

test "a file that's faulty or missing is reported" with scenarios {
  with_tool(() => {
    write_file("bad", trio.replace("60%", "160%"))
    expect run_command("odds bad")
      == refused(1, `line 12: expected a chance such as 60%, 0.6 or 3/5, not "160%"`)
    expect run_command("odds x") == refused(2, `"x": no such file or folder`)
    expect run_command("").exit_code == 2
    expect run_command("--help").stdout.contains("usage")
  })
}

// Changes one byte of a sound file, or cuts the file there, and asks for every report of it.
fn report_damaged(text: Str, index: Int, new_byte: u8?) {
  var input = copy text.bytes
  if new_byte is some(byte) { input[index] = byte } else { input.truncate(index) }
  _ = tasks.isolated(limits: tasks.Limits { cpu: :total(1s), memory: 1 << 28 }, () => {
    parsed = pool.parse(input.utf8_lossy()) catch _ { return 0 }
    var reports = parsed.entrants.map(entrant => entrants_sheet(parsed, entrant.name, :exact))
    if not parsed.entrants.is_empty() { reports.push(report.standings(parsed, :rounded)) }

    // The damage may have left a round without points.
    reports.push(report.picks(parsed, Advice(parsed), :exact) catch _ { "" })
    reports.push(report.odds(parsed, :exact))
    reports.push(report.meetings(parsed, :rounded))
    reports.sum(shown => shown.size)
  })
}

test "a damaged file doesn't crash or hang the program" (position: u16, new_byte: u8?) {
  text = "{example}[results]\nOtters, knocked out, Hares\nOwls, beat, Otters\n"
  report_damaged(text, Int(position) % text.size, new_byte)
}

test "damaged sheets don't crash or hang the program" (position: u16, new_byte: u8?) {
  index = example.size + Int(position) % (office_cup.size - example.size)
  report_damaged(office_cup, index, new_byte)
}

test "a reader that goes away ends the tool with 141" with scenarios {
  with_tool(() => {
    process = start_command("odds trio")
    process.close_output()
    expect process.wait_for_exit(1m) == 141
  })
}
