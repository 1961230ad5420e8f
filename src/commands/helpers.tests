// Helpers for the tests that run the real main on a simulated machine.
import server/scenarios { CommandResult, read_file, run_command, write_file }
import ../main { with_tool }

// The file "cup" has this text, which no command in the scene may change.
pub fn with_cup(text: Str, scene: fn()) {
  with_tool(() => {
    write_file("cup", text)
    scene()
    expect read_file("cup") == text
  })
}

pub fn printed(lines: [Str]) -> CommandResult { CommandResult { stdout: "{lines.join("\n")}\n" } }

pub fn refused(exit_code: u8, message: Str) -> CommandResult {
  CommandResult { exit_code, stderr: "knockout: {message}\n" }
}

// Every command refuses the file with this message, prints nothing else and leaves it as it was.
pub fn expect_mistake(text: Str, message: Str) {
  write_file("bad", text)
  for arguments in [
    "odds bad",
    "meetings bad",
    "picks bad",
    "picks bad --champion Owls",
    "standings bad",
    "sheet bad Ann",
    "result bad Owls Foxes",
  ] {
    expect run_command(arguments) == refused(1, message)
    expect read_file("bad") == text
  }
}

pub const not_a_team = `a team can't be called "bye", which is an empty slot in [bracket]`
