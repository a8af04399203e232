// These tests run the real main on a simulated machine. The plain table and the options are tested
// here. The files in command/ each test one other subject, with these helpers.
import server/scenarios { CommandResult, read_file, run_command, write_file }

pub const gate = """
  title: At the gate
  == halt: Guard
  Who goes there?
  > A friend. -> pass
  == pass: Guard
  Go on, then.
  """

// A menu, and a line with these rows after its text. The first of them is row 8.
pub fn talk(rows: Str) -> Text {
  menu = "== menu: Odda\nWell?\n> Your knees? -> knees\n> Goodbye. -> END\n"
  "{menu}\n== knees: Odda\nThey ache.\n{rows}\n"
}

pub const talk_table = """
  2 lines, 1 topic, 0 with no route to an ending

  sheet  line     only through  notes
      1  1 menu   -             must pass, ending
      1  2 knees  1 menu        topic of 1 line

  """

pub fn with_tool(scene: fn()) {
  scenarios.run(main, autostart: false, files: [("gate", gate)], scene)
}

// Runs the tool on the conversation, with and without saving, and expects this on standard output.
pub fn check_prints(source: Str, expected: Str, options: Str = "") {
  with_tool(() => {
    expect run_talk(source, options) == CommandResult { stdout: expected }
  })
}

// The same, for a conversation with mistakes. Each is written as its row, a colon and its message.
pub fn check_refused(source: Str, mistakes: [Str], options: Str = "") {
  stderr = mistakes.map(mistake => "talk.txt:{mistake}\n").join("")
  with_tool(() => {
    expect run_talk(source, options) == CommandResult { exit_code: 1, stderr }
    expect read_file("out/sheet-1.svg") is none
  })
}

fn run_talk(source: Str, options: Str) -> CommandResult {
  write_file("talk.txt", source)
  run_command("{each("talk.txt", "talk.txt -o out")} {options}".trim())
}

test "prints what it found" with scenarios {
  expected = """
    At the gate: 2 lines, 0 topics, 0 with no route to an ending

    sheet  line    only through  notes
        1  1 halt  -             must pass
        1  2 pass  1 halt        must pass, ending

    """

  check_prints(gate, expected)
}

test "exits with 2 for a missing file or a wrong option" with scenarios {
  with_tool(() => {
    expect run_command("x")
      == CommandResult { exit_code: 2, stderr: "dialogue-sheets: x: no such file or folder\n" }
    expect run_command("gate --lines 0").exit_code == 2
    expect run_command("").exit_code == 2
    expect run_command("--help").stdout.contains("usage")
  })
}
