// These tests run the real main on a simulated machine. The plain table and the options are tested
// here. The files in command/ each test one other subject, with these helpers.
import server/scenarios { CommandResult, read_file, run_command, write_file }

pub const gate = """
  title: At the gate
  == halt: Guard
  Who goes there?
  > A friend. -> pass
  == pass: Guard
  Go on, then.
  """

// A menu, and a line with these rows after its text. The first of them is row 8.
pub fn talk(rows: Str) -> Text {
  menu = "== menu: Odda\nWell?\n> Your knees? -> knees\n> Goodbye. -> END\n"
  "{menu}\n== knees: Odda\nThey ache.\n{rows}\n"
}

pub const talk_table = """
  2 lines, 1 topic, 0 with no route to an ending

  sheet  line     only through  notes
      1  1 menu   -             must pass, ending
      1  2 knees  1 menu        topic of 1 line

  """

pub fn with_tool(scene: fn()) {
  scenarios.run(main, autostart: false, files: [("gate", gate)], scene)
}

// Runs the tool on the conversation, with and without saving, and expects this on standard output.
pub fn check_prints(source: Str, expected: Str, options: Str = "") {
  with_tool(() => {
    expect run_talk(source, options) == CommandResult { stdout: expected }
  })
}

// The same, for a conversation with mistakes. Each is written as its row, a colon and its message.
pub fn check_refused(source: Str, mistakes: [Str], options: Str = "") {
  stderr = mistakes.map(mistake => "talk.txt:{mistake}\n").join("")
  with_tool(() => {
    expect run_talk(source, options) == CommandResult { exit_code: 1, stderr }
    expect read_file("out/sheet-1.svg") is none
  })
}

fn run_talk(source: Str, options: Str) -> CommandResult {
  write_file("talk.txt", source)
  run_command("{each("talk.txt", "talk.txt -o out")} {options}".trim())
}

test "prints what it found" with scenarios {
  expected = """
    At the gate: 2 lines, 0 topics, 0 with no route to an ending

    sheet  line    only through  notes
        1  1 halt  -             must pass
        1  2 pass  1 halt        must pass, ending

    """

  check_prints(gate, expected)
}

test "numbers the inescapable loops in reading order" with scenarios {
  source = """
    == start: Hermit
    Choose.
    > The clock. -> tick
    > The stairs. -> down
    == round: Hermit
    Round again.
    -> round
    == down: Hermit
    Down you go.
    -> round
    == tick: Hermit
    Tick.
    -> tock
    == tock: Hermit
    Tock.
    -> tick

    """

  expected = """
    start: 5 lines, 3 topics, 5 with no route to an ending

    sheet  line     only through  notes
        1  1 start  -             no route to an ending
        1  2 tick   1 start       topic of 2 lines, inescapable loop 1
        1  3 tock   2 tick        topic of 1 line, inescapable loop 1
        1  4 down   1 start       topic of 2 lines, no route to an ending
        1  5 round  4 down        inescapable loop 2

    """

  check_prints(source, expected)
}

test "a reply from an unreachable line takes away the box of the topic that it enters"
    with scenarios {
  source = """
    given: rich
    == menu: Marta
    What'll it be?
    > Any news? -> news
    > A room. -> room
    > Goodbye. -> END
    == news: Marta
    The bridge is out.
    -> more
    == more: Marta
    And the ferry's late.
    -> menu
    == room: Marta
    There's the attic.
    -> price
    == price: Marta
    Two silver.
    -> menu
    == cut: Marta
    You never heard this.
    -> more

    """

  expected = """
    menu: 6 lines, 1 topic, 0 with no route to an ending

    sheet  line     only through  notes
        1  1 menu   -             must pass, ending
        1  2 news   1 menu
        1  3 more   2 news
        1  4 room   1 menu        topic of 2 lines
        1  5 price  4 room
        2  6 cut    -             unreachable

    """

  check_prints(source, expected)
}

test "exits with 2 for a missing file or a wrong option" with scenarios {
  with_tool(() => {
    expect run_command("x")
      == CommandResult { exit_code: 2, stderr: "dialogue-sheets: x: no such file or folder\n" }
    expect run_command("gate --lines 0").exit_code == 2
    too_many = run_command("gate --lines 1001")
    expect too_many.exit_code == 2 and too_many.stdout == "" and too_many.stderr.contains("--lines")
    expect run_command("").exit_code == 2
    expect run_command("--help").stdout.contains("usage")
  })
}
