// These tests run the real main on a simulated machine.
import server/scenarios { CommandResult, read_file, run_command, write_file }

pub const gate = """
  title: At the gate
  == halt: Guard
  Who goes there?
  > A friend. -> pass
  == pass: Guard
  Go on, then.
  """

// A menu, and a line with these rows after its text. The first of them is row 8.
pub fn talk(rows: Str) -> Text {
  menu = "== menu: Odda\nWell?\n> Your knees? -> knees\n> Goodbye. -> END\n"
  "{menu}\n== knees: Odda\nThey ache.\n{rows}\n"
}

pub const talk_table = """
  2 lines, 1 topic, 0 with no route to an ending

  sheet  line     only through  notes
      1  1 menu   -             must pass, ending
      1  2 knees  1 menu        topic of 1 line

  """

pub fn with_tool(scene: fn()) {
  scenarios.run(main, autostart: false, files: [("gate", gate)], scene)
}

// Runs the tool on the conversation, with and without saving, and expects this on standard output.
pub fn check_prints(source: Str, expected: Str, options: Str = "") {
  with_tool(() => {
    expect run_talk(source, options) == CommandResult { stdout: expected }
  })
}

// The same, for a conversation with mistakes. Each is written as its row, a colon and its message.
pub fn check_refused(source: Str, mistakes: [Str], options: Str = "") {
  stderr = mistakes.map(mistake => "talk.txt:{mistake}\n").join("")
  with_tool(() => {
    expect run_talk(source, options) == CommandResult { exit_code: 1, stderr }
    expect read_file("out/sheet-1.svg") is none
  })
}

fn run_talk(source: Str, options: Str) -> CommandResult {
  write_file("talk.txt", source)
  run_command("{each("talk.txt", "talk.txt -o out")} {options}".trim())
}

test "prints what it found" with scenarios {
  expected = """
    At the gate: 2 lines, 0 topics, 0 with no route to an ending

    sheet  line    only through  notes
        1  1 halt  -             must pass
        1  2 pass  1 halt        must pass, ending

    """

  check_prints(gate, expected)
}

test "lists every mistake in a conversation, and exits with 1" with scenarios {
  with_tool(() => {
    write_file("bad", "== a\n-> b\u{1b}\n== a\n")
    expect run_command("bad") == CommandResult {
      exit_code: 1,
      stderr: "bad:2: no line is named 'b\u{fffd}'\nbad:3: the name 'a' is already used on row 1\n",
    }
  })
}

test "exits with 2 for a missing file or a wrong option" with scenarios {
  with_tool(() => {
    expect run_command("x")
      == CommandResult { exit_code: 2, stderr: "dialogue-sheets: x: no such file or folder\n" }
    expect run_command("gate --lines 0").exit_code == 2
    expect run_command("").exit_code == 2
    expect run_command("--help").stdout.contains("usage")
  })
}

test "refuses a reply whose '>' was forgotten, and saves nothing" with scenarios {
  (source, row) = each(
    (talk("Go on. -> knees"), 8),
    ("== menu: Odda\nWell?\nGoodbye.->END\n> Say that again. -> menu\n", 3),
    ("== cell: Jailer\nWell?\nTake the key. -> cell: once, set key\n", 3),
  )
  message = `this looks like a reply; begin it with '>', or with '\' if it's text`
  check_refused(source, ["{row}: {message}"])
}

test "a title, a comment, escaped text and an arrow to nowhere aren't replies" with scenarios {
  source = """
    title: menu -> knees
    == menu: Odda
    Well?
    > Your knees? -> knees
    > Goodbye. -> END

    // Go on. -> knees // was -> menu
    == knees: Odda
    The sign says Abbey -> two miles
    \\Ankles -> knees
    > Go on. -> menu

    """

  check_prints(source, "menu -> knees: {talk_table}")
}

test "refuses a reply with a comment that names another target, and saves nothing" with scenarios {
  check_refused(talk("> Go on. -> knees // was -> menu"), ["8: a comment needs a row of its own"])
}

test "a reply can have arrows in its words, and slashes before them" with scenarios {
  replies = "> Left -> knees, right -> knees? -> menu\n> Left // right -> both? -> menu"
  check_prints(talk(replies), "menu: {talk_table}")
}

test "refuses a flag that's never set or given" with scenarios {
  source = """
    == cell: Jailer
    Well?
    > Take the key. -> cell: set key
    > Drop the key. -> cell: clear kye
    > Unlock the door. -> END: if key

    """

  check_refused(source, ["4: the flag 'kye' is never set or given"])
}

test "refuses a 'given:' row below the first heading, and saves nothing" with scenarios {
  source = """
    == gate: Guard
    given: wanted
    Who goes there?
    > Pass. -> yard: unless wanted

    == yard
    > Steal. -> END: set wanted

    """

  message = `a 'given:' row has to come before the first line; begin it with '\' if it's text`
  check_refused(source, ["2: {message}"])
}
