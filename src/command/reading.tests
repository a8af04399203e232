// Which files the command refuses, and then which rows it reads although they look like mistakes.
import server/scenarios { CommandResult, run_command, write_file }
import /src/main { check_prints, check_refused, talk, talk_table, with_tool }

test "lists every mistake in a conversation, and exits with 1" with scenarios {
  with_tool(() => {
    write_file("bad", "== a\n-> b\u{1b}\n== a\n")
    expect run_command("bad") == CommandResult {
      exit_code: 1,
      stderr: "bad:2: no line is named 'b\u{fffd}'\nbad:3: the name 'a' is already used on row 1\n",
    }
  })
}

test "refuses a reply whose '>' was forgotten, and saves nothing" with scenarios {
  (source, row) = each(
    (talk("Go on. -> knees"), 8),
    ("== menu: Odda\nWell?\nGoodbye.->END\n> Say that again. -> menu\n", 3),
    ("== cell: Jailer\nWell?\nTake the key. -> cell: once, set key\n", 3),
  )
  message = `this looks like a reply; begin it with '>', or with '\' if it's text`
  check_refused(source, ["{row}: {message}"])
}

test "refuses a reply with a comment that names another target, and saves nothing" with scenarios {
  check_refused(talk("> Go on. -> knees // was -> menu"), ["8: a comment needs a row of its own"])
}

test "refuses a flag that's never set or given" with scenarios {
  source = """
    == cell: Jailer
    Well?
    > Take the key. -> cell: set key
    > Drop the key. -> cell: clear kye
    > Unlock the door. -> END: if key

    """

  check_refused(source, ["4: the flag 'kye' is never set or given"])
}

test "lists a reply's unknown target first, and then its terms' mistakes in order" with scenarios {
  source = """
    == gate: Guard
    Well?
    > Unlock it. -> yrad: if kye, oops, clear coin, twice, unless kye
    == yard

    """

  check_refused(source, [
    "3: no line is named 'yrad'",
    "3: the flag 'kye' is never set or given",
    "3: expected 'once', or 'if', 'unless', 'set' or 'clear' and a flag",
    "3: the flag 'coin' is never set or given",
  ])
}

test "refuses a 'given:' row below the first heading, and saves nothing" with scenarios {
  source = """
    == gate: Guard
    given: wanted
    Who goes there?
    > Pass. -> yard: unless wanted

    == yard
    > Steal. -> END: set wanted

    """

  message = `a 'given:' row has to come before the first line; begin it with '\' if it's text`
  check_refused(source, ["2: {message}"])
}

test "a title, a comment, escaped text and an arrow to nowhere aren't replies" with scenarios {
  source = """
    title: menu -> knees
    == menu: Odda
    Well?
    > Your knees? -> knees
    > Goodbye. -> END

    // Go on. -> knees // was -> menu
    == knees: Odda
    The sign says Abbey -> two miles
    \\Ankles -> knees
    > Go on. -> menu

    """

  check_prints(source, "menu -> knees: {talk_table}")
}

test "a reply can have arrows in its words, and slashes before them" with scenarios {
  replies = "> Left -> knees, right -> knees? -> menu\n> Left // right -> both? -> menu"
  check_prints(talk(replies), "menu: {talk_table}")
}

test "a title may be among the given flags, and is text below a heading" with scenarios {
  source = """
    given: noble, wanted
    // The title may come between two rows of given flags.
    title: The gate
    given: drunk, noble
    == halt: Guard
    title: Captain, to you.
    > I'm sober. -> END: unless drunk
    > I'm innocent. -> END: unless wanted
    > I'm nobody. -> END: unless noble

    """

  expected = """
    The gate: 1 line, 0 topics, 0 with no route to an ending, 1 where a player can get stuck

    sheet  line    only through  notes
        1  1 halt  -             must pass, ending, can get stuck

    starting flags: noble, wanted, drunk
    stuck at 1 halt

    """

  // The file is saved as some editors on Windows do.
  check_prints("\u{feff}" + source.replace("\n", "\r\n"), expected)
}
