// These tests run the real main on a simulated machine.
import system
import server/scenarios { CommandResult, main_host, read_file, run_command, write_file }

const gate = """
  title: At the gate
  == halt: Guard
  Who goes there?
  > A friend. -> pass
  == pass: Guard
  Go on, then.
  """

fn with_tool(scene: fn()) {
  scenarios.run(main, autostart: false, files: [("gate", gate)], scene)
}

// Runs the tool on the conversation, with and without saving, and expects this on standard output.
fn check_prints(source: Str, expected: Str, options: Str = "") {
  with_tool(() => {
    expect run_talk(source, options) == CommandResult { stdout: expected }
  })
}

// The same, for a conversation with mistakes. Each is written as its row, a colon and its message.
fn check_refused(source: Str, mistakes: [Str], options: Str = "") {
  stderr = mistakes.map(mistake => "talk.txt:{mistake}\n").join("")
  with_tool(() => {
    expect run_talk(source, options) == CommandResult { exit_code: 1, stderr }
    expect read_file("out/sheet-1.svg") is none
  })
}

fn run_talk(source: Str, options: Str) -> CommandResult {
  write_file("talk.txt", source)
  run_command("{each("talk.txt", "talk.txt -o out")} {options}".trim())
}

test "prints what it found" with scenarios {
  expected = """
    At the gate: 2 lines, 0 topics, 0 with no route to an ending

    sheet  line    only through  notes
        1  1 halt  -             must pass
        1  2 pass  1 halt        must pass, ending

    """

  check_prints(gate, expected)
}

test "lists every mistake in a conversation, and exits with 1" with scenarios {
  with_tool(() => {
    write_file("bad", "== a\n-> b\u{1b}\n== a\n")
    expect run_command("bad") == CommandResult {
      exit_code: 1,
      stderr: "bad:2: no line is named 'b\u{fffd}'\nbad:3: the name 'a' is already used on row 1\n",
    }
  })
}

test "exits with 2 for a missing file or a wrong option" with scenarios {
  with_tool(() => {
    expect run_command("x")
      == CommandResult { exit_code: 2, stderr: "dialogue-sheets: x: no such file or folder\n" }
    expect run_command("gate --lines 0").exit_code == 2
    expect run_command("").exit_code == 2
    expect run_command("--help").stdout.contains("usage")
  })
}

test "saves a file for each sheet" with scenarios {
  with_tool(() => {
    expect run_command("gate -o new/sheets --lines 1").exit_code == 0
    expect (read_file("new/sheets/sheet-1.svg") else "").contains("Who goes there?")
    expect (read_file("new/sheets/sheet-2.svg") else "").contains("Go on, then.")
    expect read_file("new/sheets/sheet-3.svg") is none
  })
}

test "exits with 3 if it can't save" with scenarios {
  with_tool(() => {
    write_file("taken", "")
    result = run_command("gate -o taken")
    expect result.exit_code == 3 and result.stdout == "" and result.stderr.contains("taken")
  })
}

test "removes its own leftover sheets, and nobody else's files" with scenarios {
  with_tool(() => {
    expect run_command("gate -o out --lines 1").exit_code == 0
    write_file("out/sheet-3.svg", "<svg/>")
    write_file("out/sheet-2-copy.svg", read_file("out/sheet-2.svg") else "")
    expect run_command("gate -o out").exit_code == 0
    expect (read_file("out/sheet-1.svg") else "").contains("Go on, then.")
    expect read_file("out/sheet-2.svg") is none
    expect read_file("out/sheet-3.svg") == "<svg/>"
    expect read_file("out/sheet-2-copy.svg") is not none
  })
}

test "never saves a sheet over the conversation" with scenarios {
  with_tool(() => {
    write_file("sheet-1.svg", gate)
    expect run_command("sheet-1.svg -o .").exit_code == 3
    expect read_file("sheet-1.svg") == gate
  })
}

test "saves nothing if a later sheet would replace the conversation" with scenarios {
  with_tool(() => {
    write_file("sheet-2.svg", gate)
    expect run_command("sheet-2.svg -o . --lines 1").exit_code == 3
    expect read_file("sheet-2.svg") == gate and read_file("sheet-1.svg") is none
  })
}

test "keeps a renamed copy of a sheet, and a folder that's named like one" with scenarios {
  with_tool(() => {
    expect run_command("gate -o out/sheet-9.svg").exit_code == 0
    sheet = read_file("out/sheet-9.svg/sheet-1.svg") else panic("it was just saved")
    copies = ["out/2.svg", "out/sheet-2", "out/sheet-02.svg", "out/sheet-+2.svg"]
    for name in copies { write_file(name, sheet) }
    expect run_command("gate -o out").exit_code == 0
    for name in copies[..] + ["out/sheet-9.svg/sheet-1.svg"] { expect read_file(name) == sheet }
  })
}

test "keeps a sheet that someone has saved under another number" with scenarios {
  with_tool(() => {
    expect run_command("gate -o out").exit_code == 0
    draft = read_file("out/sheet-1.svg") else panic("it was just saved")
    write_file("out/sheet-2026.svg", draft)
    expect run_command("gate -o out").exit_code == 0
    expect read_file("out/sheet-2026.svg") == draft
  })
}

// A menu, and a line with these rows after its text. The first of them is row 8.
fn talk(rows: Str) -> Text {
  menu = "== menu: Odda\nWell?\n> Your knees? -> knees\n> Goodbye. -> END\n"
  "{menu}\n== knees: Odda\nThey ache.\n{rows}\n"
}

const talk_table = """
  2 lines, 1 topic, 0 with no route to an ending

  sheet  line     only through  notes
      1  1 menu   -             must pass, ending
      1  2 knees  1 menu        topic of 1 line

  """

test "refuses a reply whose '>' was forgotten, and saves nothing" with scenarios {
  (source, row) = each(
    (talk("Go on. -> knees"), 8),
    ("== menu: Odda\nWell?\nGoodbye.->END\n> Say that again. -> menu\n", 3),
    ("== cell: Jailer\nWell?\nTake the key. -> cell: once, set key\n", 3),
  )
  message = `this looks like a reply; begin it with '>', or with '\' if it's text`
  check_refused(source, ["{row}: {message}"])
}

test "a title, a comment, escaped text and an arrow to nowhere aren't replies" with scenarios {
  source = """
    title: menu -> knees
    == menu: Odda
    Well?
    > Your knees? -> knees
    > Goodbye. -> END

    // Go on. -> knees // was -> menu
    == knees: Odda
    The sign says Abbey -> two miles
    \\Ankles -> knees
    > Go on. -> menu

    """

  check_prints(source, "menu -> knees: {talk_table}")
}

test "refuses a reply with a comment that names another target, and saves nothing" with scenarios {
  check_refused(talk("> Go on. -> knees // was -> menu"), ["8: a comment needs a row of its own"])
}

test "a reply can have arrows in its words, and slashes before them" with scenarios {
  replies = "> Left -> knees, right -> knees? -> menu\n> Left // right -> both? -> menu"
  check_prints(talk(replies), "menu: {talk_table}")
}

// Everything in the folder `out`, with details that change even if a file is saved as it was.
fn listing() -> List<(Text, io.Stat?)> {
  main_host().run_function(() => {
    io.list_names("out").map(name => (copy name, io.stat_no_follow("out/{name}")))
  })
}

test "spares a drawing that has a sheet's name, and refuses only if it needs that name"
    with scenarios {
  drawing = `<svg xmlns="http://www.w3.org/2000/svg"><title>My own map</title></svg>` + "\n"
  with_tool(() => {
    write_file("talk.txt", talk("> Go on. -> menu"))
    write_file("out/sheet-2.svg", drawing)
    before = listing()
    result = run_command("talk.txt -o out --lines 1")
    expect read_file("out/sheet-2.svg") == drawing and listing() == before
    expect result.exit_code == 3 and result.stdout == "" and result.stderr.contains("sheet-2.svg")

    // The second run replaces the first one's sheet.
    for _ in 0..2 {
      expect run_command("talk.txt -o out") == CommandResult { stdout: "menu: {talk_table}" }
      expect read_file("out/sheet-2.svg") == drawing
    }
  })
}

// What's in the folder under one sheet's name, before a run.
type Found =
  | nothing
  | own_sheet
  | other_sheet(u8)
  | drawing
  | empty_file
  | unreadable_file
  | folder
  | pipe
  | link(LinkTarget)

// A link leads to its own name, with this before it.
table LinkTarget | prefix: Str {
  sheet_inside   | "kept-"
  sheet_outside  | "../earlier/"
  missing        | "missing-"
  itself         | ""
}

type Folder = List<Found> where it.size <= 12

// A conversation of this many lines. Its title looks like the end of a sheet's.
fn long(line_count: Int) -> Text {
  "title: Draft, sheet 3</title>\n" + List.filled_by(line_count, at => "== n{at}\n").join("")
}

// Puts something in the folder `out`. The folder `earlier` has to hold 13 sheets.
fn plant(item: Found, number: Int) {
  name = "sheet-{number}.svg"
  path: Path = "out/{name}"
  match item {
    :nothing => {}
    :own_sheet => io.copy_file("earlier/{name}", path)
    :other_sheet(pick) => io.copy_file("earlier/sheet-{(number + pick % 12) % 13 + 1}.svg", path)
    :drawing => io.save(path, "<svg><title>Map, sheet {number}</title></svg>")
    :empty_file => io.save(path, "")
    :unreadable_file => {
      io.save(path, "<svg/>")
      file_details.chmod(path, 0)
    }
    :folder => io.make_folders(path)
    :pipe => file_details.make_pipe(path, 0o644)
    :link(target) => {
      io.copy_file("earlier/{name}", "out/kept-{name}")
      file_details.make_symlink(system.any_path("{target.prefix}{name}"), path)
    }
  }
}

test "saving changes just its own sheets, or nothing if a name is taken" (drawn: Folder, pick: u8)
    with scenarios {
  set_time_limit(120s)

  // A single sheet with its name free is always saved, whatever else is there.
  (found, count) = each(([Found.nothing] + drawn, 1), (drawn, pick % 13 + 1))
  with_tool(() => {
    write_file("long", long(13))
    expect run_command("long -o earlier --lines 1").exit_code == 0
    main_host().run_function(() => {
      io.make_folders("out")
      for at, item in found { plant(item, at + 1) }
    })

    write_file("long", long(count))
    before = listing()
    result = run_command("long -o out --lines 1")
    after = listing()
    if found.first_items(count).find_where(item => item is not :nothing | :own_sheet) is some(at) {
      expect after == before and result.exit_code == 3 and result.stdout == ""
      expect result.stderr.contains("/sheet-{at + 1}.svg:") and result.stderr.count(".svg") == 1
      return
    }

    expect result.exit_code == 0
    var others = copy before
    for at, item in found {
      if item is :own_sheet { others.retain(entry => entry.0 != "sheet-{at + 1}.svg") }
    }

    expect after.size == others.size + count and others.all(entry => after.has(entry))
    for number in 1..=count {
      expect (read_file("out/sheet-{number}.svg") else "").contains(">Sheet {number} of {count} ")
    }
  })
}

test "replaces a sheet from an earlier version, even one that has been written on" with scenarios {
  old_sheet = """
    <svg xmlns="http://www.w3.org/2000/svg" class="dialogue-sheet" width="960" height="478">
    <title>Another conversation, sheet 1</title>
    <text>Redo this.</text></svg>
    """

  with_tool(() => {
    write_file("out/sheet-1.svg", old_sheet)
    expect run_command("gate -o out").exit_code == 0
    expect (read_file("out/sheet-1.svg") else "").contains("Who goes there?")
  })
}

test "a file that passes for a sheet can't also be the conversation" with scenarios {
  with_tool(() => {
    expect run_command("gate -o out").exit_code == 0
    sheet = read_file("out/sheet-1.svg") else panic("it was just saved")
    write_file("out/sheet-1.svg", sheet.replace("\n", " ") + "\n== halt")
    before = listing()
    expect run_command("out/sheet-1.svg -o out").exit_code == 1 and listing() == before
  })
}

test "two runs can save a conversation in one folder at once" with scenarios {
  with_tool(() => scenarios.check_concurrent("gate -o out --lines 1", "gate -o out --lines 1"))
}

test "a file that can't be read is no obstacle under a name that isn't needed" with scenarios {
  with_tool(() => {
    expect run_command("gate -o out --lines 1").exit_code == 0
    main_host().run_function(() => plant(:unreadable_file, 10))
    expect run_command("gate -o out").exit_code == 0
    expect listing().map(entry => entry.0) == ["sheet-1.svg", "sheet-10.svg"]
  })
}

test "a run that was killed can be run again" with scenarios {
  with_tool(() => {
    write_file("long", long(3))
    expect run_command("long -o out --lines 1").exit_code == 0
    killed = scenarios.start_command("gate -o out --lines 1")
    scenarios.wait(Duration.from_ms(each(0..30)))
    killed.signal(:kill)
    _ = killed.wait_for_exit(1s)
    expect run_command("gate -o out --lines 1").exit_code == 0
    expect listing().map(entry => entry.0) == ["sheet-1.svg", "sheet-2.svg"]
    expect (read_file("out/sheet-2.svg") else "").contains("Go on, then.")
  })
}

test "refuses a flag that's never set or given" with scenarios {
  source = """
    == cell: Jailer
    Well?
    > Take the key. -> cell: set key
    > Drop the key. -> cell: clear kye
    > Unlock the door. -> END: if key

    """

  check_refused(source, ["4: the flag 'kye' is never set or given"])
}

test "shows how a player who gives up a key gets stuck" with scenarios {
  source = """
    title: The cell
    == wake: Jailer
    Here's your key. Don't lose it.
    -> cell: set key

    == cell: Jailer
    Well?
    > What's for supper? -> supper
    > Swap the key for a blanket. -> swapped: if key, clear key
    > Unlock the door. -> free: if key

    == supper: Jailer
    Guess.
    -> cell

    == swapped: Jailer
    No refunds.
    -> cell

    == free: Jailer
    Mind the step.

    """

  expected = """
    The cell: 5 lines, 2 topics, 0 with no route to an ending, 3 where a player can get stuck

    sheet  line       only through  notes
        1  1 wake     -             must pass
        1  2 cell     1 wake        must pass, can get stuck
        1  3 supper   2 cell        topic of 1 line, can get stuck
        1  4 swapped  2 cell        topic of 1 line, can get stuck
        1  5 free     2 cell        must pass, ending

    starting flags: none
    1 wake, reply 1
    2 cell, reply 2: Swap the key for a blanket.
    stuck at 4 swapped

    """

  check_prints(source, expected)
}

test "a lock is no trap if every play that gets there has the key" with scenarios {
  source = """
    title: The vault
    given: pass
    == door: Clerk
    Members only.
    > Here's my pass. -> vault: if pass
    > Take it back. I resign. -> door: if pass, clear pass
    > Goodbye. -> END

    == vault: Clerk
    You'll need the pass to get out, too.
    > Look around. -> shelves: once
    > Let me out. -> door: if pass

    == shelves: Narrator
    Dust, mostly.
    -> vault

    """

  expected = """
    The vault: 3 lines, 2 topics, 0 with no route to an ending, 0 where a player can get stuck

    sheet  line       only through  notes
        1  1 door     -             must pass, ending
        1  2 vault    1 door        topic of 2 lines
        1  3 shelves  2 vault       topic of 1 line

    """

  check_prints(source, expected)
}

test "a way back that's offered once is a trap the second time" with scenarios {
  source = """
    title: The well
    == menu: Hermit
    Ask.
    > Who dug the well? -> well
    > Who are you? -> who: once
    > Goodbye. -> END

    == well: Hermit
    My mother.
    > Tell me something else. -> menu: once

    == who: Hermit
    Her son.
    > Tell me something else. -> menu: once

    """

  expected = """
    The well: 3 lines, 2 topics, 0 with no route to an ending, 1 where a player can get stuck

    sheet  line    only through  notes
        1  1 menu  -             must pass, ending
        1  2 well  1 menu        topic of 1 line, can get stuck
        1  3 who   1 menu        topic of 1 line

    starting flags: none
    1 menu, reply 1: Who dug the well?
    2 well, reply 1: Tell me something else.
    1 menu, reply 1: Who dug the well?
    stuck at 2 well

    """

  check_prints(source, expected)
}

test "given flags may start in any combination" with scenarios {
  source = """
    given: wanted, noble
    title: Greetings
    given: drunk
    == start
    > (a stranger) -> halt: unless wanted
    > (a known thief) -> arrest: if wanted, unless noble
    > (a drunken lord) -> halt: if noble, if drunk

    == halt: Guard
    Move along.

    == arrest: Guard
    You're coming with me.
    > Run. -> END: unless drunk
    > Go quietly. -> END: if drunk

    """

  expected = """
    Greetings: 3 lines, 0 topics, 0 with no route to an ending, 1 where a player can get stuck

    sheet  line      only through  notes
        1  1 start   -             must pass, can get stuck
        1  2 arrest  1 start       ending
        1  3 halt    1 start       branches meet, ending

    starting flags: wanted, noble
    stuck at 1 start

    """

  check_prints(source, expected)
}

test "terms apply in order, and a line that no play reaches isn't marked" with scenarios {
  source = """
    title: Riddles
    == menu: Odda
    A game?
    > Give me a hint first. -> hint: clear clue, set clue, once
    > I've forgotten it. -> hint: set clue, clear clue, if clue
    > Yes. -> riddle
    > Let me cheat. -> cheat: if clue, unless clue
    > No. -> END

    == hint: Odda
    Think wet.
    -> menu

    == riddle: Odda
    What has a bed and never sleeps?
    > A river. -> menu: if clue
    > My uncle. -> knees

    == knees: Odda
    Then you'll hear about my knees.
    > Go on. -> knees

    == cheat: Odda
    No play gets here.
    -> menu: if clue, unless clue

    == spare: Odda
    No arrow gets here.
    -> menu: if clue, unless clue

    """

  expected = """
    Riddles: 6 lines, 2 topics, 1 with no route to an ending, 1 where a player can get stuck

    sheet  line      only through  notes
        1  1 menu    -             must pass, ending
        1  2 riddle  1 menu        topic of 2 lines, can get stuck
        1  3 knees   2 riddle      inescapable loop 1
        1  4 cheat   1 menu        topic of 1 line
        1  5 hint    1 menu        branches meet
        2  6 spare   -             unreachable

    starting flags: none
    1 menu, reply 3: Yes.
    stuck at 2 riddle

    """

  check_prints(source, expected)
}

// A menu of 60 questions, of which only the first two bear on the trap in the cellar.
fn inn() -> Text {
  var menu = "title: The inn\n== menu: Host\nAsk away.\n", answers = ""
  for n in 1..=60 {
    terms: Text = match n % 3 {
      1 => ": once, set heard_{n}"
      2 => ": if heard_{n - 1}, once, set heard_{n}"
      else => ""
    }

    menu.add("> Question {n}. -> a{n}{terms}\n")
    answers.add("== a{n}: Host\nAnswer {n}.\n")
    if n % 3 == 0 {
      answers.add("> So you said. -> menu: if heard_{n - 1}\n")
      answers.add("> That's news. -> menu: unless heard_{n - 1}\n")
    } else {
      answers.add("-> menu\n")
    }
  }

  """
    {menu}> Lend me the cellar key. -> lent: if heard_2, once, set key
    > Go down. -> cellar: if key
    > Goodbye. -> END
    {answers}== lent: Host
    Don't drop it.
    -> menu
    == cellar: Narrator
    The door locks behind you.
    > Lean over the well. -> well: clear key
    > Unlock the door. -> menu: if key
    == well: Narrator
    Splash.
    -> cellar

    """
}

test "finds the trap behind a menu that has billions of combinations" with scenarios {
  answers = List.filled_by(60, at => {
    "    {(at + 1) / 20 + 1}  {"{at + 2} a{at + 1}".pad_end(9)}  1 menu        topic of 1 line\n"
  })

  expected = """
    The inn: 64 lines, 63 topics, 0 with no route to an ending, 2 where a player can get stuck

    sheet  line       only through  notes
        1  1 menu     -             must pass, ending
    {answers.join("")}    4  62 lent    1 menu        topic of 1 line
        4  63 cellar  1 menu        topic of 2 lines, can get stuck
        4  64 well    63 cellar     topic of 1 line, can get stuck

    starting flags: none
    1 menu, reply 1: Question 1.
    2 a1, reply 1
    1 menu, reply 2: Question 2.
    3 a2, reply 1
    1 menu, reply 61: Lend me the cellar key.
    62 lent, reply 1
    1 menu, reply 62: Go down.
    63 cellar, reply 1: Lean over the well.
    stuck at 64 well

    """

  check_prints(inn(), expected)
}

const relayed_inn = """
  title: The inn
  == menu: Marta
  What'll it be?
  > Any news? -> news
  > How much is a room? -> room
  > Goodbye. -> leave

  == news: Marta
  The bridge is out.
  -> back

  == room: Marta
  Two silver.
  > Too dear. -> back
  > Is it dry? -> dry

  == dry: Marta
  Mostly.
  -> back

  == back
  -> menu

  == leave
  -> farewell

  == farewell: Marta
  Mind the step.

  """

test "skips relays, so that answers return to their menu by tags" with scenarios {
  expected = """
    The inn: 5 lines (2 relays skipped), 2 topics, 0 with no route to an ending

    sheet  line        only through  notes
        1  1 menu      -             must pass
        1  2 news      1 menu        topic of 1 line
        1  3 room      1 menu        topic of 2 lines
        1  4 dry       3 room
        1  5 farewell  1 menu        must pass, ending

    """

  with_tool(() => {
    write_file("talk.txt", relayed_inn)
    expect run_command("talk.txt --skip-relays -o sheets") == CommandResult { stdout: expected }
    sheet = read_file("sheets/sheet-1.svg") else panic("it was just saved")
    expect sheet.count("<g id='line-") == 5 and sheet.count("<g id='tag-") == 3
    expect sheet.count("<a href='#line-1'><g id='tag-") == 3
    expect sheet.count("class='ink-returns'>1 menu</text>") == 3
    expect sheet.contains(">Sheet 1 of 1 · 5 lines (2 relays skipped), 2 topics, 0 with no route")
  })
}

test "shows relays unless it's asked to skip them" with scenarios {
  expected = """
    The inn: 7 lines, 1 topic, 0 with no route to an ending

    sheet  line        only through  notes
        1  1 menu      -             must pass
        1  2 news      1 menu
        1  3 room      1 menu        topic of 2 lines
        1  4 dry       3 room
        1  5 back      1 menu        branches meet
        1  6 leave     1 menu        must pass
        1  7 farewell  6 leave       must pass, ending

    """

  check_prints(relayed_inn, expected)
}

test "skips a chain of relays to END, and a relay that has a speaker" with scenarios {
  source = """
    == halt: Guard
    Halt!
    > Nobody. -> link1
    > A friend. -> pass
    > Say again? -> link3

    == link1: Guard
    // Only a comment here.
    -> link2

    == link2
    > -> END

    == link3
    -> halt

    == pass: Guard
    Go on, then.
    -> link2

    """

  expected = """
    halt: 2 lines (3 relays skipped), 0 topics, 0 with no route to an ending

    sheet  line    only through  notes
        1  1 halt  -             must pass, ending
        1  2 pass  1 halt        ending

    """

  check_prints(source, expected, "--skip-relays")
}

test "keeps the first line, and the empty lines that aren't relays" with scenarios {
  source = """
    == start
    -> hop

    == hop
    -> pick

    == pick
    -> nod
    -> wait

    == nod
    > (Nod.) -> over

    == wait: Hermit
    ...
    -> start

    == over

    """

  expected = """
    start: 5 lines (1 relay skipped), 0 topics, 0 with no route to an ending

    sheet  line     only through  notes
        1  1 start  -             must pass
        1  2 pick   1 start       must pass
        1  3 wait   2 pick
        1  4 nod    2 pick        must pass
        1  5 over   4 nod         must pass, ending

    """

  check_prints(source, expected, "--skip-relays")
}

test "the walkthrough goes by the lines that remain" with scenarios {
  source = """
    title: The toll
    given: coin
    == gate: Keeper
    One coin to cross.
    > I'll look round the market. -> link: if coin, once
    > Goodbye. -> out: unless owing

    == link
    -> market

    == market: Trader
    Take it now and pay later?
    > Yes. -> sold: set owing
    > No. -> gate

    == sold: Trader
    Done.
    -> gate

    == out
    -> END

    """

  expected = """
    The toll: 3 lines (2 relays skipped), 1 topic, 0 with no route to an ending, 2 where a player can get stuck

    sheet  line      only through  notes
        1  1 gate    -             must pass, ending, can get stuck
        1  2 market  1 gate        topic of 2 lines
        1  3 sold    2 market      can get stuck

    starting flags: coin
    1 gate, reply 1: I'll look round the market.
    2 market, reply 1: Yes.
    stuck at 3 sold

    """

  check_prints(source, expected, "--skip-relays")
}

test "skips an unreachable relay, and fills sheets with the lines that remain" with scenarios {
  source = """
    == hello: Pell
    Morning.
    -> a
    == a
    -> tale
    == tale: Pell
    It was a dark night.
    -> b
    == b
    -> close
    == close: Pell
    And that was that.
    == spare
    -> tale
    == cut: Pell
    You never heard this.
    -> b

    """

  expected = """
    hello: 4 lines (3 relays skipped), 0 topics, 0 with no route to an ending

    sheet  line     only through  notes
        1  1 hello  -             must pass
        1  2 tale   1 hello       must pass
        2  3 close  2 tale        must pass, ending
        3  4 cut    -             unreachable

    """

  check_prints(source, expected, "--skip-relays --lines 2")
}

test "says so if there were no relays to skip" with scenarios {
  source = """
    == hello: Pell
    Morning.
    > Morning. -> END

    """

  expected = """
    hello: 1 line (0 relays skipped), 0 topics, 0 with no route to an ending

    sheet  line     only through  notes
        1  1 hello  -             must pass, ending

    """

  check_prints(source, expected, "--skip-relays")
}

test "finds mistakes in relays, on the rows where they're written" with scenarios {
  source = """
    == hello: Pell
    Morning.
    -> link
    == link
    -> tael
    == tale: Pell
    It was a dark night.
    == spare
    -> nowhere

    """

  mistakes = ["5: no line is named 'tael'", "9: no line is named 'nowhere'"]
  check_refused(source, mistakes, each("", "--skip-relays"))
}

test "keeps the trap that an empty line's terms or a ring of relays make" with scenarios {
  source = """
    == door: Guard
    Well?
    > Pay. -> hop
    > Wait. -> lead
    > Leave. -> END: unless broke
    == hop
    -> pay
    == pay
    -> door: set broke
    == lead
    -> tick
    == tick
    -> tock
    == tock
    -> tick
    """

  expected = """
    door: 4 lines (2 relays skipped), 3 topics, 2 with no route to an ending, 2 where a player can get stuck

    sheet  line    only through  notes
        1  1 door  -             must pass, ending, can get stuck
        1  2 pay   1 door        topic of 1 line, can get stuck
        1  3 tick  1 door        topic of 2 lines, inescapable loop 1
        1  4 tock  3 tick        topic of 1 line, inescapable loop 1

    starting flags: none
    1 door, reply 1: Pay.
    stuck at 2 pay

    """

  check_prints(source, expected, "--skip-relays")
}

test "refuses a 'given:' row below the first heading, and saves nothing" with scenarios {
  source = """
    == gate: Guard
    given: wanted
    Who goes there?
    > Pass. -> yard: unless wanted

    == yard
    > Steal. -> END: set wanted

    """

  message = `a 'given:' row has to come before the first line; begin it with '\' if it's text`
  check_refused(source, ["2: {message}"])
}

// The table of a conversation of one line, at which a player can get stuck.
const stuck_at_gate = """
  gate: 1 line, 0 topics, 0 with no route to an ending, 1 where a player can get stuck

  sheet  line    only through  notes
      1  1 gate  -             must pass, ending, can get stuck

  """

test "a starting flag that's named none is in quotes" with scenarios {
  (source, flags) = each(
    ("given: none\n== gate\n> Bye. -> END: unless none\n", "'none'"),
    (
      "given: a, none, None\n== gate\n-> END: unless a\n-> END: unless none\n-> END: unless None",
      "a, 'none', None",
    ),
  )
  check_prints(source, "{stuck_at_gate}\nstarting flags: {flags}\nstuck at 1 gate\n")
}

test "a bare none means no flags, and escaped or malformed 'given:' rows are text" with scenarios {
  source = """
    given: none
    == gate: Guard
    My answer is
    \\given: never
    and the reason is
    given: the state of the roads, no.
    > Bye. -> END: if none

    """

  check_prints(source, "{stuck_at_gate}\nstarting flags: none\nstuck at 1 gate\n")
}
