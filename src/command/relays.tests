// What the command prints and saves with --skip-relays.
import server/scenarios { CommandResult, read_file, run_command, write_file }
import /src/main { check_prints, check_refused, with_tool }

const relayed_inn = """
  title: The inn
  == menu: Marta
  What'll it be?
  > Any news? -> news
  > How much is a room? -> room
  > Goodbye. -> leave

  == news: Marta
  The bridge is out.
  -> back

  == room: Marta
  Two silver.
  > Too dear. -> back
  > Is it dry? -> dry

  == dry: Marta
  Mostly.
  -> back

  == back
  -> menu

  == leave
  -> farewell

  == farewell: Marta
  Mind the step.

  """

test "skips relays, so that answers return to their menu by tags" with scenarios {
  expected = """
    The inn: 5 lines (2 relays skipped), 2 topics, 0 with no route to an ending

    sheet  line        only through  notes
        1  1 menu      -             must pass
        1  2 news      1 menu        topic of 1 line
        1  3 room      1 menu        topic of 2 lines
        1  4 dry       3 room
        1  5 farewell  1 menu        must pass, ending

    """

  with_tool(() => {
    write_file("talk.txt", relayed_inn)
    expect run_command("talk.txt --skip-relays -o sheets") == CommandResult { stdout: expected }
    sheet = read_file("sheets/sheet-1.svg") else panic("it was just saved")
    expect sheet.count("<g id='line-") == 5 and sheet.count("<g id='tag-") == 3
    expect sheet.count("<a href='#line-1'><g id='tag-") == 3
    expect sheet.count("class='ink-returns'>1 menu</text>") == 3
    expect sheet.contains(">Sheet 1 of 1 · 5 lines (2 relays skipped), 2 topics, 0 with no route")
  })
}

test "shows relays unless it's asked to skip them" with scenarios {
  expected = """
    The inn: 7 lines, 1 topic, 0 with no route to an ending

    sheet  line        only through  notes
        1  1 menu      -             must pass
        1  2 news      1 menu
        1  3 room      1 menu        topic of 2 lines
        1  4 dry       3 room
        1  5 back      1 menu        branches meet
        1  6 leave     1 menu        must pass
        1  7 farewell  6 leave       must pass, ending

    """

  check_prints(relayed_inn, expected)
}

test "skips a chain of relays to END, and a relay that has a speaker" with scenarios {
  source = """
    == halt: Guard
    Halt!
    > Nobody. -> link1
    > A friend. -> pass
    > Say again? -> link3

    == link1: Guard
    // Only a comment here.
    -> link2

    == link2
    > -> END

    == link3
    -> halt

    == pass: Guard
    Go on, then.
    -> link2

    """

  expected = """
    halt: 2 lines (3 relays skipped), 0 topics, 0 with no route to an ending

    sheet  line    only through  notes
        1  1 halt  -             must pass, ending
        1  2 pass  1 halt        ending

    """

  check_prints(source, expected, "--skip-relays")
}

test "keeps the first line, and the empty lines that aren't relays" with scenarios {
  source = """
    == start
    -> hop

    == hop
    -> pick

    == pick
    -> nod
    -> wait

    == nod
    > (Nod.) -> over

    == wait: Hermit
    ...
    -> start

    == over

    """

  expected = """
    start: 5 lines (1 relay skipped), 0 topics, 0 with no route to an ending

    sheet  line     only through  notes
        1  1 start  -             must pass
        1  2 pick   1 start       must pass
        1  3 wait   2 pick
        1  4 nod    2 pick        must pass
        1  5 over   4 nod         must pass, ending

    """

  check_prints(source, expected, "--skip-relays")
}

test "the walkthrough goes by the lines that remain" with scenarios {
  source = """
    title: The toll
    given: coin
    == gate: Keeper
    One coin to cross.
    > I'll look round the market. -> link: if coin, once
    > Goodbye. -> out: unless owing

    == link
    -> market

    == market: Trader
    Take it now and pay later?
    > Yes. -> sold: set owing
    > No. -> gate

    == sold: Trader
    Done.
    -> gate

    == out
    -> END

    """

  expected = """
    The toll: 3 lines (2 relays skipped), 1 topic, 0 with no route to an ending, 2 where a player can get stuck

    sheet  line      only through  notes
        1  1 gate    -             must pass, ending, can get stuck
        1  2 market  1 gate        topic of 2 lines
        1  3 sold    2 market      can get stuck

    starting flags: coin
    1 gate, reply 1: I'll look round the market.
    2 market, reply 1: Yes.
    stuck at 3 sold

    """

  check_prints(source, expected, "--skip-relays")
}

test "skips an unreachable relay, and fills sheets with the lines that remain" with scenarios {
  source = """
    == hello: Pell
    Morning.
    -> a
    == a
    -> tale
    == tale: Pell
    It was a dark night.
    -> b
    == b
    -> close
    == close: Pell
    And that was that.
    == spare
    -> tale
    == cut: Pell
    You never heard this.
    -> b

    """

  expected = """
    hello: 4 lines (3 relays skipped), 0 topics, 0 with no route to an ending

    sheet  line     only through  notes
        1  1 hello  -             must pass
        1  2 tale   1 hello       must pass
        2  3 close  2 tale        must pass, ending
        3  4 cut    -             unreachable

    """

  check_prints(source, expected, "--skip-relays --lines 2")
}

test "says so if there were no relays to skip" with scenarios {
  source = """
    == hello: Pell
    Morning.
    > Morning. -> END

    """

  expected = """
    hello: 1 line (0 relays skipped), 0 topics, 0 with no route to an ending

    sheet  line     only through  notes
        1  1 hello  -             must pass, ending

    """

  check_prints(source, expected, "--skip-relays")
}

test "finds mistakes in relays, on the rows where they're written" with scenarios {
  source = """
    == hello: Pell
    Morning.
    -> link
    == link
    -> tael
    == tale: Pell
    It was a dark night.
    == spare
    -> nowhere

    """

  mistakes = ["5: no line is named 'tael'", "9: no line is named 'nowhere'"]
  check_refused(source, mistakes, each("", "--skip-relays"))
}

test "keeps the trap that an empty line's terms or a ring of relays make" with scenarios {
  source = """
    == door: Guard
    Well?
    > Pay. -> hop
    > Wait. -> lead
    > Leave. -> END: unless broke
    == hop
    -> pay
    == pay
    -> door: set broke
    == lead
    -> tick
    == tick
    -> tock
    == tock
    -> tick
    """

  expected = """
    door: 4 lines (2 relays skipped), 3 topics, 2 with no route to an ending, 2 where a player can get stuck

    sheet  line    only through  notes
        1  1 door  -             must pass, ending, can get stuck
        1  2 pay   1 door        topic of 1 line, can get stuck
        1  3 tick  1 door        topic of 2 lines, inescapable loop 1
        1  4 tock  3 tick        topic of 1 line, inescapable loop 1

    starting flags: none
    1 door, reply 1: Pay.
    stuck at 2 pay

    """

  check_prints(source, expected, "--skip-relays")
}

test "skips the rest of a ring of relays that has the first line in it" with scenarios {
  source = """
    == start
    -> tick
    == tick
    -> tock
    == tock
    -> start

    """

  expected = """
    start: 1 line (2 relays skipped), 0 topics, 1 with no route to an ending

    sheet  line     only through  notes
        1  1 start  -             inescapable loop 1

    """

  check_prints(source, expected, "--skip-relays")
}
