// What the command prints about getting stuck. test/stuck.py has the larger conversations.
import server/scenarios
import /src/main { check_prints }

test "shows how a player who gives up a key gets stuck" with scenarios {
  source = """
    title: The cell
    == wake: Jailer
    Here's your key. Don't lose it.
    -> cell: set key

    == cell: Jailer
    Well?
    > What's for supper? -> supper
    > Swap the key for a blanket. -> swapped: if key, clear key
    > Unlock the door. -> free: if key

    == supper: Jailer
    Guess.
    -> cell

    == swapped: Jailer
    No refunds.
    -> cell

    == free: Jailer
    Mind the step.

    """

  expected = """
    The cell: 5 lines, 2 topics, 0 with no route to an ending, 3 where a player can get stuck

    sheet  line       only through  notes
        1  1 wake     -             must pass
        1  2 cell     1 wake        must pass, can get stuck
        1  3 supper   2 cell        topic of 1 line, can get stuck
        1  4 swapped  2 cell        topic of 1 line, can get stuck
        1  5 free     2 cell        must pass, ending

    starting flags: none
    1 wake, reply 1
    2 cell, reply 2: Swap the key for a blanket.
    stuck at 4 swapped

    """

  check_prints(source, expected)
}

test "a lock is no trap if every play that gets there has the key" with scenarios {
  source = """
    title: The vault
    given: pass
    == door: Clerk
    Members only.
    > Here's my pass. -> vault: if pass
    > Take it back. I resign. -> door: if pass, clear pass
    > Goodbye. -> END

    == vault: Clerk
    You'll need the pass to get out, too.
    > Look around. -> shelves: once
    > Let me out. -> door: if pass

    == shelves: Narrator
    Dust, mostly.
    -> vault

    """

  expected = """
    The vault: 3 lines, 2 topics, 0 with no route to an ending, 0 where a player can get stuck

    sheet  line       only through  notes
        1  1 door     -             must pass, ending
        1  2 vault    1 door        topic of 2 lines
        1  3 shelves  2 vault       topic of 1 line

    """

  check_prints(source, expected)
}

test "a way back that's offered once is a trap the second time" with scenarios {
  source = """
    title: The well
    == menu: Hermit
    Ask.
    > Who dug the well? -> well
    > Who are you? -> who: once
    > Goodbye. -> END

    == well: Hermit
    My mother.
    > Tell me something else. -> menu: once

    == who: Hermit
    Her son.
    > Tell me something else. -> menu: once

    """

  expected = """
    The well: 3 lines, 2 topics, 0 with no route to an ending, 1 where a player can get stuck

    sheet  line    only through  notes
        1  1 menu  -             must pass, ending
        1  2 well  1 menu        topic of 1 line, can get stuck
        1  3 who   1 menu        topic of 1 line

    starting flags: none
    1 menu, reply 1: Who dug the well?
    2 well, reply 1: Tell me something else.
    1 menu, reply 1: Who dug the well?
    stuck at 2 well

    """

  check_prints(source, expected)
}

test "given flags may start in any combination" with scenarios {
  source = """
    given: wanted, noble
    title: Greetings
    given: drunk
    == start
    > (a stranger) -> halt: unless wanted
    > (a known thief) -> arrest: if wanted, unless noble
    > (a drunken lord) -> halt: if noble, if drunk

    == halt: Guard
    Move along.

    == arrest: Guard
    You're coming with me.
    > Run. -> END: unless drunk
    > Go quietly. -> END: if drunk

    """

  expected = """
    Greetings: 3 lines, 0 topics, 0 with no route to an ending, 1 where a player can get stuck

    sheet  line      only through  notes
        1  1 start   -             must pass, can get stuck
        1  2 arrest  1 start       ending
        1  3 halt    1 start       branches meet, ending

    starting flags: wanted, noble
    stuck at 1 start

    """

  check_prints(source, expected)
}

test "terms apply in order, and a line that no play reaches isn't marked" with scenarios {
  source = """
    title: Riddles
    == menu: Odda
    A game?
    > Give me a hint first. -> hint: clear clue, set clue, once
    > I've forgotten it. -> hint: set clue, clear clue, if clue
    > Yes. -> riddle
    > Let me cheat. -> cheat: if clue, unless clue
    > No. -> END

    == hint: Odda
    Think wet.
    -> menu

    == riddle: Odda
    What has a bed and never sleeps?
    > A river. -> menu: if clue
    > My uncle. -> knees

    == knees: Odda
    Then you'll hear about my knees.
    > Go on. -> knees

    == cheat: Odda
    No play gets here.
    -> menu: if clue, unless clue

    == spare: Odda
    No arrow gets here.
    -> menu: if clue, unless clue

    """

  expected = """
    Riddles: 6 lines, 2 topics, 1 with no route to an ending, 1 where a player can get stuck

    sheet  line      only through  notes
        1  1 menu    -             must pass, ending
        1  2 riddle  1 menu        topic of 2 lines, can get stuck
        1  3 knees   2 riddle      inescapable loop 1
        1  4 cheat   1 menu        topic of 1 line
        1  5 hint    1 menu        branches meet
        2  6 spare   -             unreachable

    starting flags: none
    1 menu, reply 3: Yes.
    stuck at 2 riddle

    """

  check_prints(source, expected)
}

test "the walkthrough goes to the nearer of two traps" with scenarios {
  source = """
    title: The mine
    == camp: Foreman
    Take what you need.
    > Take the rope. -> camp: once, set rope
    > Take the lamp. -> camp: once, set lamp
    > Go in. -> shaft: if lamp
    > Go home. -> END
    == shaft: Narrator
    The floor gives out ahead.
    > Climb down. -> deep: if rope
    > Jump. -> pit
    > Turn back. -> END
    == deep: Narrator
    It's wet down here.
    > Cut the rope. -> deep: clear rope
    > Climb out. -> END: if rope
    == pit: Narrator
    That hurt.
    > Climb out. -> END: if rope

    """

  expected = """
    The mine: 4 lines, 0 topics, 0 with no route to an ending, 2 where a player can get stuck

    sheet  line     only through  notes
        1  1 camp   -             must pass, ending
        1  2 shaft  1 camp        ending
        1  3 deep   2 shaft       ending, can get stuck
        1  4 pit    2 shaft       ending, can get stuck

    starting flags: none
    1 camp, reply 2: Take the lamp.
    1 camp, reply 3: Go in.
    2 shaft, reply 2: Jump.
    stuck at 4 pit

    """

  check_prints(source, expected)
}

// A menu of 60 questions, of which only the first two bear on the trap in the cellar.
fn inn() -> Text {
  var menu = "title: The inn\n== menu: Host\nAsk away.\n", answers = ""
  for n in 1..=60 {
    terms: Text = match n % 3 {
      1 => ": once, set heard_{n}"
      2 => ": if heard_{n - 1}, once, set heard_{n}"
      else => ""
    }

    menu.add("> Question {n}. -> a{n}{terms}\n")
    answers.add("== a{n}: Host\nAnswer {n}.\n")
    if n % 3 == 0 {
      answers.add("> So you said. -> menu: if heard_{n - 1}\n")
      answers.add("> That's news. -> menu: unless heard_{n - 1}\n")
    } else {
      answers.add("-> menu\n")
    }
  }

  """
    {menu}> Lend me the cellar key. -> lent: if heard_2, once, set key
    > Go down. -> cellar: if key
    > Goodbye. -> END
    {answers}== lent: Host
    Don't drop it.
    -> menu
    == cellar: Narrator
    The door locks behind you.
    > Lean over the well. -> well: clear key
    > Unlock the door. -> menu: if key
    == well: Narrator
    Splash.
    -> cellar

    """
}

test "finds the trap behind a menu that has billions of combinations" with scenarios {
  answers = List.filled_by(60, at => {
    "    {(at + 1) / 20 + 1}  {"{at + 2} a{at + 1}".pad_end(9)}  1 menu        topic of 1 line\n"
  })

  expected = """
    The inn: 64 lines, 63 topics, 0 with no route to an ending, 2 where a player can get stuck

    sheet  line       only through  notes
        1  1 menu     -             must pass, ending
    {answers.join("")}    4  62 lent    1 menu        topic of 1 line
        4  63 cellar  1 menu        topic of 2 lines, can get stuck
        4  64 well    63 cellar     topic of 1 line, can get stuck

    starting flags: none
    1 menu, reply 1: Question 1.
    2 a1, reply 1
    1 menu, reply 2: Question 2.
    3 a2, reply 1
    1 menu, reply 61: Lend me the cellar key.
    62 lent, reply 1
    1 menu, reply 62: Go down.
    63 cellar, reply 1: Lean over the well.
    stuck at 64 well

    """

  check_prints(inn(), expected)
}

// The table of a conversation of one line, at which a player can get stuck.
const stuck_at_gate = """
  gate: 1 line, 0 topics, 0 with no route to an ending, 1 where a player can get stuck

  sheet  line    only through  notes
      1  1 gate  -             must pass, ending, can get stuck

  """

test "a starting flag that's named none is in quotes" with scenarios {
  (source, flags) = each(
    ("given: none\n== gate\n> Bye. -> END: unless none\n", "'none'"),
    (
      "given: a, none, None\n== gate\n-> END: unless a\n-> END: unless none\n-> END: unless None",
      "a, 'none', None",
    ),
  )
  check_prints(source, "{stuck_at_gate}\nstarting flags: {flags}\nstuck at 1 gate\n")
}

test "a bare none means no flags, and escaped or malformed 'given:' rows are text" with scenarios {
  source = """
    given: none
    == gate: Guard
    My answer is
    \\given: never
    and the reason is
    given: the state of the roads, no.
    > Bye. -> END: if none

    """

  check_prints(source, "{stuck_at_gate}\nstarting flags: none\nstuck at 1 gate\n")
}
