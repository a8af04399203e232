// These read the printed table, and compare it with searches of the conversation as it was written,
// so they also cover the renumbering that comes between.
import ./budgets { Budgets }
import ./conditions { Limits }
import ./conversation { Conversation }
import ./model { Script, State, invent }
import ./parser { parse }
import ./samples {
  has_ending, is_unavoidable, last_on_every_route, linked, numbered, reached, tangled,
}

data Row { label: Text, gate: Text, notes: List<Text> }

// The rows, by their lines' names.
fn read_table(table_text: Str) -> Map<Text, Row> {
  var rows = Map<Text, Row>()
  for at, text in table_text.lines()[3..] {
    cells = text.split_text("  ").map(cell => cell.trim()).filter(cell => not cell.is_empty())
    (number, name) = cells[1].cut(' ')
    expect number == "{at + 1}"
    notes: List<Text> = if cells.size > 3 {
      cells[3].split_text(", ").map(note => "{note}")
    } else {
      []
    }

    rows[name else ""] = Row { label: cells[1], gate: cells[2], notes }
  }

  rows
}

fn check_table(written: Conversation) {
  printed = report(Plan(written, 20))
  by_name = read_table(printed)
  expect by_name.size == written.lines.size
  rows = written.lines.map(line => by_name.get(line.name) else panic("a line has no row"))

  playable = reached(written, 0)
  gates = last_on_every_route(written)
  var trapped = 0
  for line, row in rows {
    expect row.gate == if gates[line] is some(gate) { rows[gate].label } else { "-" }
    expect row.notes.has("must pass") == is_unavoidable(written, line)
    expect row.notes.has("unreachable") == not playable.has(line)
    expect row.notes.has("ending") == has_ending(written, [line])

    ahead = reached(written, line)
    is_trapped = not has_ending(written, ahead)
    is_in_loop = is_trapped and ahead.all(other => reached(written, other).has(line))
    expect row.notes.any(note => note.starts_with("inescapable loop ")) == is_in_loop
    expect row.notes.has("no route to an ending") == (is_trapped and not is_in_loop)
    if is_trapped { trapped += 1 }
  }

  topics = rows.count(row => row.notes.any(note => note.starts_with("topic of ")))
  expect printed.lines()[0].contains(", {topics} topic")
  expect printed.lines()[0].ends_with(", {trapped} with no route to an ending")
}

test "a finding stays with its line when the lines are renumbered" {
  written = parse("== a\n-> c\n-> b\n== b\n-> END\n== c\n-> a")
  expect report(Plan(written, 20)) == """
    a: 3 lines, 1 topic, 0 with no route to an ending

    sheet  line  only through  notes
        1  1 a   -             must pass
        1  2 c   1 a           topic of 1 line
        1  3 b   1 a           must pass, ending

    """
}

test "an unreachable line has no routes, so no line is named as being on them" {
  expect report(Plan(linked([[], [2], [0]]), 20)) == """
    Sample: 3 lines, 0 topics, 0 with no route to an ending

    sheet  line  only through  notes
        1  1 n0  -             must pass, ending
        2  2 n1  -             unreachable
        2  3 n2  -             unreachable

    """
}

test "a title or a name can't send commands to the terminal" {
  printed = report(Plan(parse("title: \u{1b}[2J\n== a\u{1b}[2J\n-> b\n== b"), 20))
  expect not printed.contains("\u{1b}")
}

test "the table is right for every conversation of up to three lines" {
  for count in 1..=3 {
    for number in 0..1 << (count * count) { check_table(numbered(count, number)) }
  }
}

// With few replies to a line, there are gates, traps and unreachable parts to find.
type Replies = List<u8> where it.size <= 3
type Sparse = List<Replies> where it.size <= 30

test "the table matches slow searches" (picks: Sparse) { check_table(tangled(picks)) }

// The flags that a reader of README.md turns on.
fn read_starting_flags(row: Str) -> List<Text> {
  list = row.strip_prefix("starting flags: ") else panic("a walkthrough begins with its flags")
  if list == "none" { return [] }
  names = list.split_text(", ").list()
  expect not names.has("none")
  names.map(name => if name == "'none'" { "none" } else { "{name}" })
}

// Plays the printed walkthrough with the slow player, and compares the notes with its searches.
fn check_conditions(script: Script, limits: Limits) {
  printed = report(Plan(parse(script.source()), 20, limits))
  rows = printed.lines()
  by_name = read_table(rows[..3 + script.lines.size].join("\n"))
  marks =
    List.filled_by(script.lines.size, line => by_name["n{line}"].notes.last() == "can get stuck")
  count = marks.count(it => it)
  has_terms = script.lines.any(options => options.any(option => option.terms.size > 0))
  expect rows[0].ends_with(
    if has_terms { "ending, {count} where a player can get stuck" } else { "ending" }
  )

  after = rows[3 + script.lines.size..]
  if after.is_empty() { return script.check(marks, none) }
  expect after[0] == ""
  on = read_starting_flags(after[1])
  expect on == script.given.filter(name => on.has(name))

  var line = 0, choices = List<Int>()
  for row in after[2..after.size - 1] {
    number = (row.cut_text("Say ").1 else "").trim_suffix(".").to_int() else panic("it has words")
    expect row == "{by_name["n{line}"].label}, reply {number}: Say {number}."
    choices.push(number - 1)
    line = script.lines[line][number - 1].to
  }

  expect after.last() == "stuck at {by_name["n{line}"].label}"
  script.check(marks, (State { line: 0, on: on.sorted() }, choices, line))
}

test "the notes and the walkthrough agree with the slow player" {
  // With few steps, working backward stops partway, and the situations are listed.
  for seed in 0..3000 {
    check_conditions(invent(seed), Limits {})
    check_conditions(invent(seed), Limits { budgets: Budgets(seed % 40) })
  }
}

test "if both searches give up, the summary says so, and there are no notes or walkthrough" {
  conversation = parse("== a\n-> a: once\n-> END: if key, set key")
  expect report(Plan(conversation, 20, Limits { budgets: Budgets(0), situations: 1 })) == """
    a: 1 line, 0 topics, 0 with no route to an ending, conditions not checked

    sheet  line  only through  notes
        1  1 a   -             must pass, ending

    """
}

test "a file with given flags and no terms has the same table as one without" {
  expect report(Plan(parse("given: key\n== a\n-> a"), 20)) == report(Plan(parse("== a\n-> a"), 20))
}

test "a walkthrough can't send commands to the terminal" {
  source = "== a\u{1b}\n> \u{1b}[2J -> b\u{1b}\n-> END\n== b\u{1b}\n-> END: if key, set key"
  printed = report(Plan(parse(source), 20))
  expect printed.ends_with("1 a\u{fffd}, reply 1: \u{fffd}[2J\nstuck at 2 b\u{fffd}\n")
  expect not printed.contains("\u{1b}")
}
