// These read the printed table, and compare it with searches of the conversation as it was written,
// so they also cover the renumbering that comes between.
import ./conversation { Conversation }
import ./parser { parse }
import ./samples {
  has_ending, is_unavoidable, last_on_every_route, linked, numbered, reached, tangled,
}

data Row { label: Text, gate: Text, notes: List<Text> }

// The rows, by their lines' names.
fn read_table(table_text: Str) -> Map<Text, Row> {
  var rows = Map<Text, Row>()
  for at, text in table_text.lines()[3..] {
    cells = text.split_text("  ").map(cell => cell.trim()).filter(cell => not cell.is_empty())
    (number, name) = cells[1].cut(' ')
    expect number == "{at + 1}"
    notes: List<Text> = if cells.size > 3 {
      cells[3].split_text(", ").map(note => "{note}")
    } else {
      []
    }

    rows[name else ""] = Row { label: cells[1], gate: cells[2], notes }
  }

  rows
}

fn check_table(written: Conversation) {
  printed = report(Plan(written, 20))
  by_name = read_table(printed)
  expect by_name.size == written.lines.size
  rows = written.lines.map(line => by_name.get(line.name) else panic("a line has no row"))

  playable = reached(written, 0)
  gates = last_on_every_route(written)
  var trapped = 0
  for line, row in rows {
    expect row.gate == if gates[line] is some(gate) { rows[gate].label } else { "-" }
    expect row.notes.has("must pass") == is_unavoidable(written, line)
    expect row.notes.has("unreachable") == not playable.has(line)
    expect row.notes.has("ending") == has_ending(written, [line])

    ahead = reached(written, line)
    is_trapped = not has_ending(written, ahead)
    is_in_loop = is_trapped and ahead.all(other => reached(written, other).has(line))
    expect row.notes.any(note => note.starts_with("inescapable loop ")) == is_in_loop
    expect row.notes.has("no route to an ending") == (is_trapped and not is_in_loop)
    if is_trapped { trapped += 1 }
  }

  topics = rows.count(row => row.notes.any(note => note.starts_with("topic of ")))
  expect printed.lines()[0].contains(", {topics} topic")
  expect printed.lines()[0].ends_with(", {trapped} with no route to an ending")
}

test "a finding stays with its line when the lines are renumbered" {
  written = parse("== a\n-> c\n-> b\n== b\n-> END\n== c\n-> a")
  expect report(Plan(written, 20)) == """
    a: 3 lines, 1 topic, 0 with no route to an ending

    sheet  line  only through  notes
        1  1 a   -             must pass
        1  2 c   1 a           topic of 1 line
        1  3 b   1 a           must pass, ending

    """
}

test "an unreachable line has no routes, so no line is named as being on them" {
  expect report(Plan(linked([[], [2], [0]]), 20)) == """
    Sample: 3 lines, 0 topics, 0 with no route to an ending

    sheet  line  only through  notes
        1  1 n0  -             must pass, ending
        2  2 n1  -             unreachable
        2  3 n2  -             unreachable

    """
}

test "a title or a name can't send commands to the terminal" {
  printed = report(Plan(parse("title: \u{1b}[2J\n== a\u{1b}[2J\n-> b\n== b"), 20))
  expect not printed.contains("\u{1b}")
}

test "the table is right for every conversation of up to three lines" {
  for count in 1..=3 {
    for number in 0..1 << (count * count) { check_table(numbered(count, number)) }
  }
}

// With few replies to a line, there are gates, traps and unreachable parts to find.
type Replies = List<u8> where it.size <= 3
type Sparse = List<Replies> where it.size <= 30

test "the table matches slow searches" (picks: Sparse) { check_table(tangled(picks)) }
