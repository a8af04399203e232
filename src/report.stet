// The table that the command prints, with a row for each line.
import printf
import unicode
import ./outline { Outline }
import ./traps { Fate }

pub fn report(outline: Outline, fates: [Fate], is_boxed: [Bool]) -> Text {
  lines = outline.conversation.lines
  var rows: List<List<Text>> = [["#", "line", "only through", "notes"]]
  for at, place in outline.places {
    gate: Text = if place.is_reachable and place.gate is some(gate) {
      lines[gate].name
    } else {
      "-"
    }

    var notes = List<Text>()
    if not place.is_reachable { notes.push("unreachable") }
    if place.is_required { notes.push("must pass") }
    if is_boxed[at] {
      notes.push("topic of {(place.stop - at).with_noun("line", "lines")}")
    }

    if place.role is :meeting { notes.push("branches meet") }
    if lines[at].can_end_here() { notes.push("ending") }
    if fates[at].warning() is some(warning) { notes.push(warning) }
    rows.push(["{at + 1}", lines[at].name, gate, notes.join(", ")])
  }

  title = printf.replace_control_chars(outline.conversation.title)
  trapped = fates.count(fate => fate is not :can_end)
  summary = "{lines.size.with_noun("line", "lines")}, {trapped} with no route to an ending"
  "{title}: {summary}\n\n{unicode.format_table(rows, [:right])}"
}
