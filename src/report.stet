// The table that the command prints, with a row for each line.
import printf
import unicode
import ./conversation { Conversation }
import ./flow { Flow }
import ./traps { Fate }

pub fn report(conversation: Conversation, flow: Flow, fates: [Fate]) -> Text {
  var rows: List<List<Text>> = [["line", "only through", "notes"]]
  for at, line in conversation.lines {
    gate = if flow.is_reachable[at] and flow.gates[at] is some(gate) {
      conversation.lines[gate].name
    } else {
      "-"
    }

    var notes = List<Text>()
    if not flow.is_reachable[at] { notes.push("unreachable") }
    if flow.is_required[at] { notes.push("must pass") }
    if line.can_end_here() { notes.push("ending") }
    if fates[at].warning() is some(warning) { notes.push(warning) }
    rows.push([line.name, gate, notes.join(", ")])
  }

  title = printf.replace_control_chars(conversation.title)
  lines = conversation.lines.size.with_noun("line", "lines")
  trapped = fates.count(fate => fate is not :can_end)
  "{title}: {lines}, {trapped} with no route to an ending\n\n{unicode.format_table(rows, [])}"
}
