// The table that the command prints, with a row for each line.
import printf
import unicode
import ./plan { Plan }

fn only_through(plan: Plan, line: Size) -> Text {
  spec conversation = plan.outline.conversation
  claim if line > 0 and conversation.can_reach(line) {
    plan.place(line).gate is some(gate)
      and conversation.is_last_on_every_route(gate, line)
      and result == plan.label(gate)
  } else {
    result == "-"
  }

  place = plan.place(line)
  if place.is_reachable and place.gate is some(gate) { plan.label(gate) } else { "-" }
}

fn notes(plan: Plan, line: Size) -> List<Text> {
  spec conversation = plan.outline.conversation
  claim result.has("must pass") == conversation.must_pass(line)
  claim result.has("unreachable") == not conversation.can_reach(line)

  place = plan.place(line)
  var notes = List<Text>()
  if not place.is_reachable { notes.push("unreachable") }
  if place.is_required { notes.push("must pass") }
  if plan.topic_note(line) is some(note) { notes.push(note) }
  if place.role is :meeting { notes.push("branches meet") }
  if plan.line(line).can_end_here() { notes.push("ending") }
  if plan.fates[line].warning() is some(warning) { notes.push(warning) }
  notes
}

pub fn report(plan: Plan) -> Text {
  var rows: List<List<Text>> = [["sheet", "line", "only through", "notes"]]
  for line in 0..plan.outline.places.size {
    rows.push([
      "{plan.sheet_number(line)}",
      plan.label(line),
      only_through(plan, line),
      notes(plan, line).join(", "),
    ])
  }

  title = printf.replace_control_chars(plan.outline.conversation.title)
  "{title}: {plan.summary}\n\n{unicode.format_table(rows, [:right])}"
}
