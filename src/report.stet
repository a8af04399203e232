// The table that the command prints, with a row for each line.
import printf
import unicode
import ./plan { Plan }

fn notes(plan: Plan, line: Size) -> Text {
  place = plan.place(line)
  var notes = List<Text>()
  if not place.is_reachable { notes.push("unreachable") }
  if place.is_required { notes.push("must pass") }
  if plan.topic_note(line) is some(note) { notes.push(note) }
  if place.role is :meeting { notes.push("branches meet") }
  if plan.line(line).can_end_here() { notes.push("ending") }
  if plan.fates[line].warning() is some(warning) { notes.push(warning) }
  notes.join(", ")
}

pub fn report(plan: Plan) -> Text {
  var rows: List<List<Text>> = [["sheet", "line", "only through", "notes"]]
  for line, place in plan.outline.places {
    gate: Text = if place.is_reachable and place.gate is some(gate) {
      plan.label(gate)
    } else {
      "-"
    }

    rows.push(["{plan.sheet_number(line)}", plan.label(line), gate, notes(plan, line)])
  }

  title = printf.replace_control_chars(plan.outline.conversation.title)
  "{title}: {plan.summary}\n\n{unicode.format_table(rows, [:right])}"
}
