// The table that the command prints, with a row for each line, and any walkthrough after it.
import printf
import unicode
import ./conditions { should_be_marked }
import ./plan { Plan }
import ./plays { Walkthrough }

fn only_through(plan: Plan, line: Size) -> Text {
  spec conversation = plan.outline.conversation
  claim if line > 0 and conversation.can_reach(line) {
    plan.place(line).gate is some(gate)
      and conversation.is_last_on_every_route(gate, line)
      and result == plan.label(gate)
  } else {
    result == "-"
  }

  place = plan.place(line)
  if place.is_reachable and place.gate is some(gate) { plan.label(gate) } else { "-" }
}

fn notes(plan: Plan, line: Size) -> List<Text> {
  spec conversation = plan.outline.conversation
  claim result.has("must pass") == conversation.must_pass(line)
  claim result.has("unreachable") == not conversation.can_reach(line)
  claim result.has("can get stuck")
    == (plan.verdict is not :not_checked and should_be_marked(conversation, line))

  place = plan.place(line)
  var notes = List<Text>()
  if not place.is_reachable { notes.push("unreachable") }
  if place.is_required { notes.push("must pass") }
  if plan.topic_note(line) is some(note) { notes.push(note) }
  if place.role is :meeting { notes.push("branches meet") }
  if plan.line(line).can_end_here() { notes.push("ending") }
  if plan.fates[line].warning() is some(warning) { notes.push(warning) }
  if plan.verdict.can_get_stuck(line) { notes.push("can get stuck") }
  notes
}

fn walkthrough_rows(plan: Plan, walkthrough: Walkthrough) -> List<Text> {
  // A bare `none` means no flags, so the flag of that name is in quotes.
  var flags = List<Text>()
  for flag, name in plan.outline.conversation.flags {
    if walkthrough.starts_on[flag] {
      flags.push(if name == "none" { "'none'" } else { name })
    }
  }

  var rows: List<Text> = [
    "starting flags: {if flags.is_empty() { "none" } else { flags.join(", ") }}",
  ]
  var line = Size(0)
  for position in walkthrough.choices {
    reply = plan.line(line).replies[position]
    words: Text = if reply.text.is_empty() { "" } else { ": {reply.text}" }
    rows.push("{plan.label(line)}, reply {position + 1}{words}")
    :line(to) = reply.target else panic("a walkthrough doesn't end the conversation")
    line = to
  }

  rows.push("stuck at {plan.label(line)}")
  rows
}

pub fn report(plan: Plan) -> Text {
  var rows: List<List<Text>> = [["sheet", "line", "only through", "notes"]]
  for line in 0..plan.outline.places.size {
    rows.push([
      "{plan.sheet_number(line)}",
      plan.label(line),
      only_through(plan, line),
      notes(plan, line).join(", "),
    ])
  }

  title = printf.replace_control_chars(plan.outline.conversation.title)
  var text = "{title}: {plan.summary}\n\n{unicode.format_table(rows, [:right])}"
  if plan.verdict is :checked(findings) and findings.walkthrough is some(walkthrough) {
    text.add("\n")
    for row in walkthrough_rows(plan, walkthrough) {
      text.add("{printf.replace_control_chars(row)}\n")
    }
  }

  text
}
