// Why a search that finds no attempt has missed no play.
part of attempts

spec fn lists_sets(layer: Layer, before: [Diagram], after: [Diagram]) -> Bool {
  before.size == after.size
    and (every line, set in layer { line < after.size and after[line] == set })
    and every line in 0..after.size { after[line] == before[line] or layer.has(line) }
}

spec fn have_goal(diagrams: Diagrams, sets: [Diagram], lines: [Size], goal: Diagram) -> Bool {
  every situation: Situation {
    if lines.has(situation.line) and diagrams.holds(goal, situation.on) {
      covers(diagrams, sets, situation)
    }
  }
}

spec fn have_no_start(conversation: Conversation, diagrams: Diagrams, sets: [Diagram]) -> Bool {
  every start: Situation {
    if is_start(conversation, start) { not covers(diagrams, sets, start) }
  }
}

spec fn never_arrives(
  conversation: Conversation,
  diagrams: Diagrams,
  lines: [Size],
  goal: Diagram,
) -> Bool {
  every situation: Situation {
    if lines.has(situation.line) and diagrams.holds(goal, situation.on) {
      not can_arrive(conversation, situation)
    }
  }
}

proof fn no_play_is_covered(conversation: Conversation, diagrams: Diagrams, sets: [Diagram]) {
  require are_closed(conversation, diagrams, sets), have_no_start(conversation, diagrams, sets)
  claim every situation: Situation {
    if can_arrive(conversation, situation) { is_outside(conversation, diagrams, sets, situation) }
  }

  plays_go_on(conversation)
  prove every start: Situation {
    if is_start(conversation, start) { can_arrive(conversation, start) }
  } by {
    start_arrives(conversation, start)
  }

  holds_on_arrival(conversation, situation => is_outside(conversation, diagrams, sets, situation))
}
