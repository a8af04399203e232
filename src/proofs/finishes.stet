// Why the sets end up with just the situations that can finish.
part of finishes

pub spec fn are_exact(conversation: Conversation, diagrams: Diagrams, sets: [Diagram]) -> Bool {
  are_sets(conversation, diagrams, sets) and every situation: Situation {
    if is_arrival(conversation, situation) {
      covers(diagrams, sets, situation) == can_finish(conversation, situation)
    }
  }
}

spec fn have_endings(conversation: Conversation, diagrams: Diagrams, sets: [Diagram]) -> Bool {
  every end: Situation {
    if is_arrival(conversation, end) and is_ending(conversation, end) {
      covers(diagrams, sets, end)
    }
  }
}

spec fn are_queued(is_waiting: [Bool], queue: [(Bool, Int)]) -> Bool {
  every line in 0..is_waiting.size {
    if is_waiting[line] { queue.has((true, line)) or queue.has((false, line)) }
  }
}

proof fn rest_is_stuck(conversation: Conversation, diagrams: Diagrams, sets: [Diagram]) {
  require are_closed(conversation, diagrams, sets), have_endings(conversation, diagrams, sets)
  claim every situation: Situation {
    if is_outside(conversation, diagrams, sets, situation) {
      not can_finish(conversation, situation)
    }
  }

  plays_go_on(conversation)
  never_finishes(conversation, situation => is_outside(conversation, diagrams, sets, situation))
}
