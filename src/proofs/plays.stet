// How plays begin, end and grow by a reply.
part of plays

pub proof fn start_arrives(conversation: Conversation, situation: Situation) {
  require is_start(conversation, situation)
  claim can_arrive(conversation, situation)

  prove is_play_to(conversation, situation, Play { situations: [situation] })
}

pub proof fn ending_finishes(conversation: Conversation, situation: Situation) {
  require is_ending(conversation, situation)
  claim can_finish(conversation, situation)

  prove is_way_to_finish(conversation, situation, Play { situations: [situation] })
}

pub proof fn arrival_extends(conversation: Conversation, from: Situation, to: Situation) {
  require leads(conversation, from, to), can_arrive(conversation, from)
  claim can_arrive(conversation, to)

  prove every play: Play {
    if is_play_to(conversation, from, play) { can_arrive(conversation, to) }
  } by {
    prove is_play_to(conversation, to, Play { situations: play.situations + [to] })
  }
}

pub proof fn finish_extends(conversation: Conversation, from: Situation, to: Situation) {
  require leads(conversation, from, to)
  claim if can_finish(conversation, to) { can_finish(conversation, from) }

  prove every play: Play {
    if is_way_to_finish(conversation, to, play) { can_finish(conversation, from) }
  } by {
    prove is_way_to_finish(conversation, from, Play { situations: [from] + play.situations })
  }
}

// What holds at every start, and is kept by every reply, holds wherever a play arrives.
pub proof fn holds_on_arrival(conversation: Conversation, holds: fn(Situation) -> Bool) {
  require every start: Situation {
    if is_start(conversation, start) { holds(start) }
  }

  require every from: Situation {
    every to: Situation {
      if holds(from) and leads(conversation, from, to) { holds(to) }
    }
  }

  claim every situation: Situation {
    if can_arrive(conversation, situation) { holds(situation) }
  } by {
    prove every play: Play {
      if is_play_to(conversation, situation, play) { holds(situation) }
    } by {
      prove every step in 0..play.situations.size { holds(play.situations[step]) }
    }
  }
}

// What holds short of every ending, and is kept by every reply, means that the player is stuck.
pub proof fn never_finishes(conversation: Conversation, holds: fn(Situation) -> Bool) {
  require every end: Situation {
    if is_ending(conversation, end) { not holds(end) }
  }

  require every from: Situation {
    every to: Situation {
      if holds(from) and leads(conversation, from, to) { holds(to) }
    }
  }

  claim every situation: Situation {
    if holds(situation) { not can_finish(conversation, situation) }
  } by {
    prove every play: Play { not is_way_to_finish(conversation, situation, play) } by {
      prove every step in 0..play.situations.size {
        if is_way_to_finish(conversation, situation, play) { holds(play.situations[step]) }
      }
    }
  }
}
