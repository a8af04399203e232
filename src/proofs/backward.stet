// What a step back does to the sets, in the terms that the searches' own proofs build on.
part of backward

// Whether the situation's line is one of the conversation's, and it has a value for each flag.
spec fn fits(conversation: Conversation, situation: Situation) -> Bool {
  situation.line < conversation.lines.size and situation.on.size == conversation.flags.size
}

// The sets only have to be right where a play can arrive.
pub spec fn is_arrival(conversation: Conversation, situation: Situation) -> Bool {
  fits(conversation, situation) and can_arrive(conversation, situation)
}

pub proof fn arrivals_fit(conversation: Conversation) {
  claim every situation: Situation {
    if can_arrive(conversation, situation) { fits(conversation, situation) }
  }

  holds_on_arrival(conversation, situation => fits(conversation, situation))
}

pub proof fn plays_go_on(conversation: Conversation) {
  claim every from: Situation {
    every to: Situation {
      if is_arrival(conversation, from) and leads(conversation, from, to) {
        is_arrival(conversation, to)
      }
    }
  } by {
    arrival_extends(conversation, from, to)
  }
}

// One reply back.

spec fn goes_to(conversation: Conversation, line: Int, position: Int, to: Int) -> Bool {
  0 <= line < conversation.lines.size
    and 0 <= position < conversation.lines[line].replies.size
    and conversation.lines[line].replies[position].target is :line(target)
    and target == to
}

spec fn has_stage(conversation: Conversation, flag_stages: [Size], source: Source) -> Bool {
  every from: Situation {
    if can_arrive(conversation, from) and from.line == source.line {
      is_at_stage(from.on, flag_stages, source.stage)
    }
  }
}

pub spec fn are_sources(
  conversation: Conversation,
  flag_stages: [Size],
  sources: [List<Source>],
) -> Bool {
  sources.size == conversation.lines.size
    and are_given_first(conversation, flag_stages)
    and (every to in 0..sources.size {
      every source in sources[to] {
        goes_to(conversation, source.line, source.position, to)
          and has_stage(conversation, flag_stages, source)
      }
    })
    and every from, line in conversation.lines {
      every position, reply in line.replies {
        if reply.target is :line(to) {
          to < sources.size
            and any source in sources[to] { source.line == from and source.position == position }
        }
      }
    }
}

spec fn may_offer(terms: [Term], on: [Bool], is_heeded: [Bool]) -> Bool {
  every term in terms { passes(term, on) or not is_true_at(is_heeded, term.flag) }
}

proof fn term_is_setting(terms: [Term], at: Int, flag_stages: [Size]) {
  require 0 <= at < terms.size, terms[at].flag < flag_stages.size
  claim every on: List<Bool> {
    if on.size == flag_stages.size {
      match terms[at].verb.makes {
        some(value) => Setting.one(terms[at].flag, value)
          .turns(flag_stages, applied(terms[..at], on), applied(terms[..at + 1], on))
        none => applied(terms[..at + 1], on) == applied(terms[..at], on)
      }
    }
  }
}

// A set for each line.

pub spec fn are_sets(conversation: Conversation, diagrams: Diagrams, sets: [Diagram]) -> Bool {
  sets.size == conversation.lines.size and every set in sets { diagrams.knows(set) }
}

pub spec fn covers(diagrams: Diagrams, sets: [Diagram], situation: Situation) -> Bool {
  situation.line < sets.size and diagrams.holds(sets[situation.line], situation.on)
}

spec fn has_grown(
  conversation: Conversation,
  earlier: Diagrams,
  earlier_sets: [Diagram],
  diagrams: Diagrams,
  sets: [Diagram],
) -> Bool {
  diagrams.extends(earlier)
    and are_sets(conversation, diagrams, sets)
    and every situation: Situation {
      if covers(earlier, earlier_sets, situation) { covers(diagrams, sets, situation) }
    }
}

spec fn lists_changes(lines: [Size], before: [Diagram], after: [Diagram]) -> Bool {
  before.size == after.size
    and (every line in lines { line < after.size })
    and every line in 0..after.size { after[line] == before[line] or lines.has(line) }
}

// Whether the sets have each situation in which this reply leads to flags in `after`.
spec fn has_source(
  conversation: Conversation,
  diagrams: Diagrams,
  sets: [Diagram],
  source: Source,
  after: Diagram,
) -> Bool {
  every from: Situation {
    every next: Situation {
      if is_arrival(conversation, from)
          and from.line == source.line
          and moves(conversation, from, source.position, next)
          and diagrams.holds(after, next.on) {
        covers(diagrams, sets, from)
      }
    }
  }
}

// The same, for all the replies to a line.
pub spec fn is_followed_back(
  conversation: Conversation,
  diagrams: Diagrams,
  sets: [Diagram],
  to: Int,
  after: Diagram,
) -> Bool {
  diagrams.knows(after) and every from: Situation {
    every next: Situation {
      if is_arrival(conversation, from)
          and leads(conversation, from, next)
          and next.line == to
          and diagrams.holds(after, next.on) {
        covers(diagrams, sets, from)
      }
    }
  }
}

pub proof fn followed_stays(
  conversation: Conversation,
  earlier: Diagrams,
  earlier_sets: [Diagram],
  diagrams: Diagrams,
  sets: [Diagram],
) {
  require has_grown(conversation, earlier, earlier_sets, diagrams, sets)
  claim every to in 0..sets.size {
    every after: Diagram {
      if is_followed_back(conversation, earlier, earlier_sets, to, after) {
        is_followed_back(conversation, diagrams, sets, to, after)
      }
    }
  }
}

pub spec fn are_closed(conversation: Conversation, diagrams: Diagrams, sets: [Diagram]) -> Bool {
  are_sets(conversation, diagrams, sets)
    and every line, set in sets { is_followed_back(conversation, diagrams, sets, line, set) }
}

pub spec fn is_outside(
  conversation: Conversation,
  diagrams: Diagrams,
  sets: [Diagram],
  situation: Situation,
) -> Bool {
  is_arrival(conversation, situation) and not covers(diagrams, sets, situation)
}

// Sets that hold nothing that's stuck.

pub spec fn are_sound(conversation: Conversation, diagrams: Diagrams, sets: [Diagram]) -> Bool {
  every situation: Situation {
    if is_arrival(conversation, situation) and covers(diagrams, sets, situation) {
      can_finish(conversation, situation)
    }
  }
}

proof fn reply_finishes(
  conversation: Conversation,
  diagrams: Diagrams,
  sets: [Diagram],
  from: Situation,
  position: Size,
  to: Size,
) {
  require are_sets(conversation, diagrams, sets), are_sound(conversation, diagrams, sets)
  require is_arrival(conversation, from),
    goes_to(conversation, from.line, position, to),
    to < sets.size

  spec reply = conversation.lines[from.line].replies[position]
  claim if offers(reply, from.on) and diagrams.holds(sets[to], applied(reply.terms, from.on)) {
    can_finish(conversation, from)
  }

  next = Situation { line: to, on: applied(reply.terms, from.on) }
  if offers(reply, from.on) {
    arrival_extends(conversation, from, next)
    finish_extends(conversation, from, next)
  }
}
