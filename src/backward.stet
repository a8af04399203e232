// Steps back by one reply: from a set of flag combinations at a line, to the situations that lead
// there. finishes.stet and attempts.stet both repeat this step, as search.stet describes.
part proofs/backward

import ./conversation { Conversation, Reply, Term }
import ./diagrams { Diagram, Diagrams, Setting }
import ./plays {
  Situation, applied, arrival_extends, can_arrive, can_finish, finish_extends, holds_on_arrival,
  is_true_at, leads, moves, offers, passes,
}
import ./stages { Stages, are_given_first, is_at_stage }

// A reply, as its line and its position there, with that line's stage.
pub data Source { line: Size, position: Size, stage: Size }

// For each line, the replies that go to it.
pub fn find_sources(conversation: Conversation, stages: Stages) -> List<List<Source>> {
  proved require stages.are_true_of(conversation)
  claim are_sources(conversation, stages.of_flags, result)

  var sources = List.filled(conversation.lines.size, List<Source>())
  for from, line in conversation.lines {
    for position, reply in line.replies {
      :line(to) = reply.target else continue
      sources[to].push(Source { line: from, position, stage: stages.of_lines[from] })
    }
  }

  sources
}

// The combinations in which the reply is offered, and choosing it gives one in `after`. A test of a
// flag that isn't heeded is taken to pass.
pub fn before_reply(
  edit diagrams: Diagrams,
  reply: Reply,
  after: Diagram,
  is_heeded: [Bool],
) -> Diagram {
  proved require is_heeded.size == diagrams.flag_stages.size
  proved require diagrams.knows(after) and every term in reply.terms { term.flag < is_heeded.size }
  claim if succeeds { diagrams.extends(old diagrams) and diagrams.knows(result) }
  claim every on: List<Bool> {
    if succeeds and on.size == is_heeded.size {
      diagrams.holds(result, on)
        == (may_offer(reply.terms, on, is_heeded)
          and (old diagrams).holds(after, applied(reply.terms, on)))
    }
  }

  var set = after
  for at, term in reverse reply.terms {
    invariant diagrams.extends(old diagrams) and diagrams.knows(set)
    invariant every on: List<Bool> {
      if on.size == is_heeded.size {
        diagrams.holds(set, applied(reply.terms[..at], on))
          == (old diagrams).holds(after, applied(reply.terms, on))
      }
    }

    proof term_is_setting(reply.terms, at, diagrams.flag_stages)
    value = term.verb.makes else continue
    set = diagrams.restrict(set, :one(term.flag, value))
  }

  // The tests are of the flags as they are before any change, so they come last going backward.
  for term in reply.terms {
    invariant diagrams.extends(old diagrams) and diagrams.knows(set)

    value = term.verb.needs else continue
    if not is_heeded[term.flag] { continue }
    allowed = diagrams.with_flag(term.flag, value)
    set = diagrams.intersection(allowed, set)
  }

  set
}

// Adds to `sets` the situations that have a reply to the line `to`, with its flags in `after`.
// Returns the lines whose sets have grown.
pub fn step_back(
  edit diagrams: Diagrams,
  edit sets: List<Diagram>,
  conversation: Conversation,
  sources: [List<Source>],
  to: Size,
  after: Diagram,
  is_heeded: [Bool],
) -> List<Size> {
  proved require are_sources(conversation, diagrams.flag_stages, sources)
    and is_heeded.size == conversation.flags.size
  proved require are_sets(conversation, diagrams, sets) and diagrams.knows(after)
  claim if succeeds {
    has_grown(conversation, old diagrams, old sets, diagrams, sets)
  }

  claim if succeeds { lists_changes(result, old sets, sets) }
  claim if succeeds { is_followed_back(conversation, diagrams, sets, to, after) }
  spec is_exact = not is_heeded.has(false)
    and are_sound(conversation, old diagrams, old sets)
    and after == (old sets).get(to)
  claim if succeeds and is_exact { are_sound(conversation, diagrams, sets) }

  var grown = List<Size>()
  for at, source in sources[to] {
    invariant has_grown(conversation, old diagrams, old sets, diagrams, sets)
    invariant every done in 0..at {
      has_source(conversation, diagrams, sets, sources[to][done], after)
    }

    spec (earlier, earlier_sets) = (diagrams, sets)
    reply = conversation.lines[source.line].replies[source.position]
    before = before_reply(edit diagrams, reply, after, is_heeded)

    // Otherwise each line's set would ask about the traps of all the later stages too.
    added = diagrams.at_stage(before, source.stage)
    wider = diagrams.union(added, sets[source.line])
    if wider != sets[source.line] { grown.push(source.line) }
    sets[source.line] = wider
    prove has_grown(conversation, earlier, earlier_sets, diagrams, sets)
    prove has_source(conversation, diagrams, sets, source, after)
    prove every from: Situation {
      if is_exact
          and is_arrival(conversation, from)
          and from.line == source.line
          and diagrams.holds(added, from.on) {
        can_finish(conversation, from)
      }
    } by {
      reply_finishes(conversation, old diagrams, old sets, from, source.position, to)
    }
  }

  grown
}
