// Works out which situations can finish, by stepping back from the endings until no set grows.
part proofs/finishes

import ./backward {
  Source, are_closed, are_sets, are_sound, are_sources, before_reply, covers, is_arrival,
  is_followed_back, is_outside, plays_go_on, step_back,
}
import ./conversation { Conversation }
import ./diagrams { Diagram, Diagrams, empty, full }
import ./plays { Situation, can_finish, ending_finishes, is_ending, never_finishes, offers }

// For each line, the combinations with which a player can end the conversation there.
fn find_endings(
  edit diagrams: Diagrams,
  conversation: Conversation,
  all_flags: [Bool],
) -> List<Diagram> {
  proved require all_flags.size == conversation.flags.size and not all_flags.has(false)
  proved require all_flags.size == diagrams.flag_stages.size
  claim if succeeds {
    diagrams.extends(old diagrams) and are_sets(conversation, diagrams, result)
  }

  claim every situation: Situation {
    if succeeds and is_arrival(conversation, situation) {
      covers(diagrams, result, situation) == is_ending(conversation, situation)
    }
  }

  var sets = List.filled(conversation.lines.size, empty)
  for number, line in conversation.lines {
    invariant diagrams.extends(old diagrams) and are_sets(conversation, diagrams, sets)
    invariant every situation: Situation {
      if is_arrival(conversation, situation) and situation.line < number {
        covers(diagrams, sets, situation) == is_ending(conversation, situation)
      }
    }

    spec earlier = diagrams
    var set = if line.replies.is_empty() { full } else { empty }
    for at, reply in line.replies {
      invariant diagrams.extends(earlier) and diagrams.knows(set)
      invariant every on: List<Bool> {
        if on.size == all_flags.size {
          diagrams.holds(set, on)
            == (line.replies.size == 0 or any done in 0..at {
              line.replies[done].target is :end and offers(line.replies[done], on)
            })
        }
      }

      if reply.target is not :end { continue }
      offered = before_reply(edit diagrams, reply, full, all_flags)
      set = diagrams.union(offered, set)
    }

    sets[number] = set
  }

  sets
}

// For each line, the combinations with which some way of playing on reaches an ending. One that no
// play can have there may be in or out.
pub fn find_can_finish(
  edit diagrams: Diagrams,
  conversation: Conversation,
  sources: [List<Source>],
) -> List<Diagram> {
  proved require are_sources(conversation, diagrams.flag_stages, sources)
  claim if succeeds {
    diagrams.extends(old diagrams) and are_exact(conversation, diagrams, result)
  }

  all_flags = List.filled(conversation.flags.size, true)
  var sets = find_endings(edit diagrams, conversation, all_flags)
  prove every end: Situation {
    if is_ending(conversation, end) { can_finish(conversation, end) }
  } by {
    ending_finishes(conversation, end)
  }

  // A set that's full is final, and may save working out others. After those the last line goes
  // first, since most replies lead to later lines.
  var is_waiting = List.filled(sets.size, true)
  var queue =
    Heap.of(List.filled_by(sets.size, line => (sets[line] == full, line)), (a, b) => a > b)
  while queue.pop((a, b) => a > b) is some((_, to)) {
    // The sets hold the endings, and nothing that's stuck.
    invariant are_sound(conversation, diagrams, sets) and have_endings(conversation, diagrams, sets)
    invariant every line in 0..sets.size {
      is_waiting[line] or is_followed_back(conversation, diagrams, sets, line, sets[line])
    }

    invariant diagrams.extends(old diagrams) and are_queued(is_waiting, queue.items())

    if not is_waiting[to] { continue }
    is_waiting[to] = false
    spec (earlier, earlier_sets, was_waiting) = (diagrams, sets, is_waiting)
    grown = step_back(edit diagrams, edit sets, conversation, sources, to, sets[to], all_flags)
    for at, line in grown {
      invariant is_waiting.size == sets.size and are_queued(is_waiting, queue.items())
      invariant every other in 0..sets.size {
        if was_waiting[other] or grown[..at].has(other) { is_waiting[other] }
      }

      is_waiting[line] = true
      queue.push((sets[line] == full, line), (a, b) => a > b)
    }
  }

  proof rest_is_stuck(conversation, diagrams, sets)
  sets
}
