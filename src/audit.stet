// Checks an outline's findings against the replies themselves. The check is proved, so nothing has
// to be proved about how the findings were made or renumbered.
//
// A line's *range* is the lines from itself up to its `stop`. The check establishes that those are
// the lines that it guards. The start's range is all the lines that a player can reach.
part proofs/audit

import ./approaches { Approaches, are_approaches }
import ./conversation { Conversation, Route }
import ./outline { Place }

// Whether what a place says about its line is true.
pub spec fn is_true_of(conversation: Conversation, line: Int, place: Place) -> Bool {
  place.is_reachable == conversation.can_reach(line)
    and place.is_required == conversation.must_pass(line)
    and if place.is_reachable {
      match place.gate {
        some(gate) => line > 0 and conversation.is_last_on_every_route(gate, line)
        none => line == 0
      }
    }
}

pub fn confirms(conversation: Conversation, places: [Place]) -> Bool {
  require places.size == conversation.lines.size
  claim if result {
    every line, place in places { is_true_of(conversation, line, place) }
  }

  if not ranges_nest(places) { return false }
  if not replies_respect_gates(conversation, places) { return false }
  if not gates_are_last(conversation, places) { return false }

  count = places[0].stop
  prove every line in 0..places.size { conversation.can_reach(line) == (line < count) } by {
    reachable_lines_come_first(conversation, places, line)
  }

  prove every line in 1..count {
    if places[line].gate is some(gate) { conversation.is_last_on_every_route(gate, line) }
  } by {
    gate_is_last(conversation, places, line)
  }

  for line, place in places {
    if place.is_reachable != (line < count) { return false }
  }

  required_lines_guard_endings(conversation, places)
}

// Whether each reachable line's gate is the nearest line whose range it's in.
fn ranges_nest(places: [Place]) -> Bool {
  require places.size > 0
  claim if result { is_tree(places) }

  count = places[0].stop
  if places[0].gate is not none or not 1 <= count <= places.size { return false }
  for line in 1..count {
    invariant every earlier in 1..line { is_nested(places, earlier) }

    var outer = line - 1
    while places[outer].stop <= line {
      invariant 0 <= outer < line and every other in outer + 1..line { places[other].stop <= line }

      outer = places[outer].gate else return false
    }

    place = places[line]
    if place.gate != outer or not line < place.stop <= places[outer].stop { return false }
  }

  true
}

// Whether an earlier line leads to each line in the start's range, and a player can only come to it
// from its gate's range, and can't come to any other line at all.
fn replies_respect_gates(conversation: Conversation, places: [Place]) -> Bool {
  proved require is_tree(places) and places.size == conversation.lines.size
  claim if result { is_sound(conversation, places) }

  sources = conversation.sources()
  count = places[0].stop
  for line in 1..places.size {
    if line >= count {
      if sources[line].any(from => from < count) { return false }
      continue
    }

    gate = places[line].gate else return false
    if not sources[line].any(from => from < line) { return false }
    if not sources[line].all(from => from >= count or gate <= from < places[gate].stop) {
      return false
    }
  }

  true
}

// Whether no line guards anything outside its range. A line that came after another's gate on every
// route would guard both of its approaches, so they have to be in different parts of the gate's
// range.
fn gates_are_last(conversation: Conversation, places: [Place]) -> Bool {
  proved require is_sound(conversation, places)
  claim if result { is_complete(conversation, places) }

  count = places[0].stop
  var children = List.filled(count, List<Size>())
  for line in 1..count {
    if places[line].gate is some(gate) { children[gate].push(line) }
  }

  found = Approaches(conversation)
  for line in 1..count {
    // This is what the checks below are for. The rest is an induction on the lines' ranks.
    invariant every earlier in 1..line { is_pinned(places, found, earlier) }

    gate = places[line].gate else return false
    if not found.has(line) { return false }
    (parent, earliest) = (found.parents[line], found.earliest[line])
    if parent >= count or earliest >= count { return false }
    proof gate_brings_its_line(places, line, gate)
    if parent == gate { continue }

    // Of the lines with the same gate, this is the one whose range has the parent.
    siblings = children[gate]
    rival = siblings.get(siblings.partition_point(it => it <= parent) - 1) else return false
    stop = places[rival].stop
    if places[rival].gate != gate or not rival <= parent < stop { return false }
    if rival <= earliest < stop { return false }

    // So a line whose range has both approaches is the gate, or comes before it.
    proof range_spans_rival(places, rival, parent, earliest)
  }

  prove every line in 0..count { guards_hold_it(conversation, places, line) } by {
    guards_hold_pinned_line(conversation, places, found, line)
  }

  true
}

// Whether the required lines are the ones whose ranges have every ending that a player can reach.
fn required_lines_guard_endings(conversation: Conversation, places: [Place]) -> Bool {
  proved require is_sound(conversation, places) and is_complete(conversation, places)
  claim if result {
    every line, place in places { place.is_required == conversation.must_pass(line) }
  }

  reachable = conversation.lines[..places[0].stop]
  first = reachable.find_where(line => line.can_end_here())
  last = reachable.find_last_where(line => line.can_end_here())

  for line, place in places {
    proof must_pass_by_range(conversation, places, line)
    has_endings = first is some(low) and last is some(high) and line <= low and high < place.stop
    if place.is_required != has_endings { return false }
  }

  true
}
