// The proof says that whatever is confirmed is true. Every test that makes an Outline shows that
// the truth is confirmed, and some of these try the shapes that are hardest to confirm.
import random
import ./outline { Outline }
import ./samples { last_on_every_route, linked, numbered }

// A line at the top, two branches, a line where they meet, and one that's unreachable.
fn diamond() -> Outline { Outline(linked([[1, 2], [3], [3], [], [3]])) }

test "refuses a gate that a route goes around" {
  outline = diamond()
  var places = copy outline.places
  expect confirms(outline.conversation, places)
  places[3].gate = 2
  expect not confirms(outline.conversation, places)
  places[2].stop = 4
  expect not confirms(outline.conversation, places)
}

test "refuses a line that's wrongly called reachable, or unreachable" {
  outline = diamond()
  var places = copy outline.places
  line = each(0..5)
  places[line].is_reachable = not places[line].is_reachable
  expect not confirms(outline.conversation, places)
}

test "refuses a gate that's on every route, but isn't the last" {
  outline = Outline(linked([[1, -1], [2], [1]]))
  var places = copy outline.places
  places[2].gate = 0
  places[1].stop = 2
  expect not confirms(outline.conversation, places)
}

test "refuses a line that's wrongly called must-pass, or optional" {
  outline = each(diamond(), Outline(linked([[1, 2], [3], [3], [0], []])))
  var places = copy outline.places
  line = each(0..5)
  places[line].is_required = not places[line].is_required
  expect not confirms(outline.conversation, places)
}

fn check_gates(written: Conversation) {
  outline = Outline(written)
  gates = last_on_every_route(outline.conversation)
  for line, place in outline.places {
    if place.is_reachable { expect place.gate.map(gate => Int(gate)) == gates[line] }
  }
}

test "finds a way around that comes back from further on" {
  check_gates(linked([[1, 3], [2], [3], [2]]))
  check_gates(linked([[1, 3], [2, 3], [4], [4], [2]]))
  check_gates(linked([[1, 5], [2], [1, 3], [2, 4], [3, 5], [4]]))
}

test "confirms the gates of every conversation of four lines" {
  set_time_limit(120s)
  for number in 0..1 << 16 { check_gates(numbered(4, number)) }
}

// Each line is reached from one that's a little earlier, and then other replies are added anywhere.
// That makes many loops with several ways in.
test "confirms the gates when all the lines can be reached" (seed: u32) {
  var rng = random.new(seed)
  for count in 5..25 {
    var targets = List.filled(count, List<Int>())
    for line in 1..count { targets[line - 1 - rng.below(min(line, 3))].push(line) }
    for _ in 0..rng.below(count) { targets[rng.below(count)].push(rng.below(count)) }
    for edit replies in targets { rng.shuffle(edit replies) }
    check_gates(linked(targets))
  }
}
