// Why the checks in audit.stet are enough.
part of audit

// The ranges.

spec fn is_in_range(places: [Place], outer: Int, line: Int) -> Bool {
  0 <= outer < places.size and outer <= line < places[outer].stop
}

spec fn is_nested(places: [Place], line: Int) -> Bool {
  0 <= line < places.size
    and places[line].gate is some(gate)
    and gate < line < places[line].stop <= places[gate].stop
    and every other in gate + 1..line { places[other].stop <= line }
}

spec fn is_tree(places: [Place]) -> Bool {
  places.size > 0
    and places[0].gate is none
    and 1 <= places[0].stop <= places.size
    and every line in 1..places[0].stop { is_nested(places, line) }
}

proof fn inner_range_ends_first(places: [Place], outer: Int, line: Int) {
  require is_tree(places), line < places[0].stop, is_in_range(places, outer, line)
  claim places[line].stop <= places[outer].stop
  decreases line

  if outer < line and places[line].gate is some(gate) {
    inner_range_ends_first(places, outer, gate)
  }
}

// A line guards its range.

spec fn is_entered_properly(conversation: Conversation, places: [Place], line: Int) -> Bool {
  0 <= line < places.size
    and (if line < places[0].stop {
      any from in 0..line { conversation.leads(from, line) }
    })
    and every from in 0..places[0].stop {
      if conversation.leads(from, line) {
        line < places[0].stop
          and places[line].gate is some(gate)
          and is_in_range(places, gate, from)
      }
    }
}

spec fn is_sound(conversation: Conversation, places: [Place]) -> Bool {
  places.size == conversation.lines.size
    and is_tree(places)
    and every line in 1..places.size { is_entered_properly(conversation, places, line) }
}

// A route from the start stays in the start's range, and enters any other at its first line.
proof fn route_enters_at_top(
  conversation: Conversation,
  places: [Place],
  outer: Int,
  route: Route,
  step: Int,
) {
  require is_sound(conversation, places), conversation.is_route(route), route.lines[0] == 0
  require 0 <= step < route.lines.size
  claim route.lines[step] < places[0].stop
  claim if is_in_range(places, outer, route.lines[step]) { route.lines.has(outer) }
  decreases step

  line = route.lines[step]
  if step > 0 and line > 0 {
    route_enters_at_top(conversation, places, outer, route, step - 1)
    if outer < line and is_in_range(places, outer, line) and places[line].gate is some(gate) {
      inner_range_ends_first(places, outer, gate)
    }
  }
}

proof fn range_is_guarded(conversation: Conversation, places: [Place], outer: Int, line: Int) {
  require is_sound(conversation, places), is_in_range(places, outer, line)
  claim conversation.guards(outer, line)

  prove every route: Route {
    if conversation.is_route_to(line, route) { route.lines.has(outer) }
  } by {
    route_enters_at_top(conversation, places, outer, route, route.lines.size - 1)
  }
}

// The start's range is the reachable lines.

proof fn route_shows_reach(conversation: Conversation, line: Int, route: Route) {
  require conversation.is_route_to(line, route)
  claim conversation.can_reach(line)
}

proof fn reach_extends(conversation: Conversation, from: Int, to: Int) {
  require conversation.can_reach(from),
    conversation.leads(from, to),
    0 <= to < conversation.lines.size
  claim conversation.can_reach(to)

  prove every route: Route {
    if conversation.is_route_to(from, route) { conversation.can_reach(to) }
  } by {
    route_shows_reach(conversation, to, Route { lines: route.lines + [to] })
  }
}

proof fn reachable_lines_come_first(conversation: Conversation, places: [Place], line: Int) {
  require is_sound(conversation, places), 0 <= line < places.size
  claim conversation.can_reach(line) == (line < places[0].stop)
  decreases line

  if line == 0 {
    route_shows_reach(conversation, 0, Route { lines: [0] })
  } else if line < places[0].stop {
    prove is_entered_properly(conversation, places, line)
    prove every from in 0..line {
      if conversation.leads(from, line) { conversation.can_reach(line) }
    } by {
      reachable_lines_come_first(conversation, places, from)
      reach_extends(conversation, from, line)
    }
  } else {
    prove every route: Route {
      if conversation.is_route_to(line, route) { line < places[0].stop }
    } by {
      route_enters_at_top(conversation, places, 0, route, route.lines.size - 1)
    }
  }
}

// A line guards nothing but its range.

spec fn guards_hold_it(conversation: Conversation, places: [Place], line: Int) -> Bool {
  every guard in 0..places.size {
    if conversation.guards(guard, line) { is_in_range(places, guard, line) }
  }
}

spec fn is_complete(conversation: Conversation, places: [Place]) -> Bool {
  places.size > 0 and every line in 0..places[0].stop { guards_hold_it(conversation, places, line) }
}

// Whether the line has approaches in the start's range, and any range that has them has the line.
spec fn is_pinned(places: [Place], found: Approaches, line: Int) -> Bool {
  0 <= line < found.ranks.size
    and line < found.parents.size
    and line < found.earliest.size
    and found.ranks[line] < found.ranks.size
    and is_in_range(places, 0, found.parents[line])
    and is_in_range(places, 0, found.earliest[line])
    and every outer in 0..places.size {
      if is_in_range(places, outer, found.parents[line])
          and is_in_range(places, outer, found.earliest[line]) {
        is_in_range(places, outer, line)
      }
    }
}

proof fn gate_brings_its_line(places: [Place], line: Int, gate: Int) {
  require is_tree(places), 0 < line < places[0].stop
  require places[line].gate is some(own) and own == gate
  claim every outer in 0..places.size {
    if is_in_range(places, outer, gate) { is_in_range(places, outer, line) }
  } by {
    inner_range_ends_first(places, outer, gate)
  }
}

// A range that has one line inside the rival's range and one outside it has the rival's gate too.
proof fn range_spans_rival(places: [Place], rival: Int, inside: Int, outside: Int) {
  require is_tree(places), 0 < rival, inside < places[0].stop
  require is_in_range(places, rival, inside), not is_in_range(places, rival, outside)
  claim every outer in 0..places.size {
    if is_in_range(places, outer, inside) and is_in_range(places, outer, outside) {
      places[rival].gate is some(gate) and is_in_range(places, outer, gate)
    }
  } by {
    prove is_nested(places, rival)
    if outer >= rival { inner_range_ends_first(places, rival, outer) }
  }
}

proof fn guards_hold_pinned_line(
  conversation: Conversation,
  places: [Place],
  found: Approaches,
  line: Int,
) {
  require is_sound(conversation, places), 0 <= line < places[0].stop
  require are_approaches(conversation, found.ranks, found.parents)
  require are_approaches(conversation, found.ranks, found.earliest)
  require every other in 1..places[0].stop { is_pinned(places, found, other) }
  claim guards_hold_it(conversation, places, line)
  decreases found.ranks[line]

  if line == 0 {
    prove conversation.is_route_to(0, Route { lines: [0] })
  } else {
    guards_hold_pinned_line(conversation, places, found, found.parents[line])
    guards_hold_pinned_line(conversation, places, found, found.earliest[line])
  }
}

proof fn gate_is_last(conversation: Conversation, places: [Place], line: Int) {
  require is_sound(conversation, places), is_complete(conversation, places)
  require 0 < line < places[0].stop
  claim places[line].gate is some(gate) and conversation.is_last_on_every_route(gate, line)

  prove is_nested(places, line) and guards_hold_it(conversation, places, line)

  if places[line].gate is some(gate) { range_is_guarded(conversation, places, gate, line) }
}

// A line is must-pass if it guards every ending that a player can reach.

proof fn must_pass_by_range(conversation: Conversation, places: [Place], line: Int) {
  require is_sound(conversation, places), is_complete(conversation, places)
  require 0 <= line < places.size
  claim conversation.must_pass(line)
    == ((any ending in 0..places[0].stop { conversation.is_ending(ending) })
      and every ending in 0..places[0].stop {
        if conversation.is_ending(ending) { is_in_range(places, line, ending) }
      })

  prove every ending in 0..places[0].stop {
    if conversation.is_ending(ending) {
      (any route: Route { conversation.is_way_out(0, route) })
        and if conversation.must_pass(line) { is_in_range(places, line, ending) }
    }
  } by {
    reachable_lines_come_first(conversation, places, ending)
  }

  prove every route: Route {
    if conversation.is_way_out(0, route) {
      ending = route.lines[route.lines.size - 1]
      ending < places[0].stop and if is_in_range(places, line, ending) { route.lines.has(line) }
    }
  } by {
    route_enters_at_top(conversation, places, line, route, route.lines.size - 1)
  }
}
