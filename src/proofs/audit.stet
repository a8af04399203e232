// Why the checks in audit.stet are enough.
part of audit

spec fn lists_sources(conversation: Conversation, sources: [List<Size>]) -> Bool {
  sources.size == conversation.lines.size
    and (every to in 0..sources.size {
      every from in sources[to] { conversation.leads(from, to) }
    })
    and (every from in 0..sources.size {
      every to in 0..sources.size {
        if conversation.leads(from, to) { sources[to].has(from) }
      }
    })
}

// The ranges.

spec fn is_in_range(places: [Place], outer: Int, line: Int) -> Bool {
  0 <= outer < places.size and outer <= line < places[outer].stop
}

spec fn is_nested(places: [Place], line: Int) -> Bool {
  0 <= line < places.size
    and places[line].gate is some(gate)
    and gate < line < places[line].stop <= places[gate].stop
    and every other in gate + 1..line { places[other].stop <= line }
}

spec fn is_tree(places: [Place]) -> Bool {
  places.size > 0
    and places[0].gate is none
    and 1 <= places[0].stop <= places.size
    and every line in 1..places[0].stop { is_nested(places, line) }
}

proof fn inner_range_ends_first(places: [Place], outer: Int, line: Int) {
  require is_tree(places), line < places[0].stop, is_in_range(places, outer, line)
  claim places[line].stop <= places[outer].stop
  decreases line

  if outer < line and places[line].gate is some(gate) {
    prove is_nested(places, line)
    inner_range_ends_first(places, outer, gate)
  }
}

// A line guards its range.

spec fn is_entered_properly(conversation: Conversation, places: [Place], line: Int) -> Bool {
  0 <= line < places.size
    and (if line < places[0].stop {
      any from in 0..line { conversation.leads(from, line) }
    })
    and every from in 0..places[0].stop {
      if conversation.leads(from, line) {
        line < places[0].stop
          and places[line].gate is some(gate)
          and is_in_range(places, gate, from)
      }
    }
}

spec fn is_sound(conversation: Conversation, places: [Place]) -> Bool {
  places.size == conversation.lines.size
    and is_tree(places)
    and every line in 1..places.size { is_entered_properly(conversation, places, line) }
}

// A route from the start stays in the start's range, and enters any other at its first line.
proof fn route_enters_at_top(
  conversation: Conversation,
  places: [Place],
  outer: Int,
  route: Route,
  step: Int,
) {
  require is_sound(conversation, places), conversation.is_route(route), route.lines[0] == 0
  require 0 <= step < route.lines.size
  claim route.lines[step] < places[0].stop
  claim if is_in_range(places, outer, route.lines[step]) { route.lines.has(outer) }
  decreases step

  line = route.lines[step]
  if step > 0 and line > 0 {
    route_enters_at_top(conversation, places, outer, route, step - 1)
    prove conversation.leads(route.lines[step - 1], line)
    prove is_entered_properly(conversation, places, line)
    prove is_nested(places, line)
    if outer < line and is_in_range(places, outer, line) and places[line].gate is some(gate) {
      inner_range_ends_first(places, outer, gate)
    }
  }
}

proof fn range_is_guarded(conversation: Conversation, places: [Place], outer: Int, line: Int) {
  require is_sound(conversation, places), is_in_range(places, outer, line)
  claim conversation.guards(outer, line)

  prove every route: Route {
    if conversation.is_route_to(line, route) { route.lines.has(outer) }
  } by {
    route_enters_at_top(conversation, places, outer, route, route.lines.size - 1)
  }
}

// The start's range is the reachable lines.

proof fn route_shows_reach(conversation: Conversation, line: Int, route: Route) {
  require conversation.is_route_to(line, route)
  claim conversation.can_reach(line)
}

proof fn reach_extends(conversation: Conversation, from: Int, to: Int) {
  require conversation.can_reach(from),
    conversation.leads(from, to),
    0 <= to < conversation.lines.size
  claim conversation.can_reach(to)

  prove every route: Route {
    if conversation.is_route_to(from, route) { conversation.can_reach(to) }
  } by {
    route_shows_reach(conversation, to, Route { lines: route.lines + [to] })
  }
}

proof fn reachable_lines_come_first(conversation: Conversation, places: [Place], line: Int) {
  require is_sound(conversation, places), 0 <= line < places.size
  claim conversation.can_reach(line) == (line < places[0].stop)
  decreases line

  if line == 0 {
    route_shows_reach(conversation, 0, Route { lines: [0] })
  } else if line < places[0].stop {
    prove is_entered_properly(conversation, places, line)
    prove every from in 0..line {
      if conversation.leads(from, line) { conversation.can_reach(line) }
    } by {
      reachable_lines_come_first(conversation, places, from)
      reach_extends(conversation, from, line)
    }
  } else {
    prove every route: Route {
      if conversation.is_route_to(line, route) { line < places[0].stop }
    } by {
      route_enters_at_top(conversation, places, 0, route, route.lines.size - 1)
    }
  }
}
