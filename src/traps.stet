// Finds the lines from which a player can never finish the conversation.
import graph
import ./conversation { Conversation, Route }

pub type Fate =
  | can_end
  | in_loop(number: Int)  // It's part of a loop that no reply leaves. Loops are numbered from 1.
  | before_loop           // Every route from it runs into such a loop.

pub fn Fate.warning(self) -> Text? {
  claim (result is none) == (self is :can_end)

  match self {
    :can_end => none
    :in_loop(number) => "inescapable loop {number}"
    :before_loop => "no route to an ending"
  }
}

pub spec fn has_way_out(conversation: Conversation, line: Int) -> Bool {
  any route: Route { conversation.is_way_out(line, route) }
}

// Searches backward from the endings.
fn find_can_end(conversation: Conversation) -> List<Bool> {
  claim result.size == conversation.lines.size
  claim every line in 0..result.size { result[line] == has_way_out(conversation, line) }

  sources = conversation.sources()
  var can_end = conversation.lines.map(line => line.can_end_here())
  var found = List<Size>(), done = 0
  for line in 0..can_end.size {
    invariant every other in 0..line {
      if can_end[other] { found.has(other) }
    }

    invariant every other in found { other < can_end.size and can_end[other] }

    if can_end[line] { found.push(line) }
  }

  prove every line in 0..can_end.size { can_end[line] == conversation.is_ending(line) }
  prove every line in 0..can_end.size {
    if can_end[line] { has_way_out(conversation, line) }
  } by {
    route_shows_way_out(conversation, line, Route { lines: [line] })
  }

  while done < found.size {
    invariant 0 <= done <= found.size and is_sound(conversation, can_end, found)
    invariant is_searched(conversation, can_end, found[..done])

    to = found[done]
    for at, from in sources[to] {
      invariant 0 <= done < found.size
        and found[done] == to
        and is_sound(conversation, can_end, found)
      invariant is_searched(conversation, can_end, found[..done])
      invariant every earlier in 0..at { can_end[sources[to][earlier]] }

      if not can_end[from] {
        proof way_out_extends(conversation, from, to)
        can_end[from] = true
        found.push(from)
      }
    }

    done += 1
  }

  prove every line in 0..can_end.size {
    if has_way_out(conversation, line) { can_end[line] }
  } by {
    prove every route: Route {
      if conversation.is_way_out(line, route) { can_end[line] }
    } by {
      route_is_flagged(conversation, can_end, route, 0)
    }
  }

  can_end
}

pub fn find_fates(conversation: Conversation) -> List<Fate> {
  claim result.size == conversation.lines.size
  claim every line in 0..result.size {
    (result[line] is :can_end) == has_way_out(conversation, line)
  }

  can_end = find_can_end(conversation)
  loops = number_closed_loops(conversation, can_end)
  List.filled_by(conversation.lines.size, line => {
    if can_end[line] {
      Fate.can_end
    } else if loops[line] is some(number) {
      Fate.in_loop(number)
    } else {
      Fate.before_loop
    }
  })
}

// A closed loop is a group of lines that all reach each other, and reach nothing else. The loops
// are numbered in the order of their first lines.
fn number_closed_loops(conversation: Conversation, can_end: [Bool]) -> List<Int?> {
  links = graph.Graph.of_lists(conversation.lines.map(line => line.next_lines()))
  groups = links.strongly_connected_components()
  var is_closed = List.filled(groups.count, true)
  for line, group in groups.labels {
    is_way_off = can_end[line] or links.successors(line).any(to => groups.labels[to] != group)
    if is_way_off { is_closed[group] = false }
  }

  var numbers = Map<u32, Int>(), loops = List<Int?>()
  for group in groups.labels {
    loops.push(if is_closed[group] { numbers.get_or_insert(group, numbers.size + 1) } else { none })
  }

  loops
}

// The proof of find_can_end.

// The endings are flagged, and each flagged line has a way out and is in `found`.
spec fn is_sound(conversation: Conversation, can_end: [Bool], found: [Size]) -> Bool {
  can_end.size == conversation.lines.size
    and (every line in found { line < can_end.size and can_end[line] })
    and (every line in 0..can_end.size {
      if conversation.is_ending(line) { can_end[line] }
    })
    and (every line in 0..can_end.size {
      if can_end[line] { found.has(line) and has_way_out(conversation, line) }
    })
}

// Every line that leads to one of the searched lines is flagged.
spec fn is_searched(conversation: Conversation, can_end: [Bool], searched: [Size]) -> Bool {
  every to in searched {
    every from in 0..can_end.size {
      if conversation.leads(from, to) { can_end[from] }
    }
  }
}

proof fn route_shows_way_out(conversation: Conversation, line: Int, route: Route) {
  require conversation.is_way_out(line, route)
  claim has_way_out(conversation, line)
}

proof fn way_out_extends(conversation: Conversation, from: Int, to: Int) {
  require conversation.leads(from, to), has_way_out(conversation, to)
  claim has_way_out(conversation, from)

  prove every route: Route {
    if conversation.is_way_out(to, route) { has_way_out(conversation, from) }
  } by {
    route_shows_way_out(conversation, from, Route { lines: [from] + route.lines })
  }
}

proof fn route_is_flagged(conversation: Conversation, can_end: [Bool], route: Route, step: Int) {
  require can_end.size == conversation.lines.size, 0 <= step < route.lines.size
  require conversation.is_route(route), can_end[route.lines[route.lines.size - 1]]
  require every to in 0..can_end.size {
    every from in 0..can_end.size {
      if can_end[to] and conversation.leads(from, to) { can_end[from] }
    }
  }

  claim can_end[route.lines[step]]
  decreases route.lines.size - step

  if step + 1 < route.lines.size { route_is_flagged(conversation, can_end, route, step + 1) }
}

// So the mark for a trapped or an unreachable line never hides that a line is must-pass.
pub proof fn must_pass_is_on_a_way_out(conversation: Conversation, line: Int) {
  claim if conversation.must_pass(line) {
    has_way_out(conversation, line) and conversation.can_reach(line)
  }

  prove every route: Route {
    every step in 0..route.lines.size {
      if conversation.is_way_out(0, route) and route.lines[step] == line {
        has_way_out(conversation, line) and conversation.can_reach(line)
      }
    }
  } by {
    route_shows_way_out(conversation, line, Route { lines: route.lines[step..] })
    prove conversation.is_route_to(line, Route { lines: route.lines[..step + 1] })
  }
}
