// Decides which side topics get a box. The outline proposes them, and they're checked here against
// the replies themselves, so a box doesn't depend on the gates being right.
import ./conversation { Conversation, Route }
import ./outline { Outline }

// Whether no reply from outside the lines `first..stop` goes to any of them but the first.
spec fn is_sealed(conversation: Conversation, first: Int, stop: Int) -> Bool {
  every to in first + 1..stop {
    every from in 0..conversation.lines.size {
      if conversation.leads(from, to) { first <= from < stop }
    }
  }
}

pub spec fn enters(route: Route, first: Int, stop: Int) -> Bool {
  not (first <= route.lines[0] < stop) and first <= route.lines[route.lines.size - 1] < stop
}

// For each line, whether a box holds it and the rest of the lines that it guards.
pub fn find_boxes(outline: Outline) -> List<Bool> {
  claim result.size == outline.places.size
  claim every first, place in outline.places {
    result[first]
      == (first > 0 and place.is_side_topic and is_sealed(outline.conversation, first, place.stop))
  }

  // A player can't get into a box without seeing its first line.
  claim every first, place in outline.places {
    every route: Route {
      if result[first]
          and outline.conversation.is_route(route)
          and enters(route, first, place.stop) {
        route.lines.has(first)
      }
    }
  } by {
    sealed_routes_use_first(outline.conversation, first, place.stop)
  }

  sources = outline.conversation.sources()
  var is_boxed = List<Bool>()
  for first, place in outline.places {
    is_boxed.push(
      first > 0 and place.is_side_topic and has_one_entrance(sources, first, place.stop)
    )
  }

  is_boxed
}

fn has_one_entrance(sources: [List<Size>], first: Size, stop: Size) -> Bool {
  require stop <= sources.size
  claim result == every to in first + 1..stop {
    every from in sources[to] { first <= from < stop }
  }

  for to in first + 1..stop {
    if not sources[to].all(from => first <= from < stop) { return false }
  }

  true
}

proof fn sealed_routes_use_first(conversation: Conversation, first: Int, stop: Int) {
  claim every route: Route {
    if is_sealed(conversation, first, stop)
        and conversation.is_route(route)
        and enters(route, first, stop) {
      route.lines.has(first)
    }
  } by {
    uses_first_by(conversation, first, stop, route, route.lines.size - 1)
  }
}

proof fn uses_first_by(conversation: Conversation, first: Int, stop: Int, route: Route, step: Int) {
  require is_sealed(conversation, first, stop), conversation.is_route(route)
  require 0 <= step < route.lines.size, not (first <= route.lines[0] < stop)
  claim if first <= route.lines[step] < stop { route.lines.has(first) }
  decreases step

  if step > 0 { uses_first_by(conversation, first, stop, route, step - 1) }
}
