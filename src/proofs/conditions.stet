// Why a conversation without terms needs no search.
part of conditions

proof fn route_can_be_played(conversation: Conversation, route: Route, step: Int, from: Situation) {
  require not conversation.has_terms(), conversation.is_route(route), 0 <= step < route.lines.size
  require conversation.is_ending(route.lines[route.lines.size - 1]), from.line == route.lines[step]
  claim can_finish(conversation, from)
  decreases route.lines.size - step

  if step + 1 == route.lines.size {
    ending_finishes(conversation, from)
  } else {
    next = Situation { line: route.lines[step + 1], on: from.on }
    route_can_be_played(conversation, route, step + 1, next)
    finish_extends(conversation, from, next)
  }
}

proof fn only_terms_get_players_stuck(conversation: Conversation) {
  require not conversation.has_terms()
  claim every line in 0..conversation.lines.size { not should_be_marked(conversation, line) }

  prove every from: Situation {
    every route: Route {
      if conversation.is_way_out(from.line, route) { can_finish(conversation, from) }
    }
  } by {
    route_can_be_played(conversation, route, 0, from)
  }
}
