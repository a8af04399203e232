// Why a line's guards also guard its approaches.
part of approaches

proof fn guard_is_on_route(conversation: Conversation, guard: Int, line: Int, route: Route) {
  require conversation.guards(guard, line), conversation.is_route_to(line, route)
  claim route.lines.has(guard)
}

proof fn reply_shares_guards(conversation: Conversation, from: Int, to: Int) {
  require conversation.leads(from, to), 0 <= to < conversation.lines.size
  claim shares_guards(conversation, from, to)

  prove every guard in 0..conversation.lines.size {
    if guard != to and conversation.guards(guard, to) { conversation.guards(guard, from) }
  } by {
    prove every route: Route {
      if conversation.is_route_to(from, route) { route.lines.has(guard) }
    } by {
      guard_is_on_route(conversation, guard, to, Route { lines: route.lines + [to] })
    }
  }
}

proof fn replies_share_guards(conversation: Conversation) {
  claim every to in 0..conversation.lines.size {
    every from in 0..conversation.lines.size {
      if conversation.leads(from, to) { shares_guards(conversation, from, to) }
    }
  } by {
    reply_shares_guards(conversation, from, to)
  }
}

// The search.

spec fn is_search(
  conversation: Conversation,
  order: [Size],
  ranks: [Size],
  parents: [Size],
) -> Bool {
  are_approaches(conversation, ranks, parents)
    and order.size <= ranks.size
    and (order.size == 0 or order[0] == 0)
    and (every rank, line in order { line < ranks.size and ranks[line] == rank })
    and (every rank in ranks { rank < order.size or rank == ranks.size })
}

// Each waiting reply is from a line that has been ranked, apart from the one that begins the
// search.
spec fn are_waiting(conversation: Conversation, ranks: [Size], waiting: [(Size, Size)]) -> Bool {
  every step in waiting {
    step.1 == 0
      or (step.0 < ranks.size
        and ranks[step.0] < ranks.size
        and shares_guards(conversation, step.0, step.1))
  }
}

proof fn guards_rank_lower(conversation: Conversation, search: Search, line: Int) {
  require are_approaches(conversation, search.ranks, search.parents)
  require 0 <= line < search.ranks.size, search.ranks[line] < search.ranks.size
  claim every guard in 0..search.ranks.size {
    if guard != line and conversation.guards(guard, line) {
      search.ranks[guard] < search.ranks[line]
    }
  }

  decreases search.ranks[line]

  if line > 0 {
    guards_rank_lower(conversation, search, search.parents[line])
  } else {
    prove every guard in 0..search.ranks.size {
      if conversation.guards(guard, 0) { guard == 0 }
    } by {
      guard_is_on_route(conversation, guard, 0, Route { lines: [0] })
    }
  }
}

// The shortcuts. They skip only lines above some rank, so they keep the guards that are below it.

spec fn shares_guards_below(
  conversation: Conversation,
  ranks: [Size],
  rank: Int,
  from: Int,
  to: Int,
) -> Bool {
  every guard in 0..ranks.size {
    if ranks[guard] < rank and conversation.guards(guard, to) { conversation.guards(guard, from) }
  }
}

spec fn are_shortcuts(
  conversation: Conversation,
  ranks: [Size],
  rank: Int,
  shortcuts: [Shortcut],
) -> Bool {
  shortcuts.size == ranks.size and every line in 0..ranks.size {
    if 0 < ranks[line] < ranks.size {
      limit = min(rank, ranks[line])
      shortcut = shortcuts[line]
      shortcut.above < ranks.size
        and ranks[shortcut.above] < ranks.size
        and shares_guards_below(conversation, ranks, limit, shortcut.above, line)
        and shares_guards_below(conversation, ranks, limit, shortcut.earliest, line)
    }
  }
}
