// Finds two lines by which a player can approach each line. Whatever else guards the line has to
// guard them both, and they're far enough apart that nothing after its gate does.
//
// In graph theory's terms they're its parent in a depth-first search, and its semidominator. This
// is the first half of Lengauer and Tarjan's algorithm, and takes O(replies × log lines) time.
part proofs/approaches

import ./conversation { Conversation, Route }

// These lists are indexed by line. The start and the unreachable lines have no approaches.
pub data Approaches {
  ranks: List<Size>,    // when the search came to it, or else the number of lines
  parents: List<Size>,  // the line that the search came from
  // The lowest-ranked line that leads to it through none but lines of a higher rank than its own.
  earliest: List<Size>,
}

pub fn Approaches.has(self, line: Size) -> Bool { line > 0 and @ranks[line] < @ranks.size }

// Whether the other lines that guard `to` all guard `from` too.
pub spec fn shares_guards(conversation: Conversation, from: Int, to: Int) -> Bool {
  every guard in 0..conversation.lines.size {
    if guard != to and conversation.guards(guard, to) { conversation.guards(guard, from) }
  }
}

pub spec fn are_approaches(conversation: Conversation, ranks: [Size], lines: [Size]) -> Bool {
  ranks.size == conversation.lines.size
    and lines.size == ranks.size
    and every line in 1..ranks.size {
      if ranks[line] < ranks.size {
        lines[line] < ranks.size
          and ranks[lines[line]] < ranks[line]
          and shares_guards(conversation, lines[line], line)
      }
    }
}

pub fn Approaches.new(conversation: Conversation) -> Approaches {
  claim are_approaches(conversation, result.ranks, result.parents)
  claim are_approaches(conversation, result.ranks, result.earliest)

  search = depth_first(conversation)
  earliest = find_earliest(conversation, search)
  Approaches { ranks: search.ranks, parents: search.parents, earliest }
}

// `order` lists the reachable lines by their ranks.
data Search { order: List<Size>, ranks: List<Size>, parents: List<Size> }

fn depth_first(conversation: Conversation) -> Search {
  claim is_search(conversation, result.order, result.ranks, result.parents)

  proof replies_share_guards(conversation)
  count = conversation.lines.size
  var order = List<Size>(), ranks = List.filled(count, Size(count))
  var parents = List.filled(count, Size(0))
  var waiting: List<(Size, Size)> = [(0, 0)]
  while waiting.pop() is some((parent, line)) {
    invariant are_waiting(conversation, ranks, waiting)

    if ranks[line] < count { continue }
    if order.size >= count { panic("no line is ranked twice") }
    ranks[line] = order.size
    parents[line] = parent
    order.push(line)
    for reply in conversation.lines[line].replies {
      if reply.target is :line(to) {
        prove conversation.leads(line, to)
        waiting.push((line, to))
      }
    }
  }

  Search { order, ranks, parents }
}

fn find_earliest(conversation: Conversation, search: Search) -> List<Size> {
  proved require is_search(conversation, search.order, search.ranks, search.parents)
  claim are_approaches(conversation, search.ranks, result)

  proof replies_share_guards(conversation)
  ranks = search.ranks
  sources = conversation.sources()
  var earliest = copy search.parents
  var shortcuts = search.parents.map(parent => Shortcut { above: parent, earliest: parent })
  for rank in reverse 1..search.order.size {
    invariant are_shortcuts(conversation, ranks, rank, shortcuts)

    line = search.order[rank]
    var best = search.parents[line]
    for from in sources[line] {
      invariant best < ranks.size and ranks[best] < rank
      invariant shares_guards_below(conversation, ranks, rank, best, line)

      if ranks[from] == ranks.size { continue }
      prove shares_guards(conversation, from, line)
      best = earlier(ranks, best, climb(conversation, ranks, rank, from, edit shortcuts))
    }

    proof guards_rank_lower(conversation, search, line)
    earliest[line] = best
    shortcuts[line].earliest = best
  }

  earliest
}

// Skips from a line up to one that's `above` it in the search, and keeps the earliest approach of
// the lines that it skips.
data Shortcut { above: Size, earliest: Size }

// Returns the lowest-ranked line that leads to `from` through none but lines above `rank`. Each
// climb halves the way for the next one.
fn climb(
  conversation: Conversation,
  ranks: [Size],
  rank: Size,
  from: Size,
  edit shortcuts: [Shortcut],
) -> Size {
  proved require are_shortcuts(conversation, ranks, rank, shortcuts)
  proved require from < ranks.size and ranks[from] < ranks.size
  claim are_shortcuts(conversation, ranks, rank, shortcuts)
  claim shares_guards_below(conversation, ranks, rank, result, from)

  var best = from, line = from
  while ranks[line] > rank {
    invariant are_shortcuts(conversation, ranks, rank, shortcuts)
    invariant line < ranks.size and ranks[line] < ranks.size
    invariant shares_guards_below(conversation, ranks, rank, line, from)

    own = shortcuts[line]
    if ranks[own.above] > rank {
      next = shortcuts[own.above]
      shortcuts[line] = Shortcut {
        above: next.above,
        earliest: earlier(ranks, own.earliest, next.earliest),
      }
    }

    best = earlier(ranks, best, shortcuts[line].earliest)
    line = shortcuts[line].above
  }

  best
}

fn earlier(ranks: [Size], a: Size, b: Size) -> Size {
  if ranks[b] < ranks[a] { b } else { a }
}
