// How a player can move through a conversation: which lines guard which, and which replies go back.
//
// A line's *gate* is the last other line that every route to it passes through, which graph theory
// calls its immediate dominator. A line *guards* itself and everything below it in the tree of
// gates.
import graph
import ./conversation { Conversation }

pub data Flow {
  // A line that no player can reach has no routes. It gets the gate that it would have if play
  // could also start at the top of each unreachable part.
  gates: List<Size?>,
  is_reachable: List<Bool>,
  // Whether every route from the start to an ending uses the line. If there's no such route, no
  // line is required.
  is_required: List<Bool>,
  // All the lines, in an order in which only a reply that closes a loop goes backward.
  order: List<Size>,
}

pub fn Flow.new(conversation: Conversation) -> Flow {
  count = conversation.lines.size
  var links = conversation.lines.map(line => line.next_lines())
  is_reachable = graph.Graph.of_lists(links).reached([0])

  // Two extra nodes stand for the moments before and after the conversation.
  before = count
  after = count + 1
  for at, line in conversation.lines {
    if not is_reachable[at] {
      links[at].retain(to => not is_reachable[to])
    } else if line.can_end_here() {
      links[at].push(after)
    }
  }

  links.push([])
  links.push([])
  links[before] = [0] + unreachable_tops(graph.Graph.of_lists(links), is_reachable)
  routes = graph.Graph.of_lists(links)
  dominators = routes.dominators(before)

  Flow {
    gates: List.filled_by(count, line => {
      gate = dominators.immediate_dominator(line) else panic("every line is linked to `before`")
      if gate == before { none } else { gate }
    }),
    is_reachable,
    is_required: List.filled_by(count, line => dominators.dominates(line, after)),
    order: forward_order(routes, before).filter(node => node < count),
  }
}

// Returns as few unreachable lines as it takes to lead to all the others.
fn unreachable_tops(links: graph.Graph, is_reachable: [Bool]) -> List<Int> {
  var unreachable = List<Int>()
  for line, is_reached in is_reachable {
    if not is_reached { unreachable.push(line) }
  }

  // In reverse postorder, a part comes before everything that it leads to.
  var tops = List<Int>(), is_covered = List.filled(links.node_count, false)

  // allow(slow-guard): the list is checked once, before the loop.
  for line in reverse links.postorder(unreachable) {
    if is_covered[line] { continue }
    tops.push(line)
    _ = links.mark_reached(edit is_covered, [Int(line)], (_, _) => true)
  }

  tops.sorted()
}

// The first search takes replies in their written order, to decide which ones close a loop. Its
// reverse postorder would list the last branch first, so a second one takes the rest in reverse.
fn forward_order(links: graph.Graph, start: Size) -> List<Size> {
  var finished_at = List.filled(links.node_count, 0)

  // allow(slow-guard): the list has one item.
  for at, node in links.postorder([start]) { finished_at[node] = at }

  forward = graph.Graph.filled_by(links.node_count, (edges, from) => {
    for to in reverse links.successors(from) {
      if finished_at[to] < finished_at[from] { edges.add(to) }
    }
  })

  forward.postorder([start]).reversed().map(node => Size(node))
}
