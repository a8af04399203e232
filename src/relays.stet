// Leaves out relays, the empty lines that only pass a player on.
import graph
import ./conversation { Conversation, Line, Reply, Target }

// A reply with terms does more than pass a player on, even if it has no words.
fn is_relay(line: Line) -> Bool {
  line.text.is_empty() and line.replies is [only] and only.text.is_empty() and only.terms.is_empty()
}

// Links each relay to the line that it leads to. The first line always stays, so it has no link.
fn link_relays(written: Conversation) -> graph.Graph {
  graph.Graph.filled_by(written.lines.size, (edges, line) => {
    if line > 0 and is_relay(written.lines[line]) {
      edges.add_all(written.lines[line].next_lines())
    }
  })
}

// A ring of relays leads nowhere else, so it stays, and is shown as the trap that it is.
fn find_skipped(written: Conversation, links: graph.Graph) -> List<Bool> {
  rings = links.cycles()
  List.filled_by(written.lines.size, line => {
    line > 0 and is_relay(written.lines[line]) and rings[line] is none
  })
}

// For each line, where a reply to it goes once the skipped lines have passed it on.
fn find_destinations(
  written: Conversation,
  links: graph.Graph,
  is_skipped: [Bool],
) -> List<Target> {
  var destinations = List.filled_by(written.lines.size, line => Target.line(line))

  // In postorder, a relay comes after the one that it leads to, so a chain is followed only once.
  for line in links.postorder(List.filled_by(written.lines.size, line => Int(line))) {
    if is_skipped[line] {
      destinations[line] = redirected(written.lines[line].replies[0].target, destinations)
    }
  }

  destinations
}

fn redirected(target: Target, destinations: [Target]) -> Target {
  if target is :line(to) { destinations[to] } else { :end }
}

fn renumbered(target: Target, positions: [Size?]) -> Target {
  :line(to) = target else return :end
  :line(positions[to] else panic("relays lead to a line that stays"))
}

// The lines that remain keep their written order.
pub fn skip(written: Conversation) -> Conversation {
  links = link_relays(written)
  is_skipped = find_skipped(written, links)
  destinations = find_destinations(written, links, is_skipped)

  var kept = List<Size>(), positions = List<Size?>()
  for line in 0..written.lines.size {
    positions.push(if is_skipped[line] { none } else { kept.size })
    if not is_skipped[line] { kept.push(line) }
  }

  lines = kept.map(line => Line {
    ..written.lines[line],
    replies: written.lines[line].replies.map(reply => Reply {
      ..reply,
      target: renumbered(redirected(reply.target, destinations), positions),
    }),
  })

  Conversation { ..written, lines }
}
