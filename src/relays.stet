// Leaves out relays, the empty lines that only pass a player on.
import graph
import ./conversation { Conversation, Line, Reply, Target }

// A reply with terms does more than pass a player on, even if it has no words.
fn is_relay(line: Line) -> Bool {
  line.text.is_empty() and line.replies is [only] and only.text.is_empty() and only.terms.is_empty()
}

// Links each relay to the line that it leads to. The first line always stays, so it has no link.
fn link_relays(written: Conversation) -> graph.Graph {
  graph.Graph.filled_by(written.lines.size, (edges, line) => {
    if line > 0 and is_relay(written.lines[line]) {
      edges.add_all(written.lines[line].next_lines())
    }
  })
}

// A ring of relays leads nowhere else, so it stays, and is shown as the trap that it is.
fn find_skipped(written: Conversation, links: graph.Graph) -> List<Bool> {
  claim result.size == written.lines.size and not result[0]
  claim every line, is_skipped in result {
    if is_skipped { only_passes_on(written.lines[line]) }
  }

  rings = links.cycles()
  List.filled_by(written.lines.size, line => {
    line > 0 and is_relay(written.lines[line]) and rings[line] is none
  })
}

// For each line, where a reply to it goes once the skipped lines have passed it on.
fn find_destinations(
  written: Conversation,
  links: graph.Graph,
  is_skipped: [Bool],
) -> List<Target> {
  proved require is_skipped.size == written.lines.size
  proved require every line in 0..is_skipped.size {
    if is_skipped[line] { only_passes_on(written.lines[line]) }
  }

  claim result.size == written.lines.size
  claim every line, destination in result { arrives(written, is_skipped, :line(line), destination) }

  var destinations = List.filled_by(written.lines.size, line => Target.line(line))

  // In postorder, a relay comes after the one that it leads to, so a chain is followed only once.
  // allow(slow-guard): the list is checked once, before the loop.
  for line in links.postorder(List.filled_by(written.lines.size, line => Int(line))) {
    // Whatever the order, a destination is somewhere on its line's chain.
    invariant every from, destination in destinations {
      arrives(written, is_skipped, :line(from), destination)
    }

    if is_skipped[line] {
      proof arrives_through(
        written,
        is_skipped,
        line,
        redirected(written.lines[line].replies[0].target, destinations),
      )
      destinations[line] = redirected(written.lines[line].replies[0].target, destinations)
    }
  }

  destinations
}

fn redirected(target: Target, destinations: [Target]) -> Target {
  if target is :line(to) { destinations[to] } else { :end }
}

fn renumbered(target: Target, positions: [Size?]) -> Target {
  :line(to) = target else return :end
  :line(positions[to] else panic("relays lead to a line that stays"))
}

// The lines that remain keep their written order.
pub fn skip(written: Conversation) -> Conversation {
  claim is_shortened(written, result)
  claim result.lines.size <= written.lines.size

  // Nothing that a character or the player says is lost.
  claim every line in written.lines {
    if not line.text.is_empty() or (any reply in line.replies { not reply.text.is_empty() }) {
      any other in result.lines { says_the_same(line, other) }
    }
  }

  links = link_relays(written)
  is_skipped = find_skipped(written, links)
  destinations = find_destinations(written, links, is_skipped)

  var kept = List<Size>(), positions = List<Size?>()
  for line in 0..written.lines.size {
    invariant positions.size == line and are_inverses(is_skipped[..line], kept, positions)

    positions.push(if is_skipped[line] { none } else { kept.size })
    if not is_skipped[line] { kept.push(line) }
  }

  lines = kept.map(line => Line {
    ..written.lines[line],
    replies: written.lines[line].replies.map(reply => Reply {
      ..reply,
      target: renumbered(redirected(reply.target, destinations), positions),
    }),
  })

  remaining = Conversation { ..written, lines }
  proof arrives_at_once(written, is_skipped, :end)
  prove is_shortened_by(written, remaining, is_skipped, kept)
  remaining
}

// The terms that the claims are written in.

// Whether only relays are missing, and each reply goes to where they would have passed it on.
pub spec fn is_shortened(written: Conversation, remaining: Conversation) -> Bool {
  any is_skipped: List<Bool> {
    any kept: List<Size> { is_shortened_by(written, remaining, is_skipped, kept) }
  }
}

// `kept` has the written position of each line that remains.
spec fn is_shortened_by(
  written: Conversation,
  remaining: Conversation,
  is_skipped: [Bool],
  kept: [Size],
) -> Bool {
  remaining.title == written.title
    and remaining.flags == written.flags
    and remaining.given_count == written.given_count
    and is_skipped.size == written.lines.size
    and kept.size == remaining.lines.size
    and kept[0] == 0
    and (every at in 1..kept.size { kept[at - 1] < kept[at] })
    and (every line in 0..written.lines.size {
      if is_skipped[line] { only_passes_on(written.lines[line]) } else { kept.has(line) }
    })
    and every at, line in kept {
      line < written.lines.size
        and not is_skipped[line]
        and says_the_same(written.lines[line], remaining.lines[at])
        and every position, reply in remaining.lines[at].replies {
          from = written.lines[line].replies[position].target
          match reply.target {
            :line(to) => to < kept.size and arrives(written, is_skipped, from, :line(kept[to]))
            :end => arrives(written, is_skipped, from, :end)
          }
        }
    }
}

spec fn only_passes_on(line: Line) -> Bool {
  line.text.size == 0
    and line.replies.size == 1
    and line.replies[0].text.size == 0
    and line.replies[0].terms.size == 0
}

// Whether two lines differ only in where their replies go.
spec fn says_the_same(before: Line, after: Line) -> Bool {
  after.name == before.name
    and after.speaker == before.speaker
    and after.text == before.text
    and after.replies.size == before.replies.size
    and every at, reply in before.replies {
      after.replies[at].text == reply.text and after.replies[at].terms == reply.terms
    }
}

spec data Steps { count: Int }

// Whether a player gets from one target to the other through nothing but skipped lines.
spec fn arrives(written: Conversation, is_skipped: [Bool], from: Target, to: Target) -> Bool {
  any steps: Steps { arrives_in(written, is_skipped, from, to, steps) }
}

spec fn arrives_in(
  written: Conversation,
  is_skipped: [Bool],
  from: Target,
  to: Target,
  steps: Steps,
) -> Bool {
  decreases steps.count

  if steps.count <= 0 { return from == to }
  from is :line(line)
    and is_skipped.get(line) == true
    and written.lines.get(line) is some(relay)
    and relay.replies is [only]
    and arrives_in(written, is_skipped, only.target, to, Steps { count: steps.count - 1 })
}

// The proof of skip.

spec fn are_inverses(is_skipped: [Bool], kept: [Size], positions: [Size?]) -> Bool {
  positions.size == is_skipped.size
    and (every at in 1..kept.size { kept[at - 1] < kept[at] })
    and (kept.size == 0 or is_skipped.first() == true or kept[0] == 0)
    and (every line in kept { line < is_skipped.size and not is_skipped[line] })
    and every line, position in positions {
      match position {
        some(at) => at < kept.size and kept[at] == line
        none => is_skipped[line]
      }
    }
}

proof fn arrives_at_once(written: Conversation, is_skipped: [Bool], target: Target) {
  claim arrives(written, is_skipped, target, target)
}

proof fn arrives_through(written: Conversation, is_skipped: [Bool], line: Size, to: Target) {
  require line < is_skipped.size, is_skipped[line], line < written.lines.size
  require written.lines[line].replies.size == 1
  require arrives(written, is_skipped, written.lines[line].replies[0].target, to)
  claim arrives(written, is_skipped, :line(line), to)

  prove every steps: Steps {
    if arrives_in(written, is_skipped, written.lines[line].replies[0].target, to, steps) {
      arrives(written, is_skipped, :line(line), to)
    }
  } by {
    prove arrives_in(written, is_skipped, :line(line), to, Steps { count: max(steps.count, 0) + 1 })
  }
}
