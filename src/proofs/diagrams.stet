// Why the answers that are remembered stay right as nodes are added.
part of diagrams

spec fn is_choice(
  nodes: [Node],
  test: Diagram,
  inside: Diagram,
  outside: Diagram,
  chosen: Diagram,
) -> Bool {
  test < nodes.size
    and inside < nodes.size
    and outside < nodes.size
    and chosen < nodes.size
    and every on: List<Bool> {
      is_in(nodes, chosen, on)
        == if is_in(nodes, test, on) { is_in(nodes, inside, on) } else { is_in(nodes, outside, on) }
    }
}

proof fn sets_stay(before: [Node], after: [Node]) {
  require before.is_prefix_of(after)
  claim every diagram: Diagram {
    every on: List<Bool> {
      if diagram < before.size { is_in(after, diagram, on) == is_in(before, diagram, on) }
    }
  }
}

// Whether the ways on from a node that these flags allow have been reached.
spec fn is_followed(nodes: [Node], flags: BitSet, reached: Set<Diagram>, at: Diagram) -> Bool {
  if full < at < nodes.size {
    reached.has(nodes[at].off) and if flags.has(nodes[at].flag) { reached.has(nodes[at].on) }
  }
}

proof fn full_is_reached(
  nodes: [Node],
  flags: BitSet,
  reached: Set<Diagram>,
  at: Diagram,
  on: [Bool],
) {
  require every other in reached { is_followed(nodes, flags, reached, other) }
  require reached.has(at), is_within(on, flags), is_in(nodes, at, on)
  claim reached.has(full)
  decreases at

  if at > full {
    next = if is_on(on, nodes[at].flag) { nodes[at].on } else { nodes[at].off }
    full_is_reached(nodes, flags, reached, next, on)
  }
}
