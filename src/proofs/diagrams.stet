// Why the answers that are remembered stay right as nodes are added.
part of diagrams

spec fn is_choice(
  nodes: [Node],
  test: Diagram,
  inside: Diagram,
  outside: Diagram,
  chosen: Diagram,
) -> Bool {
  test < nodes.size
    and inside < nodes.size
    and outside < nodes.size
    and chosen < nodes.size
    and every on: List<Bool> {
      is_in(nodes, chosen, on)
        == if is_in(nodes, test, on) { is_in(nodes, inside, on) } else { is_in(nodes, outside, on) }
    }
}

proof fn sets_stay(before: [Node], after: [Node]) {
  require before.is_prefix_of(after)
  claim every diagram: Diagram {
    every on: List<Bool> {
      if diagram < before.size { is_in(after, diagram, on) == is_in(before, diagram, on) }
    }
  }
}
