// Sets of combinations of flags, as binary decision diagrams. A diagram only asks about the flags
// that decide whether a combination is in its set, so the others cost nothing.
import ./plays { TooLarge }

// A set is known by the position of its first node. Equal sets have the same one.
pub type Diagram = u32

pub const empty: Diagram = 0
pub const full: Diagram = 1

// Asks about a flag, and goes on to one diagram if it's off and to another if it's on.
data Node { flag: Size, off: Diagram, on: Diagram }

// The flags from `first` up to, but not including, `stop` are taken to have this value.
pub data Setting { first: Size, stop: Size, value: Bool }

pub type Diagrams {
  ranks: List<Size>,  // Flags are asked about in the order of these, which all differ.
  nodes: List<Node>,
  positions: Map<Node, Diagram> = Map(),
  choices: Map<(Diagram, Diagram, Diagram), Diagram> = Map(),
  givens: Map<(Diagram, Setting), Diagram> = Map(),
  steps_left: Int,
}

// Fails with TooLarge once it has taken this many steps in all.
pub fn Diagrams.new(take ranks: List<Size>, max_steps: Size) -> Diagrams {
  // These stand in for `empty` and `full`, which ask nothing.
  unused = Node { flag: 0, off: empty, on: empty }
  Diagrams { ranks, nodes: [unused, unused], steps_left: max_steps }
}

pub fn Diagrams.spend(edit self, steps: Size) {
  if @steps_left < steps { fail TooLarge {} }
  @steps_left -= steps
}

fn Diagrams.node(edit self, flag: Size, off: Diagram, on: Diagram) -> Diagram {
  if off == on { return off }
  node = Node { flag, off, on }
  if @positions.get(node) is some(known) { return known }

  added = Diagram(@nodes.size)
  @nodes.push(node)
  @positions[node] = added
  added
}

// The combinations in which the flag has this value.
pub fn Diagrams.with_flag(edit self, flag: Size, value: Bool) -> Diagram {
  if value { @node(flag, empty, full) } else { @node(flag, full, empty) }
}

// This flag or the diagram's first one, whichever is asked about first.
fn Diagrams.earlier(self, flag: Size, diagram: Diagram) -> Size {
  own = @nodes[diagram].flag
  if diagram > full and @ranks[own] < @ranks[flag] { own } else { flag }
}

// What's left of a diagram if the flag is off, and if it's on. It mustn't ask about an earlier one.
fn Diagrams.split(self, diagram: Diagram, flag: Size) -> (Diagram, Diagram) {
  node = @nodes[diagram]
  if diagram > full and node.flag == flag { (node.off, node.on) } else { (diagram, diagram) }
}

// The set that's like `inside` within `test`, and like `outside` elsewhere.
fn Diagrams.choose(edit self, test: Diagram, inside: Diagram, outside: Diagram) -> Diagram {
  max_depth 4096

  @spend(1)
  if test == full or inside == outside { return inside }
  if test == empty { return outside }
  if (inside == full or inside == test) and outside == empty { return test }
  if inside == full and outside == test { return test }
  if @choices.get((test, inside, outside)) is some(known) { return known }

  flag = @earlier(@earlier(@nodes[test].flag, inside), outside)
  (tests, insides, outsides) = (@split(test, flag), @split(inside, flag), @split(outside, flag))
  off = @choose(tests.0, insides.0, outsides.0)
  on = @choose(tests.1, insides.1, outsides.1)
  chosen = @node(flag, off, on)
  @choices[(test, inside, outside)] = chosen
  chosen
}

pub fn Diagrams.union(edit self, a: Diagram, b: Diagram) -> Diagram { @choose(a, full, b) }

pub fn Diagrams.intersection(edit self, a: Diagram, b: Diagram) -> Diagram { @choose(a, b, empty) }

pub fn Diagrams.complement(edit self, a: Diagram) -> Diagram { @choose(a, empty, full) }

// The combinations that are in the set once the setting has been made.
pub fn Diagrams.given(edit self, diagram: Diagram, setting: Setting) -> Diagram {
  max_depth 4096

  @spend(1)
  if diagram <= full { return diagram }
  if @givens.get((diagram, setting)) is some(known) { return known }

  node = @nodes[diagram]
  found = if setting.first <= node.flag < setting.stop {
    @given(if setting.value { node.on } else { node.off }, setting)
  } else {
    off = @given(node.off, setting)
    on = @given(node.on, setting)
    @node(node.flag, off, on)
  }

  @givens[(diagram, setting)] = found
  found
}

pub fn Diagrams.has(self, diagram: Diagram, on: [Bool]) -> Bool {
  var at = diagram
  while at > full {
    node = @nodes[at]
    at = if on[node.flag] { node.on } else { node.off }
  }

  at == full
}

// A combination from a set that isn't empty, with each flag in turn off if it can be.
pub fn Diagrams.pick(self, diagram: Diagram) -> List<Bool> {
  var on = List.filled(@ranks.size, false), at = diagram
  while at > full {
    node = @nodes[at]
    on[node.flag] = node.off == empty
    at = if on[node.flag] { node.on } else { node.off }
  }

  on
}
