// Sets of combinations of flags, as binary decision diagrams. A diagram only asks about the flags
// that decide whether a combination is in its set, so the others cost nothing.
part proofs/diagrams

import bitset { BitSet }
import ./budgets { Budgets, Effort }
import ./plays { is_on, is_within }
import ./stages { is_at_stage }

// A set is known by the position of its first node. Equal sets have the same one.
pub type Diagram = u32

pub const empty: Diagram = 0
pub const full: Diagram = 1

// Asks about a flag, and goes on to one diagram if it's off and to another if it's on.
data Node { flag: Size, off: Diagram, on: Diagram }

// One flag is taken to have a value, or all the flags of later stages than this to be off.
pub type Setting = one(flag: Size, value: Bool) | off_after(stage: Size)

fn Setting.value_of(self, flag: Size, flag_stages: [Size]) -> Bool? {
  require flag < flag_stages.size
  claim every before: List<Bool> {
    every after: List<Bool> {
      if @turns(flag_stages, before, after) {
        is_on(after, flag) == (result else is_on(before, flag))
      }
    }
  }

  match self {
    :one(own, value) => if flag == own { value } else { none }
    :off_after(stage) => if flag_stages[flag] > stage { false } else { none }
  }
}

pub type Diagrams {
  ranks: List<Size>,  // Flags are asked about in the order of these, which all differ.
  pub readonly flag_stages: List<Size>,  // For each flag, the first stage in which it can be on.
  nodes: List<Node>,
  last_stages: List<Size> = [0, 0],  // For each diagram, the last stage of a flag in it.
  positions: Map<Node, Diagram> = Map(),
  choices: Map<(Diagram, Diagram, Diagram), Diagram> = Map(),
  restrictions: Map<(Diagram, Setting), Diagram> = Map(),
  effort: Effort,
  stage_effort: Effort,
}
  claim @nodes.size > full
  claim every at in full + 1..@nodes.size { @nodes[at].off < at and @nodes[at].on < at }
  claim every node, at in @positions { full < at < @nodes.size and @nodes[at] == node }
  claim every parts, chosen in @choices { is_choice(@nodes, parts.0, parts.1, parts.2, chosen) }
  claim every parts, found in @restrictions {
    is_restriction(@nodes, @flag_stages, parts.0, parts.1, found)
  }

// Its methods fail with TooLarge when the budget for diagrams runs out.
pub fn Diagrams.new(
  take ranks: List<Size>,
  take flag_stages: List<Size>,
  budgets: Budgets,
) -> Diagrams {
  claim result.flag_stages == flag_stages

  // These stand in for `empty` and `full`, which ask nothing.
  unused = Node { flag: 0, off: empty, on: empty }
  Diagrams {
    ranks,
    flag_stages,
    nodes: [unused, unused],
    effort: budgets.diagrams,
    stage_effort: budgets.stages,
  }
}

fn Diagrams.node(edit self, flag: Size, off: Diagram, on: Diagram) -> Diagram {
  proved require @knows(off) and @knows(on)
  claim @extends(old self) and @knows(result)
  claim every flags: List<Bool> {
    @holds(result, flags) == @holds(if is_on(flags, flag) { on } else { off }, flags)
  }

  if off == on { return off }
  node = Node { flag, off, on }
  if @positions.get(node) is some(known) { return known }

  added = Diagram(@nodes.size)
  @nodes.push(node)
  @last_stages.push(max(@flag_stages[flag], max(@last_stages[off], @last_stages[on])))
  proof sets_stay(old @nodes, @nodes)
  @positions[node] = added
  added
}

// The combinations in which the flag has this value.
pub fn Diagrams.with_flag(edit self, flag: Size, value: Bool) -> Diagram {
  claim @extends(old self) and @knows(result)
  claim every on: List<Bool> { @holds(result, on) == (is_on(on, flag) == value) }

  if value { @node(flag, empty, full) } else { @node(flag, full, empty) }
}

// This flag or the diagram's first one, whichever is asked about first.
fn Diagrams.earlier(self, flag: Size, diagram: Diagram) -> Size {
  own = @nodes[diagram].flag
  if diagram > full and @ranks[own] < @ranks[flag] { own } else { flag }
}

// What's left of a diagram if the flag is off, and if it's on. It mustn't ask about an earlier one.
fn Diagrams.split(self, diagram: Diagram, flag: Size) -> (Diagram, Diagram) {
  claim @knows(diagram) and @knows(result.0) and @knows(result.1)
  claim every on: List<Bool> {
    @holds(diagram, on) == @holds(if is_on(on, flag) { result.1 } else { result.0 }, on)
  }

  node = @nodes[diagram]
  if diagram > full and node.flag == flag { (node.off, node.on) } else { (diagram, diagram) }
}

// The set that's like `inside` within `test`, and like `outside` elsewhere.
fn Diagrams.choose(edit self, test: Diagram, inside: Diagram, outside: Diagram) -> Diagram {
  max_depth 4096
  proved require @knows(test) and @knows(inside) and @knows(outside)
  claim if succeeds {
    @extends(old self) and is_choice(@nodes, test, inside, outside, result)
  }

  @effort.spend(1)
  if test == full or inside == outside { return inside }
  if test == empty { return outside }
  if (inside == full or inside == test) and outside == empty { return test }
  if inside == full and outside == test { return test }
  if @choices.get((test, inside, outside)) is some(known) { return known }

  flag = @earlier(@earlier(@nodes[test].flag, inside), outside)
  (tests, insides, outsides) = (@split(test, flag), @split(inside, flag), @split(outside, flag))
  off = @choose(tests.0, insides.0, outsides.0)
  on = @choose(tests.1, insides.1, outsides.1)
  chosen = @node(flag, off, on)
  @choices[(test, inside, outside)] = chosen
  chosen
}

pub fn Diagrams.union(edit self, a: Diagram, b: Diagram) -> Diagram {
  proved require @knows(a) and @knows(b)
  claim if succeeds { @extends(old self) and @knows(result) }
  claim every on: List<Bool> {
    if succeeds { @holds(result, on) == (@holds(a, on) or @holds(b, on)) }
  }

  @choose(a, full, b)
}

pub fn Diagrams.intersection(edit self, a: Diagram, b: Diagram) -> Diagram {
  proved require @knows(a) and @knows(b)
  claim if succeeds { @extends(old self) and @knows(result) }
  claim every on: List<Bool> {
    if succeeds { @holds(result, on) == (@holds(a, on) and @holds(b, on)) }
  }

  @choose(a, b, empty)
}

pub fn Diagrams.complement(edit self, a: Diagram) -> Diagram {
  proved require @knows(a)
  claim if succeeds { @extends(old self) and @knows(result) }
  claim every on: List<Bool> {
    if succeeds { @holds(result, on) == not @holds(a, on) }
  }

  @choose(a, empty, full)
}

// The combinations that are in the set once the setting has been made.
pub fn Diagrams.restrict(edit self, diagram: Diagram, setting: Setting) -> Diagram {
  max_depth 4096
  proved require @knows(diagram)
  claim if succeeds { @extends(old self) and @knows(result) }
  claim if succeeds {
    is_restriction(@nodes, @flag_stages, diagram, setting, result)
  }

  @effort.spend(1)
  if diagram <= full { return diagram }
  if @restrictions.get((diagram, setting)) is some(known) { return known }

  node = @nodes[diagram]
  found = if setting.value_of(node.flag, @flag_stages) is some(value) {
    @restrict(if value { node.on } else { node.off }, setting)
  } else {
    off = @restrict(node.off, setting)
    on = @restrict(node.on, setting)
    @node(node.flag, off, on)
  }

  @restrictions[(diagram, setting)] = found
  found
}

// A set that's the same wherever the flags of later stages are off, and usually simpler. Its steps
// are borrowed from the budget for diagrams, so it fails if one call needs more than are left
// there. Otherwise they're paid back from the budget for stages. Once that's used up, it returns
// the set as it is.
pub fn Diagrams.at_stage(edit self, diagram: Diagram, stage: Size) -> Diagram {
  proved require @knows(diagram)
  claim if succeeds { @extends(old self) and @knows(result) }
  claim every on: List<Bool> {
    if succeeds and is_at_stage(on, @flag_stages, stage) {
      @holds(result, on) == @holds(diagram, on)
    }
  }

  if @last_stages[diagram] <= stage or @stage_effort.is_used_up() { return diagram }
  before = @effort
  found = @restrict(diagram, :off_after(stage))
  @stage_effort.charge(@effort.spent_since(before))
  @effort = before
  found
}

pub fn Diagrams.has(self, diagram: Diagram, on: [Bool]) -> Bool {
  claim result == @holds(diagram, on)

  var at = diagram
  while at > full {
    node = @nodes[at]
    at = if on[node.flag] { node.on } else { node.off }
  }

  at == full
}

// Whether the set has a combination with no flags on but some of these.
pub fn Diagrams.has_within(self, diagram: Diagram, flags: BitSet, edit effort: Effort) -> Bool {
  claim every on: List<Bool> {
    if succeeds and is_within(on, flags) and @holds(diagram, on) { result }
  }

  var reached = Set.of([diagram]), done = 0
  while done < reached.size {
    invariant reached.has(diagram) and 0 <= done <= reached.size
    invariant every at in 0..done { is_followed(@nodes, flags, reached, reached.key_at(at)) }

    effort.spend(1)
    at = reached.key_at(done)
    done += 1
    if at <= full { continue }
    node = @nodes[at]
    reached.add(node.off)
    if flags.has(node.flag) { reached.add(node.on) }
  }

  prove every on: List<Bool> {
    if is_within(on, flags) and @holds(diagram, on) { reached.has(full) }
  } by {
    full_is_reached(@nodes, flags, reached, diagram, on)
  }

  reached.has(full)
}

// A combination from a set that isn't empty, with each flag in turn off if it can be.
pub fn Diagrams.pick(self, diagram: Diagram) -> List<Bool> {
  var on = List.filled(@ranks.size, false), at = diagram
  while at > full {
    node = @nodes[at]
    on[node.flag] = node.off == empty
    at = if on[node.flag] { node.on } else { node.off }
  }

  on
}

// The terms that the claims are written in.

pub spec fn Diagrams.knows(self, diagram: Diagram) -> Bool { diagram < @nodes.size }

// Whether the combination is in the set.
pub spec fn Diagrams.holds(self, diagram: Diagram, on: [Bool]) -> Bool {
  is_in(@nodes, diagram, on)
}

spec fn is_in(nodes: [Node], diagram: Diagram, on: [Bool]) -> Bool {
  decreases diagram

  if diagram <= full or diagram >= nodes.size { return diagram == full }
  next = if is_on(on, nodes[diagram].flag) { nodes[diagram].on } else { nodes[diagram].off }
  next < diagram and is_in(nodes, next, on)
}

// Whether every set that was known is still the same.
pub spec fn Diagrams.extends(self, before: Diagrams) -> Bool {
  before.flag_stages == @flag_stages
    and before.nodes.size <= @nodes.size
    and every diagram: Diagram {
      every on: List<Bool> {
        if before.knows(diagram) { @holds(diagram, on) == before.holds(diagram, on) }
      }
    }
}

pub spec fn Setting.turns(self, flag_stages: [Size], before: [Bool], after: [Bool]) -> Bool {
  before.size == flag_stages.size
    and after.size == flag_stages.size
    and every flag, own in flag_stages {
      after[flag] == match self {
        :one(changed, value) => if flag == changed { value } else { before[flag] }
        :off_after(stage) => own <= stage and before[flag]
      }
    }
}

spec fn is_restriction(
  nodes: [Node],
  flag_stages: [Size],
  diagram: Diagram,
  setting: Setting,
  found: Diagram,
) -> Bool {
  diagram < nodes.size and found < nodes.size and every before: List<Bool> {
    every after: List<Bool> {
      if setting.turns(flag_stages, before, after) {
        is_in(nodes, found, before) == is_in(nodes, diagram, after)
      }
    }
  }
}
