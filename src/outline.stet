// Puts a conversation's lines in reading order, and says how each one hangs beneath its gate.
//
// A line is followed by all the lines that it guards: first its branches, in the order of its
// replies, and then the lines that go further down its column. So a line and all that it guards
// are a range of positions, and a reply is a return exactly when it doesn't go to a later line.
import graph
import ./conversation { Conversation }
import ./audit
import ./flow { Flow }

const long_branch = 6  // lines

pub type Role =
  | opening  // It has no gate: it's the start, or the top of an unreachable part.
  | branch   // One reply of its gate leads down to it, and it's nested beneath that reply.
  | sequel   // The same, but the story carries on with it, so it stays in its gate's column.
  | meeting  // Branches meet again here, so it's lined up beneath them in its gate's column.

pub data Place {
  gate: Size?,
  role: Role,
  stop: Size,  // It guards the lines from itself up to, but not including, this one.
  is_side_topic: Bool,
  is_required: Bool,
  is_reachable: Bool,
}

pub type Outline { pub readonly conversation: Conversation, pub readonly places: List<Place> }
  where places.size == conversation.lines.size, places.all(place => place.stop <= places.size)
  claim every line, place in @places { audit.is_true_of(@conversation, line, place) }

// A line in the tree of gates. Lines still have the positions that they had in the file.
data Node {
  children: List<Size> = [],          // in the flow's order
  size: Int = 1,                      // how many lines it guards
  replies_out: Int = 0,               // how many of its replies lead down
  replies_in: Int = 0,                // how many replies lead down to it
  is_entered_sideways: Bool = false,  // Its gate isn't the only line that leads down to it.
  returns_to_gate: Bool = false,      // A line that it guards has a reply back to its gate.
  siblings_ahead: List<Int> = [],     // the other children of its gate that it leads down to
}

fn Node.is_meeting(self) -> Bool { @replies_in > 1 or @is_entered_sideways }

// Lists the trees below `roots`, with each line before its children.
fn preorder(nodes: [Node], roots: [Size]) -> List<Size> {
  var order = List<Size>(), stack = roots.reversed()
  while stack.pop() is some(line) {
    order.push(line)
    stack.append(nodes[line].children.reversed())
  }

  order
}

fn gate_tree(flow: Flow) -> List<Node> {
  var nodes = List.filled(flow.gates.size, Node {})
  for line in flow.order {
    if flow.gates[line] is some(gate) { nodes[gate].children.push(line) }
  }

  for line in reverse flow.order {
    if flow.gates[line] is some(gate) { nodes[gate].size += nodes[line].size }
  }

  nodes
}

// Records in the tree where each reply goes.
fn follow_replies(edit nodes: List<Node>, roots: [Size], conversation: Conversation, flow: Flow) {
  var ranks = List.filled(nodes.size, 0), depths = List.filled(nodes.size, 0)
  for rank, line in flow.order {
    ranks[line] = rank
    if flow.gates[line] is some(gate) { depths[line] = depths[gate] + 1 }
  }

  var guards = List<Size>()  // the lines that guard `from`, by their depth
  for from in preorder(nodes, roots) {
    guards.truncate(depths[from])
    guards.push(from)
    for to in conversation.lines[from].next_lines() {
      if flow.is_reachable[to] != flow.is_reachable[from] { continue }
      if ranks[to] <= ranks[from] {
        if depths[to] < depths[from] and guards[depths[to]] == to {
          nodes[guards[depths[to] + 1]].returns_to_gate = true
        }
      } else if flow.gates[to] is some(gate) {
        nodes[from].replies_out += 1
        nodes[to].replies_in += 1
        if from != gate {
          nodes[to].is_entered_sideways = true
          nodes[guards[depths[to]]].siblings_ahead.push(to)
        }
      }
    }
  }
}

// Chooses the child with which the story carries on. The others are side topics.
fn way_on(nodes: [Node], gate: Node, is_required: [Bool]) -> Size? {
  if gate.children.first_where(child => is_required[child]) is some(child) { return child }

  child = try (gate.children.last_where(child => nodes[child].is_meeting())
    else gate.children.first_where(child => is_main_branch(nodes[child], gate)))
  if nodes[child].returns_to_gate { none } else { child }
}

// Branches read best side by side. But if a long story has an early way out at each step, it would
// nest ever deeper, so a long branch that has most of the lines stays in the column.
fn is_main_branch(branch: Node, gate: Node) -> Bool {
  gate.replies_out == 1 or (branch.size >= long_branch and 4 * branch.size > 3 * (gate.size - 1))
}

fn role_of(node: Node, gate: Size?, is_way_on: Bool) -> Role {
  if gate is none {
    :opening
  } else if node.is_meeting() {
    :meeting
  } else if is_way_on {
    :sequel
  } else {
    :branch
  }
}

pub fn Outline.new(conversation: Conversation) -> Outline {
  claim result.conversation.is_renumbering_of(conversation)

  flow = Flow(conversation)
  roots = flow.order.filter(line => flow.gates[line] is none).sorted_by(line => line != 0)
  var nodes = gate_tree(flow)
  follow_replies(edit nodes, roots, conversation, flow)

  var is_way_on = List.filled(nodes.size, false)
  for node in nodes {
    if way_on(nodes, node, flow.is_required) is some(child) { is_way_on[child] = true }
  }

  // The way on comes as late as it can, so that side topics stay near their menu.
  roles = List.filled_by(nodes.size, at => role_of(nodes[at], flow.gates[at], is_way_on[at]))
  is_late = graph.Graph
    .of(nodes, (edges, node) => edges.add_all(node.siblings_ahead))
    .descendants(is_way_on)
  for edit node in nodes {
    node.children.sort_by(child => (roles[child] != :branch, is_late[child]))
  }

  order = preorder(nodes, roots)
  var positions = List.filled(order.size, Size(0))
  for position, line in order { positions[line] = position }

  checked(
    conversation.reordered(order, positions),
    order.map(line => Place {
      gate: flow.gates[line].map(gate => positions[gate]),
      role: roles[line],
      stop: positions[line] + nodes[line].size,
      is_side_topic: is_side_topic(nodes[line], roles[line], is_way_on[line]),
      is_required: flow.is_required[line],
      is_reachable: flow.is_reachable[line],
    }),
  )
}

fn checked(take conversation: Conversation, take places: List<Place>) -> Outline {
  if not audit.confirms(conversation, places) { panic("the findings agree with the replies") }
  Outline { conversation, places }
}

// A single line only counts as a topic if it's an answer that goes back to its menu.
fn is_side_topic(node: Node, role: Role, is_way_on: Bool) -> Bool {
  match role {
    :opening | :sequel => false
    :branch => node.size > 1 or node.returns_to_gate
    :meeting => node.size > 1 and not is_way_on
  }
}

// The first lines of the branches that are nested beneath a line's replies.
pub fn Outline.branches(self, line: Size) -> List<Size> {
  var branches = List<Size>(), next = line + 1
  while next < @places[line].stop and @places[next].role is :branch {
    branches.push(next)
    next = @places[next].stop
  }

  branches
}

// Where a line's column carries on, after the line and its branches.
pub fn Outline.after_branches(self, line: Size) -> Size {
  if @branches(line).last() is some(last) { @places[last].stop } else { line + 1 }
}
