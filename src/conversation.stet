// A conversation, as lines that are joined by the player's replies.

// A line is known by its position in its conversation.
pub type Target = line(Size) | end

// What a term needs its flag to be, and what it makes the flag when its reply is chosen.
pub table Verb | word: Str | needs: Bool? | makes: Bool? {
  only_if      | "if"      | true         | none
  unless       | "unless"  | false        | none
  set          | "set"     | none         | true
  clear        | "clear"   | none         | false
  once         | "once"    | false        | true
}

// A flag is known by its position in its conversation. Each `once` has a flag of its own, with no
// name, which is on when its reply has been chosen.
pub data Term { verb: Verb, flag: Size }

// The text is empty if the conversation moves on without a word from the player.
pub data Reply { text: Text, target: Target, terms: List<Term> = [] }

pub data Line { name: Text, speaker: Text, text: Text, replies: List<Reply> }

// Every route starts at the first line.
pub data Conversation {
  title: Text,
  lines: List<Line>,
  flags: List<Text> = [],  // their names
  given_count: Size = 0,   // The flags that come from the game are first, in their written order.
}
  where lines.size > 0,
    lines.all(line => line.replies.all(reply => reply.stays_below(lines.size))),
    given_count <= flags.size,
    lines.all(line => line.replies.all(reply => reply.terms.all(term => term.flag < flags.size)))

fn Reply.stays_below(self, line_count: Int) -> Bool {
  match @target {
    :line(to) => to < line_count
    :end => true
  }
}

pub fn Line.can_end_here(self) -> Bool {
  @replies.is_empty() or @replies.any(reply => reply.target is :end)
}

pub fn Conversation.has_terms(self) -> Bool {
  @lines.any(line => line.replies.any(reply => not reply.terms.is_empty()))
}

// Such as "if key, once".
pub fn Conversation.spell(self, terms: [Term]) -> Text {
  terms.map(term => @spell_term(term)).join(", ")
}

fn Conversation.spell_term(self, term: Term) -> Text {
  if term.verb is :once { term.verb.word } else { "{term.verb.word} {@flags[term.flag]}" }
}

// The lines that the replies go to, in their written order.
pub fn Line.next_lines(self) -> List<Int> {
  @replies.filter_map(reply => if reply.target is :line(to) { Int(to) } else { none })
}

// For each line, the lines that have a reply to it, once for each such reply.
pub fn Conversation.sources(self) -> List<List<Size>> {
  claim result.size == @lines.size
  claim every to in 0..@lines.size {
    every from in result[to] { @leads(from, to) }
  }

  claim every from in 0..@lines.size {
    every to in 0..@lines.size {
      if @leads(from, to) { result[to].has(from) }
    }
  }

  var sources = List.filled(@lines.size, List<Size>())
  for from, line in @lines {
    for reply in line.replies {
      if reply.target is :line(to) { sources[to].push(from) }
    }
  }

  sources
}

// Returns the same conversation with its lines in another order. `order` lists their old positions,
// and `positions` is its inverse.
pub fn Conversation.reordered(self, order: [Size], positions: [Size]) -> Conversation {
  require order.size == @lines.size, positions.size == @lines.size, positions[0] == 0
  require every line in 0..positions.size {
    positions[line] < order.size and order[positions[line]] == line
  }

  claim result.lines.size == @lines.size
  claim every line in 0..@lines.size {
    is_moved(@lines[line], result.lines[positions[line]], positions)
  }

  claim is_renumbered_by(self, result, positions)

  Conversation { ..self, lines: order.map(line => @lines[line].retargeted(positions)) }
}

fn Line.retargeted(self, positions: [Size]) -> Line {
  claim is_moved(self, result, positions)

  Line {
    ..self,
    replies: @replies.map(reply => Reply {
      ..reply,
      target: if reply.target is :line(to) { :line(positions[to]) } else { :end },
    }),
  }
}

// The terms that the claims are written in.

pub spec fn Conversation.leads(self, from: Int, to: Int) -> Bool {
  0 <= from < @lines.size
    and any reply in @lines[from].replies { reply.target is :line(target) and target == to }
}

pub spec data Route { lines: List<Int> }

// Whether a player could see these lines one after another.
pub spec fn Conversation.is_route(self, route: Route) -> Bool {
  route.lines.size > 0
    and (every line in route.lines { 0 <= line < @lines.size })
    and (every step in 1..route.lines.size { @leads(route.lines[step - 1], route.lines[step]) })
}

pub spec fn Conversation.is_ending(self, line: Int) -> Bool {
  0 <= line < @lines.size
    and (@lines[line].replies.size == 0
      or any reply in @lines[line].replies { reply.target is :end })
}

pub spec fn Conversation.is_way_out(self, from: Int, route: Route) -> Bool {
  @is_route(route) and route.lines[0] == from and @is_ending(route.lines[route.lines.size - 1])
}

pub spec fn Conversation.is_route_to(self, line: Int, route: Route) -> Bool {
  @is_route(route) and route.lines[0] == 0 and route.lines[route.lines.size - 1] == line
}

pub spec fn Conversation.can_reach(self, line: Int) -> Bool {
  any route: Route { @is_route_to(line, route) }
}

// Whether a player can't get from the start to `line` without seeing `guard`.
pub spec fn Conversation.guards(self, guard: Int, line: Int) -> Bool {
  every route: Route {
    if @is_route_to(line, route) { route.lines.has(guard) }
  }
}

// Whether `gate` is on every route to `line`, and any other such line has come before it.
pub spec fn Conversation.is_last_on_every_route(self, gate: Int, line: Int) -> Bool {
  gate != line and @guards(gate, line) and every other in 0..@lines.size {
    if other != line and @guards(other, line) { @guards(other, gate) }
  }
}

// Whether a player can finish the conversation, but not without seeing this line.
pub spec fn Conversation.must_pass(self, line: Int) -> Bool {
  (any route: Route { @is_way_out(0, route) }) and every route: Route {
    if @is_way_out(0, route) { route.lines.has(line) }
  }
}

// Whether this is the written conversation with the same start, and each line at a place of its
// own.
pub spec fn Conversation.is_renumbering_of(self, written: Conversation) -> Bool {
  any positions: List<Size> { is_renumbered_by(written, self, positions) }
}

spec fn is_renumbered_by(before: Conversation, after: Conversation, positions: [Size]) -> Bool {
  after.title == before.title
    and after.flags == before.flags
    and after.given_count == before.given_count
    and after.lines.size == before.lines.size
    and positions.size == before.lines.size
    and positions[0] == 0
    and every line, position in positions {
      position < after.lines.size
        and is_moved(before.lines[line], after.lines[position], positions)
        and every other in 0..line { positions[other] != position }
    }
}

// Whether a line still has its words, and the same replies in the same order, going to the same
// lines at their new positions.
spec fn is_moved(before: Line, after: Line, positions: [Size]) -> Bool {
  after.name == before.name
    and after.speaker == before.speaker
    and after.text == before.text
    and after.replies.size == before.replies.size
    and every at in 0..before.replies.size {
      after.replies[at].text == before.replies[at].text
        and after.replies[at].terms == before.replies[at].terms
        and match before.replies[at].target {
          :end => after.replies[at].target is :end
          :line(to) => to < positions.size and after.replies[at].target == :line(positions[to])
        }
    }
}
