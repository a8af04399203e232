// What a player can do when the replies' terms are followed.
part proofs/plays

import bitset { BitSet }
import ./conversation { Conversation, Reply, Term }

// A line that's being shown, and whether each flag is on.
pub data Situation { line: Size, on: List<Bool> }

// A play: the flags that it starts with, the positions of its replies, and where they lead.
pub data Walkthrough { starts_on: List<Bool>, choices: List<Size>, end: Situation }

// Which lines a player can get stuck at, and one of the shortest plays that arrive stuck at one.
pub data Findings { can_get_stuck: List<Bool>, walkthrough: Walkthrough? }

pub fn allows(term: Term, on: [Bool]) -> Bool {
  term.verb.needs is none or term.verb.needs == on[term.flag]
}

pub fn is_offered(reply: Reply, on: [Bool]) -> Bool {
  claim result == offers(reply, on)

  reply.terms.all(term => allows(term, on))
}

pub fn apply(reply: Reply, edit on: List<Bool>) {
  claim on == applied(reply.terms, old on)

  for term in reply.terms {
    if term.verb.makes is some(value) { on[term.flag] = value }
  }
}

pub fn flags_after(reply: Reply, before: [Bool]) -> List<Bool> {
  claim result == applied(reply.terms, before)

  var on = copy before
  apply(reply, edit on)
  on
}

// Where the reply at this position leads, unless it isn't offered or it ends the conversation.
pub fn Situation.choose(self, conversation: Conversation, position: Size) -> Situation? {
  claim if result is some(next) { moves(conversation, self, position, next) }
  claim every next: Situation {
    if moves(conversation, self, position, next) { result == next }
  }

  reply = try conversation.lines[@line].replies.get(position)
  :line(to) = reply.target else return none
  if not is_offered(reply, @on) { return none }
  Situation { line: to, on: flags_after(reply, @on) }
}

pub fn Situation.can_end_here(self, conversation: Conversation) -> Bool {
  claim result == is_ending(conversation, self)

  replies = conversation.lines[@line].replies
  replies.is_empty() or replies.any(reply => reply.target is :end and is_offered(reply, @on))
}

// Whether it starts as a play may, chooses only replies that are offered, and ends where it says.
pub fn Walkthrough.can_be_played(self, conversation: Conversation) -> Bool {
  claim if result {
    any play: Play { describes(conversation, self, play) }
  }

  claim if result { can_arrive(conversation, @end) }

  if @starts_on.size != conversation.flags.size { return false }
  if @starts_on[conversation.given_count..].has(true) { return false }

  var situation = Situation { line: 0, on: @starts_on }
  spec var seen: [Situation] = [situation]
  for at, position in @choices {
    invariant seen.size == at + 1 and seen[at] == situation
    invariant is_start(conversation, seen[0]) and seen[0].on == @starts_on
    invariant every step in 0..at {
      moves(conversation, seen[step], @choices[step], seen[step + 1])
    }

    situation = situation.choose(conversation, position) else return false
    spec seen = seen + [situation]
  }

  prove if situation == @end { is_play_to(conversation, @end, Play { situations: seen }) }
  situation == @end
}

// The terms that the claims are written in.

pub spec fn is_true_at(list: [Bool], at: Int) -> Bool { 0 <= at < list.size and list[at] }

pub spec fn is_on(on: [Bool], flag: Int) -> Bool { is_true_at(on, flag) }

// Whether no flags are on but some of these.
pub spec fn is_within(on: [Bool], flags: BitSet) -> Bool {
  every flag in 0..on.size {
    if on[flag] { flags.has(flag) }
  }
}

pub spec fn passes(term: Term, on: [Bool]) -> Bool {
  match term.verb {
    :only_if => is_on(on, term.flag)
    :unless | :once => not is_on(on, term.flag)
    :set | :clear => true
  }
}

pub spec fn offers(reply: Reply, on: [Bool]) -> Bool {
  every term in reply.terms { passes(term, on) }
}

pub spec fn changed_by(term: Term, on: [Bool]) -> [Bool] {
  claim result.size == on.size

  if term.flag >= on.size { return on }
  match term.verb {
    :set | :once => on.with_item_at(term.flag, true)
    :clear => on.with_item_at(term.flag, false)
    :only_if | :unless => on
  }
}

pub spec fn applied(terms: [Term], on: [Bool]) -> [Bool] {
  claim result.size == on.size
  claim every flag in 0..on.size {
    result[flag] == on[flag]
      or any term in terms { term.flag == flag and term.verb.makes == result[flag] }
  }

  last = terms.last() else return on
  changed_by(last, applied(terms[..terms.size - 1], on))
}

// Whether the reply at this position is offered, and leads from the one situation to the other.
pub spec fn moves(
  conversation: Conversation,
  from: Situation,
  position: Int,
  to: Situation,
) -> Bool {
  from.line < conversation.lines.size
    and 0 <= position < conversation.lines[from.line].replies.size
    and conversation.lines[from.line].replies[position].target == :line(to.line)
    and offers(conversation.lines[from.line].replies[position], from.on)
    and to.on == applied(conversation.lines[from.line].replies[position].terms, from.on)
}

pub spec fn leads(conversation: Conversation, from: Situation, to: Situation) -> Bool {
  any position: Size { moves(conversation, from, position, to) }
}

pub spec fn is_start(conversation: Conversation, situation: Situation) -> Bool {
  situation.line == 0
    and situation.on.size == conversation.flags.size
    and every flag in conversation.given_count..situation.on.size { not situation.on[flag] }
}

pub spec fn is_ending(conversation: Conversation, situation: Situation) -> Bool {
  situation.line < conversation.lines.size
    and (conversation.lines[situation.line].replies.size == 0
      or any reply in conversation.lines[situation.line].replies {
        reply.target is :end and offers(reply, situation.on)
      })
}

pub spec data Play { situations: List<Situation> }

pub spec fn is_playable(conversation: Conversation, play: Play) -> Bool {
  play.situations.size > 0 and every step in 1..play.situations.size {
    leads(conversation, play.situations[step - 1], play.situations[step])
  }
}

pub spec fn is_play_to(conversation: Conversation, end: Situation, play: Play) -> Bool {
  is_playable(conversation, play)
    and is_start(conversation, play.situations[0])
    and play.situations[play.situations.size - 1] == end
}

pub spec fn is_way_to_finish(conversation: Conversation, from: Situation, play: Play) -> Bool {
  is_playable(conversation, play)
    and play.situations[0] == from
    and is_ending(conversation, play.situations[play.situations.size - 1])
}

pub spec fn can_arrive(conversation: Conversation, situation: Situation) -> Bool {
  opaque
  any play: Play { is_play_to(conversation, situation, play) }
}

pub spec fn can_finish(conversation: Conversation, situation: Situation) -> Bool {
  opaque
  any play: Play { is_way_to_finish(conversation, situation, play) }
}

pub spec fn arrives_stuck(conversation: Conversation, line: Int) -> Bool {
  any situation: Situation {
    situation.line == line
      and can_arrive(conversation, situation)
      and not can_finish(conversation, situation)
  }
}

pub spec fn is_stuck_arrival(conversation: Conversation, situation: Situation) -> Bool {
  can_arrive(conversation, situation) and not can_finish(conversation, situation)
}

pub spec fn are_stuck_lines(conversation: Conversation, is_found: [Bool]) -> Bool {
  every line in 0..is_found.size {
    if is_found[line] { arrives_stuck(conversation, line) }
  }
}

pub spec fn keeps_marks(before: [Bool], after: [Bool]) -> Bool {
  after.size == before.size and every line in 0..before.size {
    if before[line] { after[line] }
  }
}

// Whether a player who starts with the walkthrough's flags and makes its choices has this play.
pub spec fn describes(conversation: Conversation, walkthrough: Walkthrough, play: Play) -> Bool {
  play.situations.size == walkthrough.choices.size + 1
    and is_start(conversation, play.situations[0])
    and play.situations[0].on == walkthrough.starts_on
    and play.situations[walkthrough.choices.size] == walkthrough.end
    and every step, position in walkthrough.choices {
      moves(conversation, play.situations[step], position, play.situations[step + 1])
    }
}

// Whether the marks are right, and any mark comes with a walkthrough that ends stuck at one.
pub spec fn are_right(conversation: Conversation, has_route: [Bool], findings: Findings) -> Bool {
  findings.can_get_stuck.size == has_route.size
    and (every line, is_marked in findings.can_get_stuck {
      is_marked == (has_route[line] and arrives_stuck(conversation, line))
    })
    and match findings.walkthrough {
      some(walkthrough) => is_true_at(findings.can_get_stuck, walkthrough.end.line)
        and not can_finish(conversation, walkthrough.end)
      none => not findings.can_get_stuck.has(true)
    }
}
