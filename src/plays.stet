// What a player can do when the replies' terms are followed.
import ./conversation { Conversation, Reply, Term }

// A line that's being shown, and whether each flag is on.
pub data Situation { line: Size, on: List<Bool> }

// A play: the flags that it starts with, the positions of its replies, and where they lead.
pub data Walkthrough { starts_on: List<Bool>, choices: List<Size>, end: Situation }

// Which lines a player can get stuck at, and one of the shortest plays that arrive stuck at one.
pub data Findings { can_get_stuck: List<Bool>, walkthrough: Walkthrough? }

// A search has reached its limit.
pub data TooLarge {}

pub fn allows(term: Term, on: [Bool]) -> Bool {
  term.verb.needs is none or term.verb.needs == on[term.flag]
}

fn is_offered(reply: Reply, on: [Bool]) -> Bool { reply.terms.all(term => allows(term, on)) }

pub fn flags_after(reply: Reply, before: [Bool]) -> List<Bool> {
  var on = copy before
  for term in reply.terms {
    if term.verb.makes is some(value) { on[term.flag] = value }
  }

  on
}

// Where the reply at this position leads, unless it isn't offered or it ends the conversation.
pub fn Situation.choose(self, conversation: Conversation, position: Size) -> Situation? {
  reply = try conversation.lines[@line].replies.get(position)
  :line(to) = reply.target else return none
  if not is_offered(reply, @on) { return none }
  Situation { line: to, on: flags_after(reply, @on) }
}

pub fn Situation.can_end_here(self, conversation: Conversation) -> Bool {
  replies = conversation.lines[@line].replies
  replies.is_empty() or replies.any(reply => reply.target is :end and is_offered(reply, @on))
}

// Whether it starts as a play may, chooses only replies that are offered, and ends where it says.
pub fn Walkthrough.can_be_played(self, conversation: Conversation) -> Bool {
  if @starts_on.size != conversation.flags.size { return false }
  if @starts_on[conversation.given_count..].has(true) { return false }

  var situation = Situation { line: 0, on: @starts_on }
  for position in @choices {
    situation = situation.choose(conversation, position) else return false
  }

  situation == @end
}
