// Finds what no play can do, such as arrive at an answer having heard one that can only come later.
// A survey follows one flag exactly. Of the others it only knows which may be on.
import bitset { BitSet }
import ./conversation { Conversation, Reply }
import ./plays { Effort }

// A line, with the followed flag off or on.
pub fn spot(line: Size, is_on: Bool) -> Int {
  2 * line + if is_on { 1 } else { 0 }
}

// What the followed flag is after the reply, unless that can't be offered.
fn follow(reply: Reply, flag: Size, was_on: Bool, may_be_on: BitSet) -> Bool? {
  var is_on = was_on
  for term in reply.terms {
    if term.verb.needs == true and not may_be_on.has(term.flag) { return none }
    if term.flag != flag { continue }
    if term.verb.needs == not was_on { return none }
    is_on = term.verb.makes else is_on
  }

  is_on
}

// Adds the flags that may be on after the reply, and returns whether that's a change.
fn widen(edit known: BitSet?, reply: Reply, before: BitSet) -> Bool {
  var after = copy before
  for term in reply.terms {
    if term.verb.makes == true { after.add(term.flag) }
  }

  if known is some(earlier) {
    if earlier.has_all(after) { return false }
    after.add_all(earlier)
  }

  known = after
  true
}

// For each spot, the flags that may be on when a play arrives there, or none if no play does.
pub fn survey(edit effort: Effort, conversation: Conversation, flag: Size) -> List<BitSet?> {
  effort.spend(conversation.lines.size)
  var may_be_on: List<BitSet?> = List.filled(2 * conversation.lines.size, none)
  var waiting = BitSet(), given = BitSet()
  _ = given.add_range(0, conversation.given_count)
  for is_on in [false, flag < conversation.given_count] {
    may_be_on[spot(0, is_on)] = given
    waiting.add(spot(0, is_on))
  }

  while waiting.first_from(0) is some(from) {
    waiting.remove(from)
    before = copy may_be_on[from] else panic("a spot waits only once it has been reached")
    for reply in conversation.lines[from / 2].replies {
      effort.spend(1 + reply.terms.size + conversation.flags.size / 64)
      :line(line) = reply.target else continue
      is_on = follow(reply, flag, from % 2 == 1, before) else continue
      to = spot(line, is_on)
      if widen(edit may_be_on[to], reply, before) { waiting.add(to) }
    }
  }

  may_be_on
}
