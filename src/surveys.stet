// Finds what no play can do, such as arrive at an answer having heard one that can only come later.
// A survey follows one flag exactly. Of the others it only knows which may be on.
part proofs/surveys

import bitset { BitSet }
import ./budgets { Effort }
import ./conversation { Conversation, Reply }
import ./plays {
  Situation, applied, can_arrive, holds_on_arrival, is_on, is_start, is_within, moves, offers,
}

// A spot is a line, with the followed flag off or on. This gives its number.
pub fn spot(line: Size, value: Bool) -> Int {
  2 * line + if value { 1 } else { 0 }
}

// The line of a spot, and whether the followed flag is on there.
fn split_spot(number: Size) -> (Size, Bool) {
  claim spot(result.0, result.1) == number

  (number / 2, number % 2 == 1)
}

// What the followed flag is after the reply, unless that can't be offered.
fn follow(reply: Reply, flag: Size, was_on: Bool, may_be_on: BitSet) -> Bool? {
  claim every on: List<Bool> {
    if flag < on.size and on[flag] == was_on and is_within(on, may_be_on) and offers(reply, on) {
      result == applied(reply.terms, on)[flag]
    }
  }

  var value = was_on
  for term in reply.terms {
    if term.verb.needs == true and not may_be_on.has(term.flag) { return none }
    if term.flag != flag { continue }
    if term.verb.needs == not was_on { return none }
    value = term.verb.makes else value
  }

  value
}

// Adds the flags that may be on after the reply, and returns whether that's a change.
fn widen(edit known: BitSet?, reply: Reply, before: BitSet) -> Bool {
  claim if not result { identical(known, old known) }
  claim every on: List<Bool> {
    if allows(old known, on) { allows(known, on) }
  }

  claim every on: List<Bool> {
    if is_within(on, before) { allows(known, applied(reply.terms, on)) }
  }

  var after = copy before
  for term in reply.terms {
    if term.verb.makes == true { after.add(term.flag) }
  }

  if known is some(earlier) {
    if earlier.has_all(after) { return false }
    after.add_all(earlier)
  }

  known = after
  true
}

// For each spot, the flags that may be on when a play arrives there, or none if no play does.
pub fn survey(edit effort: Effort, conversation: Conversation, flag: Size) -> List<BitSet?> {
  require flag < conversation.flags.size
  claim every here: Situation {
    if succeeds and can_arrive(conversation, here) { covers(result, flag, here) }
  }

  effort.spend(conversation.lines.size)
  var may_be_on: List<BitSet?> = List.filled(2 * conversation.lines.size, none)
  var waiting = BitSet(), given = BitSet()
  _ = given.add_range(0, conversation.given_count)
  for start in [spot(0, false), spot(0, flag < conversation.given_count)] {
    may_be_on[start] = given
    waiting.add(start)
  }

  while waiting.first_from(0) is some(from) {
    invariant has_starts(conversation, may_be_on, flag)
    invariant every other in 0..may_be_on.size {
      waiting.has(other) or is_closed(conversation, may_be_on, flag, other)
    }

    waiting.remove(from)
    (from_line, was_on) = split_spot(from)
    before = copy may_be_on[from] else panic("a spot waits only once it has been reached")
    for at, reply in conversation.lines[from_line].replies {
      invariant has_starts(conversation, may_be_on, flag)
      invariant waiting.has(from) or identical(may_be_on[from], some(before))
      invariant every other in 0..may_be_on.size {
        other == from or waiting.has(other) or is_closed(conversation, may_be_on, flag, other)
      }

      invariant every done in 0..at {
        is_followed(conversation, may_be_on, flag, from, before, done)
      }

      effort.spend(1 + reply.terms.size + conversation.flags.size / 64)
      :line(to_line) = reply.target else continue
      value = follow(reply, flag, was_on, before) else continue
      to = spot(to_line, value)
      if widen(edit may_be_on[to], reply, before) { waiting.add(to) }
    }
  }

  proof arrivals_are_covered(conversation, may_be_on, flag)
  may_be_on
}

// The terms that the claims are written in.

spec fn allows(known: BitSet?, on: [Bool]) -> Bool { known is some(flags) and is_within(on, flags) }

spec fn spot_of(here: Situation, flag: Size) -> Int {
  2 * here.line + if is_on(here.on, flag) { 1 } else { 0 }
}

spec fn covers(may_be_on: [BitSet?], flag: Size, here: Situation) -> Bool {
  flag < here.on.size
    and spot_of(here, flag) < may_be_on.size
    and allows(may_be_on[spot_of(here, flag)], here.on)
}
