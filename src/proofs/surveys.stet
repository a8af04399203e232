// Why a survey allows for every play.
part of surveys

spec fn has_starts(conversation: Conversation, may_be_on: [BitSet?], flag: Size) -> Bool {
  may_be_on.size == 2 * conversation.lines.size and every start: Situation {
    if is_start(conversation, start) { covers(may_be_on, flag, start) }
  }
}

// Whether all that the reply at this position leads to, from a spot with these flags, is covered.
spec fn is_followed(
  conversation: Conversation,
  may_be_on: [BitSet?],
  flag: Size,
  spot: Int,
  flags: BitSet,
  position: Int,
) -> Bool {
  every from: Situation {
    every to: Situation {
      if flag < from.on.size
          and spot_of(from, flag) == spot
          and is_within(from.on, flags)
          and moves(conversation, from, position, to) {
        covers(may_be_on, flag, to)
      }
    }
  }
}

// The same for all the replies, with the flags that the spot has now.
spec fn is_closed(conversation: Conversation, may_be_on: [BitSet?], flag: Size, spot: Int) -> Bool {
  0 <= spot < may_be_on.size
    and if may_be_on[spot] is some(flags) {
      every position: Size {
        is_followed(conversation, may_be_on, flag, spot, flags, position)
      }
    }
}

proof fn arrivals_are_covered(conversation: Conversation, may_be_on: [BitSet?], flag: Size) {
  require has_starts(conversation, may_be_on, flag)
  require every spot in 0..may_be_on.size { is_closed(conversation, may_be_on, flag, spot) }
  claim every here: Situation {
    if can_arrive(conversation, here) { covers(may_be_on, flag, here) }
  }

  holds_on_arrival(conversation, here => covers(may_be_on, flag, here))
}
