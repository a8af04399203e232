// Why a census has just the situations that plays reach, and finds which of them are stuck.
part of census

spec fn has_bit(bits: [u8], at: Int) -> Bool {
  0 <= at < 8 * bits.size and (bits[at / 8] >> (at % 8)) & 1 == 1
}

spec fn stands_for(packed: Packed, situation: Situation) -> Bool {
  packed.line == situation.line
    and every flag, is_on in situation.on { has_bit(packed.bits, flag) == is_on }
}

// The starts.

spec fn with_flag(situation: Situation, flag: Int, value: Bool) -> Situation {
  if not 0 <= flag < situation.on.size { return situation }
  Situation { line: situation.line, on: situation.on.with_item_at(flag, value) }
}

spec fn is_start_below(conversation: Conversation, start: Situation, stop: Int) -> Bool {
  is_start(conversation, start) and every flag, is_on in start.on { flag < stop or not is_on }
}

// Whether it has each start that has no flag on from `stop` up.
spec fn Census.has_starts(self, conversation: Conversation, stop: Int) -> Bool {
  every start: Situation {
    if is_start_below(conversation, start, stop) { @listed.has(start) }
  }
}

spec fn Census.has_only_starts(self, conversation: Conversation) -> Bool {
  @flag_count == conversation.flags.size
    and (every start in @listed { is_start(conversation, start) })
    and (every sources in @sources { sources.size == 0 })
}

proof fn starts_double(conversation: Conversation, before: Census, after: Census, flag: Int) {
  require 0 <= flag < conversation.given_count
  require before.has_starts(conversation, flag), before.listed.is_prefix_of(after.listed)
  require every start in before.listed { after.listed.has(with_flag(start, flag, true)) }
  claim after.has_starts(conversation, flag + 1)

  prove every start: Situation {
    if is_start_below(conversation, start, flag + 1) { after.listed.has(start) }
  } by {
    prove is_start_below(conversation, with_flag(start, flag, false), flag)
  }
}

// The search forward.

// A play arrives in each listed situation, and each of its sources has a reply to it.
spec fn Census.is_sound(self, conversation: Conversation) -> Bool {
  @flag_count == conversation.flags.size
    and (every situation in @listed { can_arrive(conversation, situation) })
    and every to, sources in @sources {
      every from in sources {
        from < @listed.size and leads(conversation, @listed[from], @listed[to])
      }
    }
}

spec fn Census.links(self, from: Int, next: Situation) -> Bool {
  any to in 0..@listed.size {
    @listed[to] == next and any source in @sources[to] { source == from }
  }
}

// Whether every reply has been followed from the situations before `stop`.
spec fn Census.is_closed(self, conversation: Conversation, stop: Int) -> Bool {
  stop <= @listed.size and every from in 0..stop {
    every next: Situation {
      if leads(conversation, @listed[from], next) { @links(from, next) }
    }
  }
}

spec fn Census.is_part_of(self, other: Census) -> Bool {
  @listed.is_prefix_of(other.listed)
    and every to, sources in @sources { sources.is_prefix_of(other.sources[to]) }
}

spec fn Census.is_complete(self, conversation: Conversation) -> Bool {
  @is_sound(conversation)
    and @is_closed(conversation, @listed.size)
    and @has_starts(conversation, conversation.given_count)
}

proof fn links_stay(before: Census, after: Census) {
  require before.is_part_of(after)
  claim every from in 0..before.listed.size {
    every next: Situation {
      if before.links(from, next) { after.links(from, next) }
    }
  }
}

proof fn arrivals_are_listed(conversation: Conversation, census: Census) {
  require census.is_complete(conversation)
  claim every situation: Situation {
    can_arrive(conversation, situation) == census.listed.has(situation)
  }

  holds_on_arrival(conversation, situation => census.listed.has(situation))
}

// The search backward.

spec fn Census.has_endings(self, conversation: Conversation, finishes: [Bool]) -> Bool {
  finishes.size == @listed.size and every at, situation in @listed {
    if is_ending(conversation, situation) { finishes[at] }
  }
}

// Each flagged situation can finish. Its sources are flagged too, unless it's waiting or `current`.
spec fn Census.is_searched(
  self,
  conversation: Conversation,
  finishes: [Bool],
  waiting: [Size],
  current: Int,
) -> Bool {
  finishes.size == @listed.size
    and (every at in waiting { at < finishes.size and finishes[at] })
    and (every at, situation in @listed {
      if finishes[at] { can_finish(conversation, situation) }
    })
    and every to in 0..finishes.size {
      if finishes[to] and to != current and not waiting.has(to) {
        every from in @sources[to] { from < finishes.size and finishes[from] }
      }
    }
}

spec fn Census.leaves_out(self, finishes: [Bool], situation: Situation) -> Bool {
  any at, listed in @listed { listed == situation and not plays.is_true_at(finishes, at) }
}

proof fn rest_is_stuck(conversation: Conversation, census: Census, finishes: [Bool]) {
  require census.is_complete(conversation), census.has_endings(conversation, finishes)
  require census.is_searched(conversation, finishes, [], finishes.size)
  claim every at, situation in census.listed {
    if not finishes[at] { not can_finish(conversation, situation) }
  }

  never_finishes(conversation, situation => census.leaves_out(finishes, situation))
}
