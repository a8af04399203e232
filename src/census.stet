// Finds where a player can get stuck by listing every situation that a play reaches.
part proofs/census

import ./budgets { TooLarge }
import ./conversation { Conversation }
import ./plays {
  Findings, Situation, Walkthrough, are_right, arrival_extends, can_arrive, can_finish,
  ending_finishes, finish_extends, holds_on_arrival, is_ending, is_start, leads, moves,
  never_finishes, start_arrives,
}

// There can be a million situations with thousands of flags each, so a flag is kept as one bit.
data Packed { line: Size, bits: List<u8> }

fn pack(situation: Situation) -> Packed {
  claim stands_for(result, situation)

  var bits = List.filled(situation.on.size.ceil_div(8), u8(0))
  for flag, is_on in situation.on {
    invariant every other in 0..8 * bits.size {
      has_bit(bits, other) == (other < flag and situation.on[other])
    }

    if is_on { bits[flag / 8] |= u8(1) << (flag % 8) }
  }

  Packed { line: situation.line, bits }
}

fn Packed.unpack(self, flag_count: Size) -> Situation {
  claim stands_for(self, result) and result.on.size == flag_count

  on = List.filled_by(flag_count, flag => (@bits[flag / 8] >> (flag % 8)) & 1 == 1)
  Situation { line: @line, on }
}

// A situation is known by its position. Those that take fewer replies to reach come first.
type Census {
  packed: Set<Packed> = Set(),
  listed: ProofOnly<List<Situation>> = proof_only([]),
  // For each situation, those with a reply to it. The first of them is on a shortest play to it.
  sources: List<List<Size>> = [],
  start_count: Size = 0,
  flag_count: Size,
  limit: Size,
}
  claim @listed.size == @packed.size and @sources.size == @packed.size
  claim every at, situation in @listed {
    stands_for(@packed.key_at(at), situation) and situation.on.size == @flag_count
  }

fn Census.situation(self, at: Size) -> Situation {
  claim at < @listed.size and result == @listed[at]

  @packed.key_at(at).unpack(@flag_count)
}

// Returns the situation's position.
fn Census.add(edit self, situation: Situation) -> Size {
  require situation.on.size == @flag_count
  claim @flag_count == old @flag_count
  claim if succeeds {
    result < @listed.size
      and @listed[result] == situation
      and if result < old @listed.size {
        @listed == old @listed and @sources == old @sources
      } else {
        @listed == old @listed + [situation] and @sources == old @sources + [[]]
      }
  }

  key = pack(situation)
  if @packed.position(key) is some(known) { return known }
  if @packed.size >= @limit { fail TooLarge {} }
  @packed.put(key)
  @listed = proof_only(@listed + [situation])
  @sources.push([])
  @packed.size - 1
}

fn Census.add_starts(edit self, conversation: Conversation) {
  require @flag_count == conversation.flags.size, @packed.is_empty()
  claim if succeeds { @has_starts(conversation, conversation.given_count) }
  claim if succeeds { @has_only_starts(conversation) }

  _ = @add(Situation { line: 0, on: List.filled(@flag_count, false) })
  for flag in 0..conversation.given_count {
    invariant @has_only_starts(conversation) and @has_starts(conversation, flag)

    spec before = self
    for at in 0..@packed.size {
      invariant every done in 0..at { @listed.has(with_flag(before.listed[done], flag, true)) }

      var start = @situation(at)
      start.on[flag] = true
      _ = @add(start)
    }

    proof starts_double(conversation, before, self, flag)
  }

  @start_count = @packed.size
}

fn Census.add_next(edit self, conversation: Conversation, from: Size) {
  proved require @is_sound(conversation) and @is_closed(conversation, from)
  claim if succeeds {
    @is_sound(conversation) and @is_closed(conversation, from + 1)
  }

  claim if succeeds { (old self).is_part_of(self) }

  situation = @situation(from)
  for position in 0..conversation.lines[situation.line].replies.size {
    invariant every next: Situation {
      every done in 0..position {
        if moves(conversation, situation, done, next) { @links(from, next) }
      }
    }

    next = situation.choose(conversation, position) else continue
    proof arrival_extends(conversation, situation, next)
    to = @add(next)
    if @sources[to].last() != from { @sources[to].push(from) }
  }

  proof links_stay(old self, self)
}

fn Census.new(conversation: Conversation, limit: Size) -> Census {
  claim if succeeds { result.is_complete(conversation) }

  var census = Census { flag_count: conversation.flags.size, limit }, done = 0
  census.add_starts(conversation)
  prove every start in census.listed { can_arrive(conversation, start) } by {
    start_arrives(conversation, start)
  }

  while done < census.packed.size {
    // Plays reach all that's listed, and all that follows the situations that are done is listed.
    invariant census.is_sound(conversation) and census.is_closed(conversation, done)

    census.add_next(conversation, done)
    done += 1
  }

  census
}

// Searches backward from the endings.
fn Census.find_can_finish(self, conversation: Conversation) -> List<Bool> {
  proved require @is_complete(conversation)
  claim result.size == @listed.size
  claim every at, situation in @listed { result[at] == can_finish(conversation, situation) }

  var finishes = List.filled(@packed.size, false), waiting = List<Size>()
  for at in 0..finishes.size {
    invariant every done in 0..at {
      if is_ending(conversation, @listed[done]) { finishes[done] }
    }

    if @situation(at).can_end_here(conversation) {
      proof ending_finishes(conversation, @listed[at])
      finishes[at] = true
      waiting.push(at)
    }
  }

  while waiting.pop() is some(to) {
    invariant @is_searched(conversation, finishes, waiting, finishes.size)
    invariant @has_endings(conversation, finishes)

    for at, from in @sources[to] {
      invariant @is_searched(conversation, finishes, waiting, to) and finishes[to]
      invariant @has_endings(conversation, finishes)
      invariant every done in 0..at { finishes[@sources[to][done]] }

      if not finishes[from] {
        proof finish_extends(conversation, @listed[from], @listed[to])
        finishes[from] = true
        waiting.push(from)
      }
    }
  }

  proof rest_is_stuck(conversation, self, finishes)
  finishes
}

fn Census.walk_to(self, conversation: Conversation, end: Size) -> Walkthrough {
  claim end < @listed.size and result.end == @listed[end]

  var choices = List<Size>(), at = end
  while at >= @start_count {
    source = @sources[at][0]
    (from, to) = (@situation(source), @situation(at))
    var position = 0
    while from.choose(conversation, position) != to { position += 1 }
    choices.push(position)
    at = source
  }

  Walkthrough { starts_on: @situation(at).on, choices: choices.reversed(), end: @situation(end) }
}

// Only the lines that have a route to an ending are marked. Fails if plays reach more than `limit`
// situations.
pub fn find_stuck(conversation: Conversation, has_route: [Bool], limit: Size) -> Findings {
  require has_route.size == conversation.lines.size
  claim if succeeds { are_right(conversation, has_route, result) }

  census = Census(conversation, limit)
  var can_get_stuck = List.filled(conversation.lines.size, false), nearest: Size? = none
  for at, finishes in census.find_can_finish(conversation) {
    invariant every line, is_marked in can_get_stuck {
      is_marked
        == (has_route[line] and any done in 0..at {
          census.listed[done].line == line and not can_finish(conversation, census.listed[done])
        })
    }

    invariant match nearest {
      some(end) => end < at
        and plays.is_true_at(can_get_stuck, census.listed[end].line)
        and not can_finish(conversation, census.listed[end])
      none => not can_get_stuck.has(true)
    }

    line = census.packed.key_at(at).line
    if finishes or not has_route[line] { continue }
    can_get_stuck[line] = true
    if nearest is none { nearest = at }
  }

  proof arrivals_are_listed(conversation, census)
  Findings { can_get_stuck, walkthrough: nearest.map(at => census.walk_to(conversation, at)) }
}
