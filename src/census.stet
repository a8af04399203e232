// Finds where a player can get stuck by listing every situation that a play reaches.
import ./conversation { Conversation }
import ./plays { Findings, Situation, TooLarge, Walkthrough }

// There can be a million situations with thousands of flags each, so a flag is kept as one bit.
data Packed { line: Size, bits: List<u8> }

fn pack(situation: Situation) -> Packed {
  var bits = List.filled(situation.on.size.ceil_div(8), u8(0))
  for flag, is_on in situation.on {
    if is_on { bits[flag / 8] |= u8(1) << (flag % 8) }
  }

  Packed { line: situation.line, bits }
}

fn Packed.unpack(self, flag_count: Size) -> Situation {
  on = List.filled_by(flag_count, flag => (@bits[flag / 8] >> (flag % 8)) & 1 == 1)
  Situation { line: @line, on }
}

// A situation is known by its position. Those that take fewer replies to reach come first.
type Census {
  // Each situation, and those with a reply to it. The first of them is on a shortest play to it.
  sources: Map<Packed, List<Size>> = Map(),
  start_count: Size = 0,
  flag_count: Size,
  limit: Size,
}

fn Census.situation(self, at: Size) -> Situation { @sources.key_at(at).unpack(@flag_count) }

// Returns the situation's position.
fn Census.add(edit self, situation: Situation) -> Size {
  at = @sources.position_or_insert(pack(situation), [])
  if @sources.size > @limit { fail TooLarge {} }
  at
}

fn Census.add_starts(edit self, conversation: Conversation) {
  _ = @add(Situation { line: 0, on: List.filled(@flag_count, false) })
  for flag in 0..conversation.given_count {
    for at in 0..@sources.size {
      var start = @situation(at)
      start.on[flag] = true
      _ = @add(start)
    }
  }

  @start_count = @sources.size
}

fn Census.add_next(edit self, conversation: Conversation, from: Size) {
  situation = @situation(from)
  for position in 0..conversation.lines[situation.line].replies.size {
    next = situation.choose(conversation, position) else continue
    to = @add(next)
    edit sources = @sources.value_at(to)
    if sources.last() != from { sources.push(from) }
  }
}

fn Census.new(conversation: Conversation, limit: Size) -> Census {
  var census = Census { flag_count: conversation.flags.size, limit }, done = 0
  census.add_starts(conversation)
  while done < census.sources.size {
    census.add_next(conversation, done)
    done += 1
  }

  census
}

// Searches backward from the endings.
fn Census.find_can_finish(self, conversation: Conversation) -> List<Bool> {
  var can_finish = List.filled_by(@sources.size, at => @situation(at).can_end_here(conversation))
  var waiting = List<Size>()
  for at, is_ending in can_finish {
    if is_ending { waiting.push(at) }
  }

  while waiting.pop() is some(to) {
    for from in @sources.value_at(to) {
      if not can_finish[from] {
        can_finish[from] = true
        waiting.push(from)
      }
    }
  }

  can_finish
}

fn Census.walk_to(self, conversation: Conversation, end: Size) -> Walkthrough {
  var choices = List<Size>(), at = end
  while at >= @start_count {
    source = @sources.value_at(at)[0]
    (from, to) = (@situation(source), @situation(at))
    var position = 0
    while from.choose(conversation, position) != to { position += 1 }
    choices.push(position)
    at = source
  }

  Walkthrough { starts_on: @situation(at).on, choices: choices.reversed(), end: @situation(end) }
}

// Only the lines that have a route to an ending are marked. Fails if plays reach more than `limit`
// situations.
pub fn find_stuck(conversation: Conversation, has_route: [Bool], limit: Size) -> Findings {
  census = Census(conversation, limit)
  var can_get_stuck = List.filled(conversation.lines.size, false), nearest: Size? = none
  for at, can_finish in census.find_can_finish(conversation) {
    line = census.sources.key_at(at).line
    if can_finish or not has_route[line] { continue }
    can_get_stuck[line] = true
    if nearest is none { nearest = at }
  }

  Findings { can_get_stuck, walkthrough: nearest.map(at => census.walk_to(conversation, at)) }
}
