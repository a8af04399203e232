// Finds where a player can get stuck by working backward, with a set of flag combinations for each
// line: first from the endings, and then from the situations that lead to none. A flag that doesn't
// bear on those never comes into it, however many situations the plays reach.
import ./conversation { Conversation, Reply }
import ./diagrams { Diagram, Diagrams, Setting, empty, full }
import ./plays { Findings, Situation, Walkthrough }

// A reply, as its line and its position there.
data Source { line: Size, position: Size }

// For each line, the replies that go to it.
fn find_sources(conversation: Conversation) -> List<List<Source>> {
  var sources = List.filled(conversation.lines.size, List<Source>())
  for from, line in conversation.lines {
    for position, reply in line.replies {
      if reply.target is :line(to) { sources[to].push(Source { line: from, position }) }
    }
  }

  sources
}

// Diagrams stay small if flags that change together are asked about together. So a flag is ranked
// by the first reply that changes it, and a menu's question counts as coming just before its
// answer.
fn rank_flags(conversation: Conversation) -> List<Size> {
  var replies = List<(Size, Reply)>()
  for from, line in conversation.lines {
    for reply in line.replies {
      replies.push((if reply.target is :line(to) { max(from, to) } else { from }, reply))
    }
  }

  terms = replies.sorted_by(it => it.0).flat_map(it => it.1.terms)
  var ranks = List.filled_by(conversation.flags.size, flag => Size(terms.size + flag))
  for rank, term in reverse terms { ranks[term.flag] = rank }
  for rank, term in reverse terms {
    if term.verb.makes is not none { ranks[term.flag] = rank }
  }

  ranks
}

// The combinations in which the reply is offered, and choosing it gives one in `after`. A test of a
// flag that isn't heeded is taken to pass.
fn before_reply(
  edit diagrams: Diagrams,
  reply: Reply,
  after: Diagram,
  is_heeded: [Bool],
) -> Diagram {
  var set = after
  for term in reverse reply.terms {
    value = term.verb.makes else continue
    set = diagrams.given(set, Setting { first: term.flag, stop: term.flag + 1, value })
  }

  for term in reply.terms {
    value = term.verb.needs else continue
    if not is_heeded[term.flag] { continue }
    allowed = diagrams.with_flag(term.flag, value)
    set = diagrams.intersection(allowed, set)
  }

  set
}

// Adds to `sets` the situations that have a reply to the line `to`, with its flags in `after`.
// Returns the lines whose sets have grown.
fn step_back(
  edit diagrams: Diagrams,
  edit sets: List<Diagram>,
  conversation: Conversation,
  sources: [Source],
  after: Diagram,
  is_heeded: [Bool],
) -> List<Size> {
  var grown = List<Size>()
  for source in sources {
    reply = conversation.lines[source.line].replies[source.position]
    added = before_reply(edit diagrams, reply, after, is_heeded)
    wider = diagrams.union(added, sets[source.line])
    if wider != sets[source.line] { grown.push(source.line) }
    sets[source.line] = wider
  }

  grown
}

// For each line, the combinations with which a player can end the conversation there.
fn find_endings(
  edit diagrams: Diagrams,
  conversation: Conversation,
  all_flags: [Bool],
) -> List<Diagram> {
  var sets = List<Diagram>()
  for line in conversation.lines {
    var set = if line.replies.is_empty() { full } else { empty }
    for reply in line.replies {
      if reply.target is not :end { continue }
      offered = before_reply(edit diagrams, reply, full, all_flags)
      set = diagrams.union(offered, set)
    }

    sets.push(set)
  }

  sets
}

// For each line, the combinations with which some way of playing on reaches an ending.
fn find_can_finish(
  edit diagrams: Diagrams,
  conversation: Conversation,
  sources: [List<Source>],
) -> List<Diagram> {
  all_flags = List.filled(conversation.flags.size, true)
  var sets = find_endings(edit diagrams, conversation, all_flags)

  // A set that's full is final, and may save working out others. After those the last line goes
  // first, since most replies lead to later lines.
  var is_waiting = List.filled(sets.size, true)
  var queue =
    Heap.of(List.filled_by(sets.size, line => (sets[line] == full, line)), (a, b) => a > b)
  while queue.pop((a, b) => a > b) is some((_, to)) {
    if not is_waiting[to] { continue }
    is_waiting[to] = false
    for line in step_back(
      edit diagrams,
      edit sets,
      conversation,
      sources[to],
      sets[to],
      all_flags,
    ) {
      is_waiting[line] = true
      queue.push((sets[line] == full, line), (a, b) => a > b)
    }
  }

  sets
}

// The sets that grew when a search went one more reply back, by their lines.
type Layer = Map<Size, Diagram>

// A play that obeys the tests of the heeded flags, and the other flags whose tests it breaks.
data Attempt { play: Walkthrough, broken: List<Size> }

// Plays from a situation in the last layer to one in the first, and breaks as few tests as it can
// at each step.
fn walk(
  diagrams: Diagrams,
  conversation: Conversation,
  layers: [Layer],
  starts_on: [Bool],
  is_heeded: [Bool],
) -> Attempt {
  var at = Situation { line: 0, on: starts_on }, choices = List<Size>(), broken = List<Size>()
  for layer in reverse layers[..layers.size - 1] {
    var ways = List<(Size, Situation, List<Size>)>()
    for position, reply in conversation.lines[at.line].replies {
      :line(to) = reply.target else continue
      set = layer.get(to) else continue
      flags = reply.terms.filter(term => not plays.allows(term, at.on)).map(term => term.flag)
      if flags.any(flag => is_heeded[flag]) { continue }
      on = plays.flags_after(reply, at.on)
      if diagrams.has(set, on) { ways.push((position, Situation { line: to, on }, flags)) }
    }

    (position, next, flags) =
      ways.min_by(way => way.2.size) else panic("a reply leads to the next layer")
    choices.push(position)
    broken.extend(flags)
    at = next
  }

  Attempt { play: Walkthrough { starts_on, choices, end: at }, broken }
}

// One of the shortest attempts that arrive at one of the lines with its flags in `goal`, if any
// does.
fn find_attempt(
  edit diagrams: Diagrams,
  conversation: Conversation,
  sources: [List<Source>],
  lines: [Size],
  goal: Diagram,
  is_heeded: [Bool],
) -> Attempt? {
  at_start = Setting {
    first: conversation.given_count,
    stop: conversation.flags.size,
    value: false,
  }

  var sets = List.filled(conversation.lines.size, empty), layer = Layer(), layers = List<Layer>()
  for line in lines {
    sets[line] = goal
    layer[line] = goal
  }

  while not layer.is_empty() {
    layers.push(layer)
    starts = diagrams.given(sets[0], at_start)
    if starts != empty {
      return walk(diagrams, conversation, layers, diagrams.pick(starts), is_heeded)
    }

    var next = Layer()
    for to, after in layer {
      for line in step_back(edit diagrams, edit sets, conversation, sources[to], after, is_heeded) {
        next[line] = sets[line]
      }
    }

    layer = next
  }

  none
}

// One of the shortest plays that arrive at one of the lines with its flags in `goal`, if any does.
// Every play is an attempt, so a flag is only heeded once a shortest attempt has broken a test of
// it.
fn find_play(
  edit diagrams: Diagrams,
  conversation: Conversation,
  sources: [List<Source>],
  lines: [Size],
  goal: Diagram,
) -> Walkthrough? {
  var is_heeded = List.filled(conversation.flags.size, false)
  loop {
    attempt = try find_attempt(edit diagrams, conversation, sources, lines, goal, is_heeded)
    if attempt.broken.is_empty() { return attempt.play }
    for flag in attempt.broken { is_heeded[flag] = true }
  }
}

// A player who's stuck stays stuck, so playing on finds more lines without a search for each. Each
// reply is followed once in all.
fn play_on(
  edit is_found: List<Bool>,
  edit is_followed: List<List<Bool>>,
  conversation: Conversation,
  stuck: Situation,
) {
  var trail: List<Situation> = [stuck]
  while trail.pop() is some(situation) {
    is_found[situation.line] = true
    for position in 0..conversation.lines[situation.line].replies.size {
      if is_followed[situation.line][position] { continue }
      next = situation.choose(conversation, position) else continue
      is_followed[situation.line][position] = true
      trail.push(situation)
      trail.push(next)
      break
    }
  }
}

// Only the lines that have a route to an ending are marked. Fails if that takes too many steps.
pub fn find_stuck(conversation: Conversation, has_route: [Bool], max_steps: Size) -> Findings {
  var diagrams = Diagrams(rank_flags(conversation), max_steps)
  sources = find_sources(conversation)

  // Lines where the same combinations are stuck share their searches.
  var groups = Map<Diagram, List<Size>>()
  for line, set in find_can_finish(edit diagrams, conversation, sources) {
    if has_route[line] and set != full { groups.get_or_insert(set, []).push(line) }
  }

  var is_found = List.filled(has_route.size, false), shortest: Walkthrough? = none
  var is_followed = conversation.lines.map(line => List.filled(line.replies.size, false))
  for can_finish, group in groups {
    stuck = diagrams.complement(can_finish)
    var lines = copy group
    while find_play(edit diagrams, conversation, sources, lines, stuck) is some(play) {
      play_on(edit is_found, edit is_followed, conversation, play.end)
      lines.retain(line => not is_found[line])
      if not (shortest is some(best) and best.choices.size <= play.choices.size) { shortest = play }
    }
  }

  can_get_stuck = List.filled_by(has_route.size, line => is_found[line] and has_route[line])
  Findings { can_get_stuck, walkthrough: shortest }
}
