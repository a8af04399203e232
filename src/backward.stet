// Finds where a player can get stuck by working backward, with a set of flag combinations for each
// line: first from the endings, and then from the situations that lead to none. A flag that doesn't
// bear on those never comes into it, however many situations the plays reach.
part proofs/backward

import ./attempts { find_attempt }
import ./conversation { Conversation, Reply, Term }
import ./diagrams { Diagram, Diagrams, Setting, full }
import ./distances
import ./finishes { are_exact, find_can_finish }
import ./plays {
  Findings, Situation, Walkthrough, applied, are_right, are_stuck_lines, arrival_extends,
  arrives_stuck, can_arrive, can_finish, finish_extends, holds_on_arrival, is_on, is_stuck_arrival,
  keeps_marks, leads, moves, offers, passes,
}
import ./scouts { Scouts }
import ./stages { Stages, are_given_first, is_at_stage }

// A reply, as its line and its position there, with that line's stage.
pub data Source { line: Size, position: Size, stage: Size }

// For each line, the replies that go to it.
fn find_sources(conversation: Conversation, stages: Stages) -> List<List<Source>> {
  proved require stages.are_true_of(conversation)
  claim are_sources(conversation, stages.of_flags, result)

  var sources = List.filled(conversation.lines.size, List<Source>())
  for from, line in conversation.lines {
    for position, reply in line.replies {
      :line(to) = reply.target else continue
      sources[to].push(Source { line: from, position, stage: stages.of_lines[from] })
    }
  }

  sources
}

// Diagrams stay small if flags that change together are asked about together. So a flag is ranked
// by the first reply that changes it, and a menu's question counts as coming just before its
// answer.
fn rank_flags(conversation: Conversation) -> List<Size> {
  var replies = List<(Size, Reply)>()
  for from, line in conversation.lines {
    for reply in line.replies {
      replies.push((if reply.target is :line(to) { max(from, to) } else { from }, reply))
    }
  }

  terms = replies.sorted_by(it => it.0).flat_map(it => it.1.terms)
  var ranks = List.filled_by(conversation.flags.size, flag => Size(terms.size + flag))
  for rank, term in reverse terms { ranks[term.flag] = rank }
  for rank, term in reverse terms {
    if term.verb.makes is not none { ranks[term.flag] = rank }
  }

  ranks
}

// The combinations in which the reply is offered, and choosing it gives one in `after`. A test of a
// flag that isn't heeded is taken to pass.
pub fn before_reply(
  edit diagrams: Diagrams,
  reply: Reply,
  after: Diagram,
  is_heeded: [Bool],
) -> Diagram {
  proved require is_heeded.size == diagrams.stages.size
  proved require diagrams.knows(after) and every term in reply.terms { term.flag < is_heeded.size }
  claim if succeeds { diagrams.extends(old diagrams) and diagrams.knows(result) }
  claim every on: List<Bool> {
    if succeeds and on.size == is_heeded.size {
      diagrams.holds(result, on)
        == (may_offer(reply.terms, on, is_heeded)
          and (old diagrams).holds(after, applied(reply.terms, on)))
    }
  }

  var set = after
  for at, term in reverse reply.terms {
    invariant diagrams.extends(old diagrams) and diagrams.knows(set)
    invariant every on: List<Bool> {
      if on.size == is_heeded.size {
        diagrams.holds(set, applied(reply.terms[..at], on))
          == (old diagrams).holds(after, applied(reply.terms, on))
      }
    }

    proof term_is_setting(reply.terms, at, diagrams.stages)
    value = term.verb.makes else continue
    set = diagrams.given(set, :one(term.flag, value))
  }

  // The tests are of the flags as they are before any change, so they come last going backward.
  for term in reply.terms {
    invariant diagrams.extends(old diagrams) and diagrams.knows(set)

    value = term.verb.needs else continue
    if not is_heeded[term.flag] { continue }
    allowed = diagrams.with_flag(term.flag, value)
    set = diagrams.intersection(allowed, set)
  }

  set
}

// Adds to `sets` the situations that have a reply to the line `to`, with its flags in `after`.
// Returns the lines whose sets have grown.
pub fn step_back(
  edit diagrams: Diagrams,
  edit sets: List<Diagram>,
  conversation: Conversation,
  sources: [List<Source>],
  to: Size,
  after: Diagram,
  is_heeded: [Bool],
) -> List<Size> {
  proved require are_sources(conversation, diagrams.stages, sources)
    and is_heeded.size == conversation.flags.size
  proved require are_sets(conversation, diagrams, sets) and diagrams.knows(after)
  claim if succeeds {
    has_grown(conversation, old diagrams, old sets, diagrams, sets)
  }

  claim if succeeds { lists_changes(result, old sets, sets) }
  claim if succeeds { is_followed_back(conversation, diagrams, sets, to, after) }
  spec is_exact = not is_heeded.has(false)
    and are_sound(conversation, old diagrams, old sets)
    and after == (old sets).get(to)
  claim if succeeds and is_exact { are_sound(conversation, diagrams, sets) }

  var grown = List<Size>()
  for at, source in sources[to] {
    invariant has_grown(conversation, old diagrams, old sets, diagrams, sets)
    invariant every done in 0..at {
      has_source(conversation, diagrams, sets, sources[to][done], after)
    }

    spec (earlier, earlier_sets) = (diagrams, sets)
    reply = conversation.lines[source.line].replies[source.position]
    before = before_reply(edit diagrams, reply, after, is_heeded)

    // Otherwise each line's set would ask about the traps of all the later stages too.
    added = diagrams.at_stage(before, source.stage)
    wider = diagrams.union(added, sets[source.line])
    if wider != sets[source.line] { grown.push(source.line) }
    sets[source.line] = wider
    prove has_grown(conversation, earlier, earlier_sets, diagrams, sets)
    prove has_source(conversation, diagrams, sets, source, after)
    prove every from: Situation {
      if is_exact
          and fits(conversation, from)
          and from.line == source.line
          and diagrams.holds(added, from.on) {
        can_finish(conversation, from)
      }
    } by {
      reply_finishes(conversation, old diagrams, old sets, from, source.position, to)
    }
  }

  grown
}

// A player who's stuck stays stuck, so playing on finds more lines without a search for each. Each
// reply is followed once in all.
fn play_on(
  edit is_found: List<Bool>,
  edit is_followed: List<List<Bool>>,
  conversation: Conversation,
  stuck: Situation,
) {
  proved require is_stuck_arrival(conversation, stuck) and are_stuck_lines(conversation, is_found)
  claim are_stuck_lines(conversation, is_found) and is_on(is_found, stuck.line)
  claim keeps_marks(old is_found, is_found)

  is_found[stuck.line] = true
  var trail: List<Situation> = [stuck]
  while trail.pop() is some(situation) {
    invariant every waiting in trail { is_stuck_arrival(conversation, waiting) }

    for position in 0..conversation.lines[situation.line].replies.size {
      if is_followed[situation.line][position] { continue }
      next = situation.choose(conversation, position) else continue
      proof arrival_extends(conversation, situation, next)
      proof finish_extends(conversation, situation, next)
      is_found[next.line] = true
      is_followed[situation.line][position] = true
      trail.push(situation)
      trail.push(next)
      break
    }
  }
}

// Lines where the same combinations can finish share their searches. A line that has no route to an
// ending needs none, and nor does one where every combination can finish.
fn group_lines(finishing: [Diagram], has_route: [Bool]) -> Map<Diagram, List<Size>> {
  claim every _, group in result { group.size > 0 }
  claim every set, group in result {
    every line in group {
      line < finishing.size and finishing[line] == set and is_on(has_route, line)
    }
  }

  claim every line, set in finishing {
    if is_on(has_route, line) and set != full { result.has(set) and result[set].has(line) }
  }

  var groups = Map<Diagram, List<Size>>()
  for line, set in finishing {
    if has_route[line] and set != full { groups.get_or_insert(set, []).push(line) }
  }

  groups
}

// What the searches for stuck players have come to so far.
type Progress {
  is_found: List<Bool>,
  is_followed: List<List<Bool>>,  // for `play_on`
  shortest: Walkthrough? = none,
  fewest_replies: List<Int>,  // No play arrives at a line in fewer.
  scouts: Scouts,
}

// Whether a play of this many replies would be the shortest yet.
fn Progress.would_gain(self, replies: Int) -> Bool {
  not (@shortest is some(best) and best.choices.size <= replies)
}

// A line that's marked needs no search, unless that could give a shorter walkthrough.
fn Progress.needs_search(self, line: Size, fewest: Int) -> Bool {
  not @is_found[line] or @would_gain(max(fewest, @fewest_replies[line]))
}

// Finds the lines of a group where a player can get stuck, and any shorter play to one. Every play
// is an attempt, so a flag is only heeded once a shortest attempt has broken a test of it.
fn Progress.settle(
  edit self,
  edit diagrams: Diagrams,
  conversation: Conversation,
  sources: [List<Source>],
  finishing: [Diagram],
  group: [Size],
) {
  proved require are_sources(conversation, diagrams.stages, sources)
  proved require are_exact(conversation, diagrams, finishing) and @is_sound(conversation)
  proved require group.size > 0 and every line in group {
    line < finishing.size and finishing[line] == finishing[group[0]]
  }

  claim if succeeds {
    diagrams.extends(old diagrams) and @is_sound(conversation) and @follows(old self, group)
  }

  claim if succeeds {
    every line in group { @has_settled(conversation, line) }
  }

  proof arrivals_fit(conversation)
  stuck = diagrams.complement(finishing[group[0]])
  spec first = diagrams
  var lines = copy group, is_heeded = List.filled(conversation.flags.size, false)
  var fewest = 0  // No play arrives stuck at one of `lines` in fewer replies.
  loop {
    invariant diagrams.extends(first) and @is_sound(conversation) and @follows(old self, group)
    invariant every line in lines { group.has(line) }
    invariant every line in group { lines.has(line) or @has_settled(conversation, line) }

    lines.retain(line => @needs_search(line, fewest))
    attempt =
      find_attempt(edit diagrams, conversation, sources, lines, stuck, is_heeded) else return
    play = attempt.play
    fewest = max(fewest, play.choices.size)
    if not attempt.broken.is_empty() {
      @scouts.send(edit @is_found, edit lines, conversation, diagrams, finishing, stuck, play)
      if lines.has(play.end.line) and @needs_search(play.end.line, fewest) {
        for flag in attempt.broken { is_heeded[flag] = true }
      }

      continue
    }

    if not (play.can_be_played(conversation)
        and lines.has(play.end.line)
        and diagrams.has(stuck, play.end.on)) {
      panic("an attempt that breaks no test is a play to its goal")
    }

    play_on(edit @is_found, edit @is_followed, conversation, play.end)
    if @would_gain(play.choices.size) { @shortest = play }
    is_heeded.fill(false)
  }
}

// Only the lines that have a route to an ending are marked. Fails if that takes too many steps.
pub fn find_stuck(conversation: Conversation, has_route: [Bool], max_steps: Size) -> Findings {
  require has_route.size == conversation.lines.size
  claim if succeeds { are_right(conversation, has_route, result) }

  stages = Stages(conversation)
  var diagrams = Diagrams(rank_flags(conversation), stages.of_flags, max_steps)
  sources = find_sources(conversation, stages)
  finishing = find_can_finish(edit diagrams, conversation, sources)
  var progress = Progress {
    is_found: List.filled(has_route.size, false),
    is_followed: conversation.lines.map(line => List.filled(line.replies.size, false)),
    fewest_replies: distances.find_lower_bounds(conversation),
    scouts: Scouts(stages.of_lines, max_steps),
  }

  groups = group_lines(finishing, has_route)
  spec first = diagrams
  for _, group in groups {
    invariant diagrams.extends(first) and progress.is_sound(conversation)
    invariant if progress.shortest is some(play) { is_on(has_route, play.end.line) }
    invariant every line in 0..has_route.size {
      if has_route[line] {
        progress.has_settled(conversation, line) or _rest.has(finishing[line])
      }
    }

    progress.settle(edit diagrams, conversation, sources, finishing, group)
  }

  can_get_stuck =
    List.filled_by(has_route.size, line => progress.is_found[line] and has_route[line])
  Findings { can_get_stuck, walkthrough: progress.shortest }
}
