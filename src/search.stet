// Steers the search for the lines where a player can get stuck. This is how its modules fit
// together.
//
// Plays can reach far too many situations to list, so the search keeps a set of flag combinations
// for each line (diagrams.stet), and works backward from those a reply at a time (backward.stet). A
// flag that doesn't bear on a set never comes into it.
//
// 1. finishes.stet works back from the endings, to find the combinations that can finish at each
//    line. With any other, a player there is stuck. That leaves the question of whether a play
//    ever arrives with one.
// 2. attempts.stet works back from those stuck combinations to the start. At first it heeds no
//    reply's tests, so it finds a shortest attempt, which may choose replies that aren't offered.
// 3. `Progress.settle` judges the attempt. If there's none, no player gets stuck at those lines. If
//    it breaks no test, it's a play, so its line is marked, and the shortest such play is the
//    walkthrough. Otherwise step 2 is done again, heeding the flags whose tests it broke.
//
// Given enough steps, that alone would find the right marks and a shortest walkthrough. The rest is
// only there for speed:
//
// - `rank_flags` orders the flags so that diagrams stay small.
// - stages.stet finds the flags that can't be on yet at a line, which its set then leaves out.
// - `group_lines` lets lines that have the same stuck combinations share their attempts.
// - `play_on` marks the lines that a stuck player can go on to.
// - distances.stet spares a marked line its attempts, if it's too far off for the walkthrough.
// - scouts.stet tries to settle a broken attempt's line before any more flags are heeded. It sends
//   a ramble (rambles.stet), which plays forward and can only mark lines, and then surveys
//   (surveys.stet), which can only rule lines out.
//
// A user can still notice a change to those, since they decide which conversations are settled
// within the limits of budgets.stet, and which of several shortest plays is shown. If the diagrams
// run out of steps, all that was found is dropped, and conditions.stet tries census.stet instead.
part proofs/search

import ./attempts { find_attempt }
import ./backward { Source, are_sources, arrivals_fit, find_sources }
import ./budgets { Budgets }
import ./conversation { Conversation, Reply }
import ./diagrams { Diagram, Diagrams, full }
import ./distances
import ./finishes { are_exact, find_can_finish }
import ./plays {
  Findings, Situation, Walkthrough, are_right, are_stuck_lines, arrival_extends, arrives_stuck,
  can_finish, finish_extends, is_stuck_arrival, is_true_at, keeps_marks,
}
import ./scouts { Scouts }
import ./stages { Stages }

// Diagrams stay small if flags that change together are asked about together. So a flag is ranked
// by the first reply that changes it, and a menu's question counts as coming just before its
// answer.
fn rank_flags(conversation: Conversation) -> List<Size> {
  var replies = List<(Size, Reply)>()
  for from, line in conversation.lines {
    for reply in line.replies {
      replies.push((if reply.target is :line(to) { max(from, to) } else { from }, reply))
    }
  }

  terms = replies.sorted_by(it => it.0).flat_map(it => it.1.terms)
  var ranks = List.filled_by(conversation.flags.size, flag => Size(terms.size + flag))
  for rank, term in reverse terms { ranks[term.flag] = rank }
  for rank, term in reverse terms {
    if term.verb.makes is not none { ranks[term.flag] = rank }
  }

  ranks
}

// A player who's stuck stays stuck, so playing on finds more lines without a search for each. Each
// reply is followed once in all.
fn play_on(
  edit is_found: List<Bool>,
  edit is_followed: List<List<Bool>>,
  conversation: Conversation,
  stuck: Situation,
) {
  proved require is_stuck_arrival(conversation, stuck) and are_stuck_lines(conversation, is_found)
  claim are_stuck_lines(conversation, is_found) and is_true_at(is_found, stuck.line)
  claim keeps_marks(old is_found, is_found)

  is_found[stuck.line] = true
  var trail: List<Situation> = [stuck]
  while trail.pop() is some(situation) {
    invariant every waiting in trail { is_stuck_arrival(conversation, waiting) }

    for position in 0..conversation.lines[situation.line].replies.size {
      if is_followed[situation.line][position] { continue }
      next = situation.choose(conversation, position) else continue
      proof arrival_extends(conversation, situation, next)
      proof finish_extends(conversation, situation, next)
      is_found[next.line] = true
      is_followed[situation.line][position] = true
      trail.push(situation)
      trail.push(next)
      break
    }
  }
}

// Lines where the same combinations can finish share their searches. A line that has no route to an
// ending needs none, and nor does one where every combination can finish.
fn group_lines(finishing: [Diagram], has_route: [Bool]) -> Map<Diagram, List<Size>> {
  claim every _, group in result { group.size > 0 }
  claim every set, group in result {
    every line in group {
      line < finishing.size and finishing[line] == set and is_true_at(has_route, line)
    }
  }

  claim every line, set in finishing {
    if is_true_at(has_route, line) and set != full { result.has(set) and result[set].has(line) }
  }

  var groups = Map<Diagram, List<Size>>()
  for line, set in finishing {
    if has_route[line] and set != full { groups.get_or_insert(set, []).push(line) }
  }

  groups
}

// What the searches for stuck players have come to so far.
type Progress {
  is_found: List<Bool>,
  is_followed: List<List<Bool>>,  // for `play_on`
  shortest: Walkthrough? = none,
  fewest_replies: List<Int>,  // No play arrives at a line in fewer.
  scouts: Scouts,
}

// Whether a play of this many replies would be the shortest yet.
fn Progress.would_gain(self, replies: Int) -> Bool {
  not (@shortest is some(best) and best.choices.size <= replies)
}

// A line that's marked needs no search, unless that could give a shorter walkthrough.
fn Progress.needs_search(self, line: Size, fewest: Int) -> Bool {
  not @is_found[line] or @would_gain(max(fewest, @fewest_replies[line]))
}

// Finds the lines of a group where a player can get stuck, and any shorter play to one. Every play
// is an attempt, so a flag is only heeded once a shortest attempt has broken a test of it.
fn Progress.settle(
  edit self,
  edit diagrams: Diagrams,
  conversation: Conversation,
  sources: [List<Source>],
  finishing: [Diagram],
  group: [Size],
) {
  proved require are_sources(conversation, diagrams.flag_stages, sources)
  proved require are_exact(conversation, diagrams, finishing) and @is_sound(conversation)
  proved require group.size > 0 and every line in group {
    line < finishing.size and finishing[line] == finishing[group[0]]
  }

  claim if succeeds {
    diagrams.extends(old diagrams) and @is_sound(conversation) and @follows(old self, group)
  }

  claim if succeeds {
    every line in group { @has_settled(conversation, line) }
  }

  proof arrivals_fit(conversation)
  stuck = diagrams.complement(finishing[group[0]])
  spec first = diagrams
  var lines = copy group, is_heeded = List.filled(conversation.flags.size, false)
  var fewest = 0  // No play arrives stuck at one of `lines` in fewer replies.
  loop {
    invariant diagrams.extends(first) and @is_sound(conversation) and @follows(old self, group)
    invariant every line in lines { group.has(line) }
    invariant every line in group { lines.has(line) or @has_settled(conversation, line) }

    lines.retain(line => @needs_search(line, fewest))
    attempt =
      find_attempt(edit diagrams, conversation, sources, lines, stuck, is_heeded) else return
    walkthrough = attempt.walkthrough
    fewest = max(fewest, walkthrough.choices.size)
    if not attempt.broken.is_empty() {
      @scouts.send(edit @is_found, edit lines, conversation, diagrams, finishing, stuck, attempt)
      if lines.has(walkthrough.end.line) and @needs_search(walkthrough.end.line, fewest) {
        for flag in attempt.broken { is_heeded[flag] = true }
      }

      continue
    }

    if not (walkthrough.can_be_played(conversation)
        and lines.has(walkthrough.end.line)
        and diagrams.has(stuck, walkthrough.end.on)) {
      panic("an attempt that breaks no test is a play to its goal")
    }

    play_on(edit @is_found, edit @is_followed, conversation, walkthrough.end)
    if @would_gain(walkthrough.choices.size) { @shortest = walkthrough }
    is_heeded.fill(false)
  }
}

// Only the lines that have a route to an ending are marked. Fails if that takes too many steps.
pub fn find_stuck(conversation: Conversation, has_route: [Bool], budgets: Budgets) -> Findings {
  require has_route.size == conversation.lines.size
  claim if succeeds { are_right(conversation, has_route, result) }

  stages = Stages(conversation)
  var diagrams = Diagrams(rank_flags(conversation), stages.of_flags, budgets)
  sources = find_sources(conversation, stages)
  finishing = find_can_finish(edit diagrams, conversation, sources)
  var progress = Progress {
    is_found: List.filled(has_route.size, false),
    is_followed: conversation.lines.map(line => List.filled(line.replies.size, false)),
    fewest_replies: distances.find_lower_bounds(conversation),
    scouts: Scouts(stages.of_lines, budgets),
  }

  groups = group_lines(finishing, has_route)
  spec first = diagrams
  for _, group in groups {
    invariant diagrams.extends(first) and progress.is_sound(conversation)
    invariant if progress.shortest is some(walkthrough) {
      is_true_at(has_route, walkthrough.end.line)
    }

    invariant every line in 0..has_route.size {
      if has_route[line] {
        progress.has_settled(conversation, line) or _rest.has(finishing[line])
      }
    }

    progress.settle(edit diagrams, conversation, sources, finishing, group)
  }

  can_get_stuck =
    List.filled_by(has_route.size, line => progress.is_found[line] and has_route[line])
  Findings { can_get_stuck, walkthrough: progress.shortest }
}
