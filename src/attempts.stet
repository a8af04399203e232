// Looks for a shortest way from the start to a goal, by stepping back from the goal one reply at a
// time. Only the tests of the heeded flags count, so what it finds is an attempt at a play. Every
// play is an attempt, so if there's no attempt then there's no play.
part proofs/attempts

import ./backward {
  Source, are_closed, are_sets, are_sources, covers, followed_stays, is_followed_back, is_outside,
  plays_go_on, step_back,
}
import ./conversation { Conversation }
import ./diagrams { Diagram, Diagrams, Setting, empty }
import ./plays { Situation, Walkthrough, can_arrive, holds_on_arrival, is_start, start_arrives }

// The sets that grew when a search went one more reply back, by their lines.
type Layer = Map<Size, Diagram>

// A play that obeys the tests of the heeded flags, and the other flags whose tests it breaks.
pub data Attempt { walkthrough: Walkthrough, broken: List<Size> }

// Plays from a situation in the last layer to one in the first, and breaks as few tests as it can
// at each step.
fn walk(
  diagrams: Diagrams,
  conversation: Conversation,
  layers: [Layer],
  starts_on: [Bool],
  is_heeded: [Bool],
) -> Attempt {
  var at = Situation { line: 0, on: starts_on }, choices = List<Size>(), broken = List<Size>()
  for layer in reverse layers[..layers.size - 1] {
    var ways = List<(Size, Situation, List<Size>)>()
    for position, reply in conversation.lines[at.line].replies {
      :line(to) = reply.target else continue
      set = layer.get(to) else continue
      flags = reply.terms.filter(term => not plays.allows(term, at.on)).map(term => term.flag)
      if flags.any(flag => is_heeded[flag]) { continue }
      on = plays.flags_after(reply, at.on)
      if diagrams.has(set, on) { ways.push((position, Situation { line: to, on }, flags)) }
    }

    (position, next, flags) =
      ways.min_by(way => way.2.size) else panic("a reply leads to the next layer")
    choices.push(position)
    broken.extend(flags)
    at = next
  }

  Attempt { walkthrough: Walkthrough { starts_on, choices, end: at }, broken }
}

// One of the shortest attempts that arrive at one of the lines with its flags in `goal`, if any
// does.
pub fn find_attempt(
  edit diagrams: Diagrams,
  conversation: Conversation,
  sources: [List<Source>],
  lines: [Size],
  goal: Diagram,
  is_heeded: [Bool],
) -> Attempt? {
  proved require are_sources(conversation, diagrams.flag_stages, sources)
    and is_heeded.size == conversation.flags.size
  proved require diagrams.knows(goal)
  claim if succeeds { diagrams.extends(old diagrams) }
  claim if succeeds and result is none { never_arrives(conversation, diagrams, lines, goal) }

  at_start = Setting.off_after(0)
  var sets = List.filled(conversation.lines.size, empty), layer = Layer(), layers = List<Layer>()
  for at, line in lines {
    invariant sets.size == conversation.lines.size
    invariant lists_sets(layer, List.filled(sets.size, empty), sets)
    invariant every done in lines[..at] { done < sets.size and sets[done] == goal }

    sets[line] = goal
    layer[line] = goal
  }

  while not layer.is_empty() {
    invariant diagrams.extends(old diagrams) and are_sets(conversation, diagrams, sets)
    invariant have_goal(diagrams, sets, lines, goal)
    invariant every line, set in layer { line < sets.size and sets[line] == set }
    invariant every line in 0..sets.size {
      layer.has(line) or is_followed_back(conversation, diagrams, sets, line, sets[line])
    }

    invariant layer.has(0) or have_no_start(conversation, diagrams, sets)

    layers.push(layer)
    spec (earlier, earlier_sets) = (diagrams, sets)
    starts = diagrams.restrict(sets[0], at_start)
    if starts != empty {
      return walk(diagrams, conversation, layers, diagrams.pick(starts), is_heeded)
    }

    prove every start: Situation {
      if is_start(conversation, start) { not covers(earlier, sets, start) }
    } by {
      prove at_start.turns(diagrams.flag_stages, start.on, start.on)
    }

    var next = Layer()
    for to, after in layer {
      invariant lists_sets(next, earlier_sets, sets)
      invariant every line in 0..sets.size {
        _rest.has(line) or is_followed_back(conversation, diagrams, sets, line, earlier_sets[line])
      }

      spec (latest, latest_sets) = (diagrams, sets)
      grown = step_back(edit diagrams, edit sets, conversation, sources, to, after, is_heeded)
      proof followed_stays(conversation, latest, latest_sets, diagrams, sets)
      for at, line in grown {
        invariant every other, set in next {
          other < sets.size and (sets[other] == set or grown[at..].has(other))
        }

        invariant every other in 0..sets.size {
          next.has(other) or grown[at..].has(other) or sets[other] == earlier_sets[other]
        }

        next[line] = sets[line]
      }
    }

    layer = next
  }

  proof no_play_is_covered(conversation, diagrams, sets)
  none
}
