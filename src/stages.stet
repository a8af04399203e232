// Divides a conversation into stages that a player can't go back through. A flag is off until the
// first stage in which a reply can have turned it on, so it bears on no trap before that.
part proofs/stages

import graph
import ./conversation { Conversation, Reply }
import ./plays { Situation, can_arrive, holds_on_arrival }

// Lines are in stages from 1, and the given flags have stage 0.
pub data Stages { of_lines: List<Size>, of_flags: List<Size> }

// Lines that reach each other share a stage, and a new one begins only where a flag is turned on.
fn number_lines(conversation: Conversation) -> List<Size> {
  claim every stage in result { stage > 0 }

  links = graph.Graph.of_lists(conversation.lines.map(line => line.next_lines()))
  groups = links.strongly_connected_components()
  var is_new = List.filled(groups.count, false)
  for line in conversation.lines {
    for reply in line.replies {
      :line(to) = reply.target else continue
      if reply.terms.any(term => term.verb.makes == true) { is_new[groups.labels[to]] = true }
    }
  }

  // A reply never leads to a group with a higher number.
  var of_groups = List.filled(groups.count, Size(1)), stage = Size(1)
  for group in reverse 0..groups.count {
    if is_new[group] { stage += 1 }
    of_groups[group] = stage
  }

  groups.labels.map(group => of_groups[group])
}

pub fn Stages.new(conversation: Conversation) -> Stages {
  claim result.are_true_of(conversation)

  of_lines = number_lines(conversation)
  if of_lines.size != conversation.lines.size { panic("each line has a stage") }
  var of_flags = List.filled_by(conversation.flags.size, flag => {
    if flag < conversation.given_count { Size(0) } else { Size.largest() }
  })

  for from, line in conversation.lines {
    for reply in line.replies {
      :line(to) = reply.target else continue
      if of_lines[to] < of_lines[from] { panic("no reply leads to an earlier stage") }
      for term in reply.terms {
        if term.verb.makes == true { of_flags[term.flag] = min(of_flags[term.flag], of_lines[to]) }
      }
    }
  }

  proof replies_keep_to_stages(conversation, of_lines, of_flags)
  Stages { of_lines, of_flags }
}

// The terms that the claims are written in.

// Whether all the flags of later stages than this are off.
pub spec fn is_at_stage(on: [Bool], of_flags: [Size], stage: Size) -> Bool {
  on.size == of_flags.size and every flag, own in of_flags {
    if on[flag] { own <= stage }
  }
}

pub spec fn are_given_first(conversation: Conversation, of_flags: [Size]) -> Bool {
  of_flags.size == conversation.flags.size
    and every flag, stage in of_flags { (stage == 0) == (flag < conversation.given_count) }
}

pub spec fn Stages.are_true_of(self, conversation: Conversation) -> Bool {
  @of_lines.size == conversation.lines.size
    and are_given_first(conversation, @of_flags)
    and every situation: Situation {
      if can_arrive(conversation, situation) { keeps_to(@of_lines, @of_flags, situation) }
    }
}

spec fn keeps_to(of_lines: [Size], of_flags: [Size], situation: Situation) -> Bool {
  situation.line < of_lines.size and is_at_stage(situation.on, of_flags, of_lines[situation.line])
}
