// Conversations for tests, and slow searches that are written straight from the definitions.
import ./conversation { Conversation, Line, Reply }

// Makes a conversation from the lines that each line's replies go to. -1 stands for END.
pub fn linked(targets: [List<Int>]) -> Conversation {
  lines = List.filled_by(targets.size, at => Line {
    name: "n{at}",
    speaker: "Speaker",
    text: "Line {at}.",
    replies: List.filled_by(targets[at].size, position => {
      to = targets[at][position]
      Reply { text: "Reply {at}/{position}.", target: if to < 0 { :end } else { :line(to) } }
    }),
  })

  Conversation { title: "Sample", lines }
}

// Turns any generated numbers into a conversation.
pub fn tangled(picks: [List<u8>]) -> Conversation {
  if picks.is_empty() { return linked([[]]) }
  linked(picks.map(replies => replies.map(pick => Int(pick) % (picks.size + 1) - 1)))
}

// The lines that are on some route from `start` that stays off the line `avoided`.
pub fn reached(conversation: Conversation, start: Int, avoided: Int = -1) -> List<Int> {
  var found: List<Int> = if start == avoided { [] } else { [start] }, done = 0
  while done < found.size {
    for reply in conversation.lines[found[done]].replies {
      if reply.target is :line(to) and to != avoided { found.push_unique(to) }
    }

    done += 1
  }

  found
}

pub fn has_ending(conversation: Conversation, lines: [Int]) -> Bool {
  lines.any(at => {
    replies = conversation.lines[at].replies
    replies.size == 0 or replies.any(reply => reply.target == :end)
  })
}
