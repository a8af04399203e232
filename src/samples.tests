// Conversations for tests, and slow searches that are written straight from the definitions.
import ./conversation { Conversation, Line, Reply }
import ./model { Script, State }
import ./parser { parse }
import ./plays { Findings }

// Makes a conversation from the lines that each line's replies go to. -1 stands for END.
pub fn linked(targets: [List<Int>]) -> Conversation {
  lines = List.filled_by(targets.size, at => Line {
    name: "n{at}",
    speaker: "Speaker",
    text: "Line {at}.",
    replies: List.filled_by(targets[at].size, position => {
      to = targets[at][position]
      Reply { text: "Reply {at}/{position}.", target: if to < 0 { :end } else { :line(to) } }
    }),
  })

  Conversation { title: "Sample", lines }
}

// Turns any generated numbers into a conversation.
pub fn tangled(picks: [List<u8>]) -> Conversation {
  if picks.is_empty() { return linked([[]]) }
  linked(picks.map(replies => replies.map(pick => Int(pick) % (picks.size + 1) - 1)))
}

// The lines that are on some route from `start` that stays off the line `avoided`.
pub fn reached(conversation: Conversation, start: Int, avoided: Int = -1) -> List<Int> {
  var found: List<Int> = if start == avoided { [] } else { [start] }, done = 0
  while done < found.size {
    for reply in conversation.lines[found[done]].replies {
      if reply.target is :line(to) and to != avoided { found.push_unique(to) }
    }

    done += 1
  }

  found
}

pub fn has_ending(conversation: Conversation, lines: [Int]) -> Bool {
  lines.any(at => {
    replies = conversation.lines[at].replies
    replies.size == 0 or replies.any(reply => reply.target == :end)
  })
}

// Whether the conversation can end, but not without this line.
pub fn is_unavoidable(conversation: Conversation, line: Int) -> Bool {
  has_ending(conversation, reached(conversation, 0))
    and not has_ending(conversation, reached(conversation, 0, avoided: line))
}

// For each line that has routes to it, the last other line that's on all of them. That's the one
// that's behind all the others.
pub fn last_on_every_route(conversation: Conversation) -> List<Int?> {
  count = conversation.lines.size
  playable = reached(conversation, 0)
  without = List.filled_by(count, line => reached(conversation, 0, avoided: line))
  List.filled_by(count, line => {
    if not playable.has(line) { return none }
    on_every_route = playable.filter(other => other != line and not without[other].has(line))
    on_every_route.first_where(it => on_every_route.all(other => not without[other].has(it)))
  })
}

// One of the conversations of `count` lines in which each line has any set of replies, to the other
// lines and to END. They're numbered from 0 up to 2 to the power of `count * count`.
pub fn numbered(count: Size, number: Int) -> Conversation {
  linked(List.filled_by(count, from => {
    var targets = List<Int>()
    for to in 0..count {
      if (number >> (from * count + to)) % 2 == 1 {
        targets.push(if to == from { -1 } else { to })
      }
    }

    targets
  }))
}

// Checks what a search finds in a script against the slow player.
pub fn check_search<E>(script: Script, search: fn(Conversation, [Bool]) -> Findings fails E) {
  read = parse(script.source())
  found = search(read, List.filled_by(script.lines.size, line => script.has_route(line)))
  script.check(found.can_get_stuck, found.walkthrough.map(walkthrough => {
    var on = List<Text>()
    for flag, is_on in walkthrough.starts_on {
      if is_on { on.push(read.flags[flag]) }
    }

    (
      State { line: 0, on: on.sorted() },
      walkthrough.choices.map(it => Int(it)),
      Int(walkthrough.end.line),
    )
  }))
}
