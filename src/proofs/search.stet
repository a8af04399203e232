// What stays true of the marks and the walkthrough as the search goes on.
part of search

spec fn Progress.is_sound(self, conversation: Conversation) -> Bool {
  @is_found.size == conversation.lines.size
    and are_stuck_lines(conversation, @is_found)
    and if @shortest is some(walkthrough) {
      is_true_at(@is_found, walkthrough.end.line) and not can_finish(conversation, walkthrough.end)
    }
}

// Whether a line is marked if it should be, and then there's a walkthrough.
spec fn Progress.has_settled(self, conversation: Conversation, line: Int) -> Bool {
  if arrives_stuck(conversation, line) { is_true_at(@is_found, line) and @shortest is not none }
}

// Whether nothing has been lost, and any new walkthrough ends at one of these lines.
spec fn Progress.follows(self, before: Progress, lines: [Size]) -> Bool {
  keeps_marks(before.is_found, @is_found)
    and (@shortest == before.shortest
      or @shortest is some(walkthrough) and lines.has(walkthrough.end.line))
}
