// A conversation, as lines that are joined by the player's replies.

// A line is known by its position in its conversation.
pub type Target = line(Size) | end

// The text is empty if the conversation moves on without a word from the player.
pub data Reply { text: Text, target: Target }

pub data Line { name: Text, speaker: Text, text: Text, replies: List<Reply> }

// Every route starts at the first line.
pub data Conversation { title: Text, lines: List<Line> }
  where lines.size > 0, lines.all(line => line.replies.all(reply => reply.stays_below(lines.size)))

fn Reply.stays_below(self, line_count: Int) -> Bool {
  match @target {
    :line(to) => to < line_count
    :end => true
  }
}
