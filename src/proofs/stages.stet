// Why no play has a flag on before its stage.
part of stages

spec fn is_in_order(of_lines: [Size], of_flags: [Size], from: Int, reply: Reply) -> Bool {
  if reply.target is :line(to) {
    0 <= from < of_lines.size
      and to < of_lines.size
      and of_lines[from] <= of_lines[to]
      and every term in reply.terms {
        if term.verb.makes == true {
          term.flag < of_flags.size and of_flags[term.flag] <= of_lines[to]
        }
      }
  }
}

proof fn replies_keep_to_stages(conversation: Conversation, of_lines: [Size], of_flags: [Size]) {
  require of_lines.size == conversation.lines.size, are_given_first(conversation, of_flags)
  require every from, line in conversation.lines {
    every reply in line.replies { is_in_order(of_lines, of_flags, from, reply) }
  }

  claim every situation: Situation {
    if can_arrive(conversation, situation) { keeps_to(of_lines, of_flags, situation) }
  }

  holds_on_arrival(conversation, situation => keeps_to(of_lines, of_flags, situation))
}
