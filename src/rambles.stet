// Plays a conversation as a thorough player would, who tries every reply and takes one back when
// there's nothing left to try. That may miss a line, but it doesn't matter how many questions have
// to be asked on the way there.
import ./budgets { Effort }
import ./conversation { Conversation, Reply }
import ./plays { Situation, arrival_extends, can_arrive, is_offered, keeps_marks }

// The line of a reply that was chosen, and what the flags in its terms were before.
data Step { line: Size, flags: List<(Size, Bool)> }

// A play that can be taken back. There may be thousands of flags, so they're changed in place.
type Trail {
  here: Situation,
  steps: List<Step> = [],
  before: ProofOnly<List<Situation>> = proof_only([]),  // where each step was taken
}
  claim @before.size == @steps.size
  claim every at, step in @steps {
    undoes(step, if at + 1 < @steps.size { @before[at + 1] } else { @here }, @before[at])
  }

fn Trail.choose(edit self, conversation: Conversation, position: Size) {
  proved require @is_real(conversation)
  claim @is_real(conversation)

  reply = conversation.lines[@here.line].replies[position]
  :line(to) = reply.target else panic("a ramble doesn't end the conversation")
  if not is_offered(reply, @here.on) { panic("a ramble chooses only offered replies") }

  flags = reply.terms.map(term => (term.flag, @here.on[term.flag]))
  spec from = @here
  @steps.push(Step { line: @here.line, flags })
  @before = proof_only(@before + [from])
  @here.line = to
  plays.apply(reply, edit @here.on)
  proof arrival_extends(conversation, from, @here)
}

// Returns false at the start of the play.
fn Trail.take_back(edit self) -> Bool {
  claim every conversation: Conversation {
    if (old self).is_real(conversation) { @is_real(conversation) }
  }

  step = @steps.pop() else return false
  spec earlier = @before[@before.size - 1]
  @before = proof_only(@before[..@before.size - 1])
  @here.line = step.line
  for at, (flag, was_on) in step.flags {
    invariant undoes(Step { line: step.line, flags: step.flags[at..] }, @here, earlier)

    @here.on[flag] = was_on
  }

  prove @here == earlier
  true
}

// Whether the reply is offered, and leads to another situation.
fn leads_on(reply: Reply, here: Situation) -> Bool {
  :line(to) = reply.target else return false
  is_offered(reply, here.on)
    and (to != here.line or reply.terms.any(term => term.verb.makes == not here.on[term.flag]))
}

// The position of the reply to try next, of those that haven't been tried in this round.
fn pick(replies: [Reply], here: Situation, tried_in: [Size], round: Size, delays: [Size]) -> Size? {
  var best: (Size, Size, Size)? = none
  for position, reply in replies {
    if tried_in[position] == round or not leads_on(reply, here) { continue }
    var delay = Size(0)
    for term in reply.terms {
      if term.verb.makes == true { delay = max(delay, delays[term.flag]) }
    }

    rank = (delay, tried_in[position], position)
    if not (best is some(other) and other < rank) { best = rank }
  }

  best?.2
}

// Marks the lines at which it arrives in a situation that's wanted. A reply that turns on a flag is
// put off until those with shorter `delays` have been tried.
pub fn ramble(
  edit is_found: List<Bool>,
  edit effort: Effort,
  conversation: Conversation,
  line_stages: [Size],
  start: Situation,
  delays: [Size],
  is_wanted: fn(Situation) -> Bool,
) {
  proved require can_arrive(conversation, start)
  claim keeps_marks(old is_found, is_found)
  claim every line in 0..is_found.size {
    if is_found[line] and not (old is_found)[line] {
      any here: Situation {
        here.line == line and can_arrive(conversation, here) and is_wanted(here)
      }
    }
  }

  effort.spend(line_stages.size + delays.size)

  // When a flag is first turned on, the replies of that stage are tried again in a new round.
  var rounds = List.filled((line_stages.max() else 0) + 1, Size(1)), has_been_on = copy start.on
  var tried_in = conversation.lines.map(line => List.filled(line.replies.size, Size(0)))
  var trail = Trail { here: start }
  loop {
    invariant trail.is_real(conversation)

    line = trail.here.line
    replies = conversation.lines[line].replies
    effort.spend(replies.sum(reply => 1 + reply.terms.size))
    round = rounds[line_stages[line]]
    position = pick(replies, trail.here, tried_in[line], round, delays) else {
      if trail.take_back() { continue }
      return
    }

    tried_in[line][position] = round
    trail.choose(conversation, position)
    here = trail.here
    if not is_found[here.line] and is_wanted(here) { is_found[here.line] = true }
    for term in replies[position].terms {
      if here.on[term.flag] and not has_been_on[term.flag] {
        has_been_on[term.flag] = true
        rounds[line_stages[here.line]] += 1
      }
    }
  }
}

// The terms that the claims are written in.

spec fn Trail.is_real(self, conversation: Conversation) -> Bool {
  can_arrive(conversation, @here) and every earlier in @before { can_arrive(conversation, earlier) }
}

spec fn undoes(step: Step, after: Situation, before: Situation) -> Bool {
  step.line == before.line
    and after.on.size == before.on.size
    and (every saved in step.flags { saved.0 < before.on.size and saved.1 == before.on[saved.0] })
    and every flag in 0..before.on.size {
      after.on[flag] == before.on[flag] or any saved in step.flags { saved.0 == flag }
    }
}
