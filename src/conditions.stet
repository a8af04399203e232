// Follows a conversation's terms, to find where a player can get stuck.
part proofs/conditions

import ./budgets { Budgets }
import ./census
import ./conversation { Conversation, Route }
import ./plays {
  Findings, Play, Situation, are_right, arrives_stuck, can_finish, describes, ending_finishes,
  finish_extends,
}
import ./search
import ./traps { Fate, has_way_out }

pub data Limits {
  budgets: Budgets = Budgets(25_000_000),  // for the search, which uses them up in a few seconds
  situations: Size = 1_000_000,            // for the census
}

pub type Verdict = no_terms | not_checked | checked(Findings)

// The search that search.stet describes usually settles a conversation, however many situations its
// plays reach. If it runs out of steps, they may still reach few enough for a census to list.
fn find_stuck(conversation: Conversation, has_route: [Bool], limits: Limits) -> Findings? {
  claim if result is some(findings) { are_right(conversation, has_route, findings) }

  search.find_stuck(conversation, has_route, limits.budgets) catch _ {
    census.find_stuck(conversation, has_route, limits.situations) catch _ { return none }
  }
}

pub fn check(conversation: Conversation, fates: [Fate], limits: Limits) -> Verdict {
  proved require fates.size == conversation.lines.size
  proved require every line, fate in fates { (fate is :can_end) == has_way_out(conversation, line) }
  claim result.is_true_of(conversation)
  claim (result is :no_terms) == not conversation.has_terms()

  if not conversation.has_terms() {
    proof only_terms_get_players_stuck(conversation)
    return :no_terms
  }

  has_route = fates.map(fate => fate is :can_end)
  findings = find_stuck(conversation, has_route, limits) else return :not_checked
  if findings.walkthrough is some(walkthrough) and not walkthrough.can_be_played(conversation) {
    panic("the walkthrough can be played")
  }

  :checked(findings)
}

pub fn Verdict.can_get_stuck(self, line: Size) -> Bool {
  self is :checked(findings) and findings.can_get_stuck[line]
}

pub fn Verdict.marks_any_line(self) -> Bool {
  self is :checked(findings) and findings.can_get_stuck.has(true)
}

// How the summary ends.
pub fn Verdict.summary(self) -> Text {
  match self {
    :no_terms => ""
    :not_checked => ", conditions not checked"
    :checked(findings) =>
      ", {findings.can_get_stuck.count(it => it).with_commas()} where a player can get stuck"
  }
}

// The terms that the claims are written in.

pub spec fn should_be_marked(conversation: Conversation, line: Int) -> Bool {
  has_way_out(conversation, line) and arrives_stuck(conversation, line)
}

pub spec fn Verdict.is_true_of(self, conversation: Conversation) -> Bool {
  match self {
    :no_terms => every line in 0..conversation.lines.size {
      not should_be_marked(conversation, line)
    }
    :not_checked => true
    :checked(findings) => findings.can_get_stuck.size == conversation.lines.size
      and (every line, is_marked in findings.can_get_stuck {
        is_marked == should_be_marked(conversation, line)
      })
      and match findings.walkthrough {
        some(walkthrough) => (any play: Play { describes(conversation, walkthrough, play) })
          and not can_finish(conversation, walkthrough.end)
          and should_be_marked(conversation, walkthrough.end.line)
        none => not findings.can_get_stuck.has(true)
      }
  }
}
