// Follows a conversation's terms, to find where a player can get stuck.
import ./census
import ./conversation { Conversation }
import ./plays { Findings }
import ./traps { Fate }

const max_situations = 1_000_000

pub type Verdict = no_terms | not_checked | checked(Findings)

pub fn check(conversation: Conversation, fates: [Fate]) -> Verdict {
  if not conversation.has_terms() { return :no_terms }

  has_route = fates.map(fate => fate is :can_end)
  findings = census.find_stuck(conversation, has_route, max_situations) catch _ {
    return :not_checked
  }

  if findings.walkthrough is some(play) and not play.can_be_played(conversation) {
    panic("the walkthrough can be played")
  }

  :checked(findings)
}

pub fn Verdict.can_get_stuck(self, line: Size) -> Bool {
  self is :checked(findings) and findings.can_get_stuck[line]
}

pub fn Verdict.marks_any_line(self) -> Bool {
  self is :checked(findings) and findings.can_get_stuck.has(true)
}

// How the summary ends.
pub fn Verdict.summary(self) -> Text {
  match self {
    :no_terms => ""
    :not_checked => ", conditions not checked"
    :checked(findings) =>
      ", {findings.can_get_stuck.count(it => it).with_commas()} where a player can get stuck"
  }
}
