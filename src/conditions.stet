// Follows a conversation's terms, to find where a player can get stuck.
import ./backward
import ./census
import ./conversation { Conversation }
import ./plays { Findings }
import ./traps { Fate }

pub data Limits {
  steps: Size = 25_000_000,  // of working backward, which take a few seconds
  situations: Size = 1_000_000,
}

pub type Verdict = no_terms | not_checked | checked(Findings)

// Working backward is quick if few flags bear on each trap. If many do, the plays may still reach
// few enough situations to list them all.
fn search(conversation: Conversation, has_route: [Bool], limits: Limits) -> Findings? {
  backward.find_stuck(conversation, has_route, limits.steps) catch _ {
    census.find_stuck(conversation, has_route, limits.situations) catch _ { return none }
  }
}

pub fn check(conversation: Conversation, fates: [Fate], limits: Limits) -> Verdict {
  if not conversation.has_terms() { return :no_terms }

  has_route = fates.map(fate => fate is :can_end)
  findings = search(conversation, has_route, limits) else return :not_checked
  if findings.walkthrough is some(play) and not play.can_be_played(conversation) {
    panic("the walkthrough can be played")
  }

  :checked(findings)
}

pub fn Verdict.can_get_stuck(self, line: Size) -> Bool {
  self is :checked(findings) and findings.can_get_stuck[line]
}

pub fn Verdict.marks_any_line(self) -> Bool {
  self is :checked(findings) and findings.can_get_stuck.has(true)
}

// How the summary ends.
pub fn Verdict.summary(self) -> Text {
  match self {
    :no_terms => ""
    :not_checked => ", conditions not checked"
    :checked(findings) =>
      ", {findings.can_get_stuck.count(it => it).with_commas()} where a player can get stuck"
  }
}
