// Decides how each reply is drawn.
import ./conversation { Target }
import ./plan { Plan }

pub type Link =
  | arrow(to: Size)     // an arrow down to the line itself
  | signpost(to: Size)  // an arrow to a sign that says which sheet the line is on
  | return_tag(to: Size)
  | ending  // an arrow to an END mark

spec fn goes_to(link: Link, target: Target) -> Bool {
  match link {
    :arrow(to) | :signpost(to) | :return_tag(to) => target == :line(to)
    :ending => target is :end
  }
}

// One link for each of a line's replies, in their order.
pub fn links_from(plan: Plan, from: Size) -> List<Link> {
  claim result.size == plan.line(from).replies.size
  claim every at, link in result { goes_to(link, plan.line(from).replies[at].target) }

  // A tag always leads back, and an arrow never does.
  claim every link in result {
    match link {
      :arrow(to) | :signpost(to) => to > from
      :return_tag(to) => to <= from
      :ending => true
    }
  }

  plan.line(from).replies.map(reply => link_to(plan, from, reply.target))
}

pub fn link_to(plan: Plan, from: Size, target: Target) -> Link {
  match target {
    :end => :ending
    :line(to) if to <= from => :return_tag(to)
    :line(to) if plan.paging.passage_of[to] == plan.paging.passage_of[from] => :arrow(to)
    :line(to) => :signpost(to)
  }
}
