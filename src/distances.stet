// Finds how soon a play could possibly arrive at each line.
import ./conversation { Conversation, Reply }

// What has to have happened before a reply can be chosen.
type Event = arrives(line: Size) | turns_on(flag: Size)

// A reply, and how many of the events that it needs haven't happened yet.
data Waiting { reply: read Reply, missing: Int }

// For each line, a number of replies that no play to it has fewer than. It's what a player would
// need who could choose any reply as soon as its line had been reached and its `if` flags set.
pub fn find_lower_bounds(conversation: Conversation) -> List<Int> {
  var waiting = List<Waiting>(), needed_by = Map<Event, List<Size>>()
  for from, line in conversation.lines {
    for reply in line.replies {
      var needs: List<Event> = [:arrives(from)]
      for term in reply.terms {
        if term.verb.needs == true { needs.push(:turns_on(term.flag)) }
      }

      for event in needs { needed_by.get_or_insert(event, []).push(waiting.size) }
      waiting.push(Waiting { reply, missing: needs.size })
    }
  }

  // The events are added in the order of their times.
  var times = Map<Event, Int>(), done = 0
  times[:arrives(0)] = 0
  for flag in 0..conversation.given_count { times[:turns_on(flag)] = 0 }
  while done < times.size {
    (event, time) = (times.key_at(done), times.value_at(done))
    done += 1
    for at in needed_by.get(event) else continue {
      waiting[at].missing -= 1
      reply = waiting[at].reply
      if waiting[at].missing > 0 { continue }
      :line(to) = reply.target else continue
      _ = times.get_or_insert(:arrives(to), time + 1)
      for term in reply.terms {
        if term.verb.makes == true { _ = times.get_or_insert(:turns_on(term.flag), time + 1) }
      }
    }
  }

  List.filled_by(conversation.lines.size, line => times.get(:arrives(line)) else Int.max_value())
}
