// The proof says that whatever is confirmed is true. Every test that makes an Outline shows that
// the truth is confirmed.
import ./outline { Outline }
import ./samples { linked }

// A line at the top, two branches, a line where they meet, and one that's unreachable.
fn diamond() -> Outline { Outline(linked([[1, 2], [3], [3], [], [3]])) }

test "refuses a gate that a route goes around" {
  outline = diamond()
  var places = copy outline.places
  expect confirms(outline.conversation, places)
  places[3].gate = 2
  expect not confirms(outline.conversation, places)
  places[2].stop = 4
  expect not confirms(outline.conversation, places)
}

test "refuses a line that's wrongly called reachable, or unreachable" {
  outline = diamond()
  var places = copy outline.places
  line = each(0..5)
  places[line].is_reachable = not places[line].is_reachable
  expect not confirms(outline.conversation, places)
}
