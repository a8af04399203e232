import ./samples { linked, reached, tangled }

// Each line's name and role, with a star on side topics.
fn sketch(targets: [List<Int>]) -> Text {
  outline = Outline(linked(targets))
  List
    .filled_by(targets.size, at => {
      place = outline.places[at]
      "{outline.conversation.lines[at].name} {place.role.name}{if place.is_side_topic { "*" } else { "" }}"
    })
    .join(", ")
}

test "side topics nest beneath their menu, ahead of the way on" {
  expect sketch([[1, 3, 2], [], [0], [4], [0]])
    == "n0 opening, n3 branch*, n4 sequel, n2 branch*, n1 sequel"
}

test "branches meet again in the column where they parted" {
  expect sketch([[2, 3], [], [1], [1]]) == "n0 opening, n2 branch, n3 branch, n1 meeting"
  expect sketch([[1, 1], []]) == "n0 opening, n1 meeting"
}

test "a menu's only topic is still a side topic" {
  expect sketch([[1, -1], [2], [0]]) == "n0 opening, n1 branch*, n2 sequel"
}

test "a topic that another one leads to stays ahead of the way on" {
  expect sketch([[1, 2, 3], [], [3], [4], [0]])
    == "n0 opening, n2 branch, n3 meeting*, n4 sequel, n1 sequel"
}

test "a long story with an early ending doesn't nest" {
  expect sketch([[1, 2], [], [3], [4], [5], [6], [7], []])
    .starts_with("n0 opening, n1 branch, n2 sequel, n3 sequel")
}

test "a short detour stands beside the arrow that skips it" {
  expect sketch([[1, 3], [3, 2], [3], []]) == "n0 opening, n1 branch*, n2 branch, n3 meeting"
}

test "unreachable lines come last" {
  expect sketch([[3], [3], [1], []]) == "n0 opening, n3 sequel, n2 opening, n1 sequel"
}

test "reading order keeps the conversation, and its ranges are the guarded lines" (
  picks: List<List<u8>>,
) {
  written = tangled(picks)
  outline = Outline(written)
  lines = outline.conversation.lines
  expect lines[0].name == "n0"
  expect lines.map(line => line.name).sorted() == written.lines.map(line => line.name).sorted()

  playable = reached(outline.conversation, 0)
  for at, place in outline.places {
    expect place.is_reachable == (at < playable.size)
    if not place.is_reachable { continue }
    without = reached(outline.conversation, 0, avoided: at)
    for other in playable { expect (at <= other < place.stop) == not without.has(other) }
  }
}

test "only a reply that closes a loop, or leaves an unreachable line, goes back" (
  picks: List<List<u8>>,
) {
  outline = Outline(tangled(picks))
  for from, line in outline.conversation.lines {
    for to in line.next_lines() {
      if to > from {
        if outline.places[to].role is :branch | :sequel { expect outline.places[to].gate == from }
      } else if outline.places[from].is_reachable == outline.places[to].is_reachable {
        expect reached(outline.conversation, to).has(from)
      }
    }
  }
}
