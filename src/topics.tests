import ./samples { linked, reached, tangled }

fn boxed_names(targets: [List<Int>]) -> List<Text> {
  outline = Outline(linked(targets))
  var names = List<Text>()
  for at, is_boxed in find_boxes(outline) {
    if is_boxed { names.push(outline.conversation.lines[at].name) }
  }

  names
}

test "topics are boxed, and so are topics inside them" {
  expect boxed_names([[1, 4, -1], [2, 0], [3], [1], [0]]) == ["n1", "n2", "n4"]
}

test "a shortcut into the middle of a topic leaves that part outside its box" {
  expect boxed_names([[1, 3, -1], [2], [3], [0]]) == ["n1"]
  expect Outline(linked([[1, 3, -1], [2], [3], [0]])).places[1].stop == 3
}

test "an unreachable line that goes into the middle of a topic takes its box away" {
  expect boxed_names([[1, -1], [2], [0], [1]]) == ["n1"]
  expect boxed_names([[1, -1], [2], [0], [2]]) == []
}

test "without its first line, nothing in a box can be reached from outside" (
  picks: List<List<u8>>,
) {
  outline = Outline(tangled(picks))
  is_all_reachable = outline.places.all(place => place.is_reachable)
  for first, is_boxed in find_boxes(outline) {
    place = outline.places[first]
    if is_all_reachable { expect is_boxed == place.is_side_topic }
    if not is_boxed { continue }
    for start in 0..outline.places.size {
      if first <= start < place.stop { continue }
      expect not reached(outline.conversation, start, avoided: first)
        .any(line => first <= line < place.stop)
    }
  }
}
