import ./samples { has_ending, linked, reached, tangled }

test "tells a loop with no way out from the lines that lead into it" {
  expect find_fates(linked([[1, 5, -1], [2], [3], [2, 4], [2], [5]]))
    == [:can_end, :before_loop, :in_loop(1), :in_loop(1), :in_loop(1), :in_loop(2)]
}

test "a loop with a way out isn't marked" {
  expect find_fates(linked([[1], [0, 2], []])) == [:can_end, :can_end, :can_end]
}

test "a loop that only leads to another is marked, but isn't the inescapable one" {
  expect find_fates(linked([[1], [0, 2], [2]])) == [:before_loop, :before_loop, :in_loop(1)]
}

test "matches a search from every line" (picks: List<List<u8>>) {
  conversation = tangled(picks)
  fates = find_fates(conversation)
  ahead = List.filled_by(fates.size, line => reached(conversation, line))
  for line, fate in fates {
    if has_ending(conversation, ahead[line]) {
      expect fate == :can_end
    } else if ahead[line].all(other => ahead[other].has(line)) {
      expect fate is :in_loop(_)
      for other, other_fate in fates { expect (other_fate == fate) == ahead[line].has(other) }
    } else {
      expect fate == :before_loop
    }
  }
}
