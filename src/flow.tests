import ./samples { is_unavoidable, last_on_every_route, linked, reached, tangled }

test "the gate of a line where branches meet is the line where they parted" {
  flow = Flow(linked([[1], [2, 3], [4], [4], []]))
  expect flow.gates == [none, 0, 1, 1, 1]
  expect flow.is_required == [true, true, false, false, true]
  expect flow.order == [0, 1, 2, 3, 4]
}

test "a loop with two ways in is guarded by neither" {
  flow = Flow(linked([[1, 2], [2], [1, -1]]))
  expect flow.gates == [none, 0, 0]
  expect flow.order == [0, 1, 2]
}

test "an unreachable line isn't a way around a gate" {
  flow = Flow(linked([[1], [2], [], [2], [3]]))
  expect flow.gates == [none, 0, 1, 4, none]
  expect flow.is_reachable == [true, true, true, false, false]
}

test "no line is required if no ending can be reached" {
  expect Flow(linked([[1], [0], []])).is_required == [false, false, false]
}

test "matches taking out each line in turn" (picks: List<List<u8>>) {
  conversation = tangled(picks)
  flow = Flow(conversation)
  count = conversation.lines.size
  playable = reached(conversation, 0)
  gates = last_on_every_route(conversation)

  expect flow.order.sorted() == List.filled_by(count, line => Size(line))
  for line in 0..count {
    expect flow.is_reachable[line] == playable.has(line)
    expect flow.is_required[line] == is_unavoidable(conversation, line)
    if playable.has(line) {
      expect flow.gates[line].map(gate => Int(gate)) == gates[line]
    }
  }
}
