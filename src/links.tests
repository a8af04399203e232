import ./samples { linked }

test "each kind of reply gets its kind of link" {
  plan = Plan(linked([[1], [2, 0, 1, -1], []]), 4)
  expect links_from(plan, 0) == [:arrow(1)]
  expect links_from(plan, 1) == [:signpost(2), :return_tag(0), :return_tag(1), :ending]
  expect links_from(plan, 2) == []
}
