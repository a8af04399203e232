import ./parser { parse }

test "a stage begins where a flag is turned on, and a loop is all in one" {
  stages = Stages(parse("""
    given: coin
    == start
    -> hall
    == hall
    -> well: set key
    == well
    -> pump
    == pump
    -> well: set wet, set key
    -> gate: clear coin
    == gate
    -> END: set free
    """))
  expect stages.of_lines == [1, 1, 2, 2, 2]
  expect stages.of_flags[..3] == [0, 2, 2] and stages.of_flags[3] > 2
}
