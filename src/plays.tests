import ./parser { parse }

test "a walkthrough is refused if it starts wrongly, breaks a term or ends elsewhere" {
  door = parse("given: key\n== a\n-> b: if key, set open\n-> END\n== b")
  good = Walkthrough {
    starts_on: [true, false],
    choices: [0],
    end: Situation { line: 1, on: [true, true] },
  }

  expect good.can_be_played(door)
  expect not Walkthrough { ..good, starts_on: [true, true] }.can_be_played(door)
  expect not Walkthrough { ..good, starts_on: [true] }.can_be_played(door)
  expect not Walkthrough { ..good, choices: [each(1, 2)] }.can_be_played(door)
  expect not Walkthrough { ..good, choices: [] }.can_be_played(door)

  locked_out = Situation { line: 1, on: [false, true] }
  expect not Walkthrough { starts_on: [false, false], choices: [0], end: locked_out }.can_be_played(
    door
  )
}
