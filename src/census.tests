import ./model { invent }
import ./parser { parse }
import ./samples { check_search }

test "agrees with the slow player, and gives up just when there are too many situations" {
  var stuck = 0
  for seed in 0..3000 {
    script = invent(seed)
    count = script.arrivals().size
    check_search(script, (conversation, has_route) => {
      expect find_stuck(conversation, has_route, count - 1) fails TooLarge {}
      found = find_stuck(conversation, has_route, count)
      if found.walkthrough is some(walkthrough) and walkthrough.choices.size > 1 { stuck += 1 }
      found
    })
  }

  expect stuck > 100
}

test "gives up on very many given flags without listing their combinations" {
  given = List.filled_by(200, at => "given: f{at}\n").join("")
  expect find_stuck(parse("{given}== a"), [true], 1000) fails TooLarge {}
}

test "packing keeps every flag" (on: List<Bool>) {
  expect pack(Situation { line: 3, on }).unpack(on.size) == Situation { line: 3, on }
}
