import ./model { invent }
import ./parser { parse }
import ./samples { check_search }

test "agrees with the slow player" {
  for seed in 0..6000 {
    check_search(
      invent(seed),
      (conversation, has_route) => find_stuck(conversation, has_route, Budgets(1_000_000)),
    )
  }
}

test "a flag that many answers test doesn't bring in the flags that unlock their questions" {
  var questions = "", answers = ""
  for n in 0..70 {
    needs: Text = if n < 10 { "" } else { ", if h{n * 7919 % 101 % n}, if h{n * 6007 % 103 % n}" }
    questions.add("-> a{n}: once, set h{n}{needs}\n")
    answers.add("== a{n}\n-> menu{if n % 2 == 0 { ": if calm" } else { "" }}\n")
  }

  source = "== start\n-> menu: set calm\n== menu\n{questions}-> END\n{answers}"
  found = find_stuck(parse(source), List.filled(72, true), Budgets(10_000))
  expect not found.can_get_stuck.has(true) and found.walkthrough is none
}

// Each room has a key to its own door, and the keys from room `first_sold` on can be sold.
fn story(count: Size, first_sold: Size) -> Conversation {
  rooms = List.filled_by(count, n => {
    sell: Text = if n >= first_sold { "-> room{n}: clear key{n}\n" } else { "" }
    "== room{n}\n{sell}-> room{n}: once\n-> room{n}: once, set key{n}\n-> room{n + 1}: if key{n}\n"
  })

  parse("{rooms.join("")}== room{count}")
}

test "the keys of later rooms don't bear on a room" {
  found = find_stuck(story(500, first_sold: 500), List.filled(501, true), Budgets(500 * 200))
  expect not found.can_get_stuck.has(true)
}

test "answers that need other questions asked first don't each need a long search" {
  var questions = "", answers = ""
  for n in 0..30 {
    questions.add("-> a{n}: once, set h{n}{if n < 10 { "" } else { ", if h{n - 10}" }}\n")
    answers.add("== a{n}\n-> more{n}: if h{(n + 1) % 30}\n-> menu: unless h{(n + 1) % 30}\n")
    answers.add("== more{n}\n-> menu\n")
  }

  source = "== menu\n{questions}-> menu: set owing\n-> END: unless owing\n{answers}"
  found = find_stuck(parse(source), List.filled(61, true), Budgets(20_000))
  expect not found.can_get_stuck.has(false) and found.walkthrough?.choices == [30]
}

test "traps that are further off than the nearest one don't each need a search" {
  first_sold = each(0, 250)
  found = find_stuck(story(500, first_sold), List.filled(501, true), Budgets(500 * 200))
  expect found.can_get_stuck == List.filled_by(501, line => first_sold <= line < 500)
  expect found.walkthrough?.choices.size == 2 * first_sold + 2
}

test "many stages don't use up the steps that a large trap needs" {
  given = List.filled_by(100, n => "given: g{n}\n").join("")
  corridor = List.filled_by(100, n => "== n{n}\n-> n{n + 1}: set x{n}\n").join("")
  door = List.filled_by(100, n => "if g{n}").join(", ")
  conversation = parse("{given}{corridor}== n100\n-> END: {door}")
  found = find_stuck(conversation, List.filled(101, true), Budgets(60_000))
  expect not found.can_get_stuck.has(false)
}
