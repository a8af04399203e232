import ./parser { parse }
import ./samples { linked }

fn words(panel: Panel) -> List<Text> { panel.labels.map(label => label.text) }

fn card_words(targets: [List<Int>], line: Size, limit: Int = 24) -> List<Text> {
  plan = Plan(linked(targets), limit)
  words(card(plan, line))
}

test "a card says what's known about its line" {
  expect card_words([[1, 2, -1], [0], [0]], 0)
    == ["1 n0", "MUST PASS", "Speaker", "Line 0.", "2 replies return here"]
  expect card_words([[1, 1], []], 1, limit: 1)[4..]
    == ["Branches from 1 n0 meet here", "Signposted from line 1", "The conversation ends here"]
  expect card_words([[], []], 1)[1] == "UNREACHABLE"
}

test "a line with no way out is marked, even if it's unreachable" {
  expect card_words([[], [2], [2]], 1)
    == ["2 n1", "NO WAY OUT", "Speaker", "Line 1.", "Warning: no route to an ending"]
  expect card_words([[0]], 0).has("Warning: inescapable loop 1")
}

test "a tag names the sheet only if it's another one" {
  expect words(return_tag(Plan(linked([[1], [0]]), 24), 1, 0, 0)) == ["1 n0"]
  expect words(return_tag(Plan(linked([[1], [0]]), 1), 1, 0, 0)) == ["1 n0 · sheet 1"]
}

test "a tag names the line that it returns to, however far back that is" {
  plan = Plan(linked([[1], [2], [3], [4], [0, 1, 2, 3, 4]]), 24)
  to = each(0..5)
  expect words(return_tag(plan, 4, to, to)) == ["{to + 1} n{to}"]
}

test "a name that's shortened on a tag or a sign keeps its line's number" {
  long = "m".repeat(40)
  plan = Plan(parse("== a{long}\n-> b{long}\n== b{long}\n-> a{long}"), 1)
  expect words(return_tag(plan, 1, 0, 0)) == ["1 ammmmmm… · sheet 1"]
  expect words(signpost(plan, 0, 1))[0] == "2 bmmmmmmmmmm…"
}

test "a topic that has moved out has a signpost to it, and a caption that leads back" {
  plan = Plan(linked([[1, -1], [2], [0]]), 2)
  expect words(signpost(plan, 0, 1)) == ["2 n1", "topic of 2 lines", "on this sheet"]
  expect words(caption(plan, 1)) == ["After 1 n0, on this sheet", "Reply 0/0."]
}

test "long names and texts stay inside their panels" {
  long = "Wm".repeat(90)
  plan = Plan(parse("== {long}: {long}\n{long}\n> {long} -> b{long}\n== b{long}\n-> {long}"), 1)
  for panel in [
    card(plan, 0),
    reply(plan, 0, 0, false),
    return_tag(plan, 1, 0, 0),
    signpost(plan, 0, 1),
    caption(plan, 1),
  ] {
    expect panel.width <= card_width
    for label in panel.labels {
      expect label.x + label.font.width(label.text) <= panel.width
      expect label.y + label.font.row_height <= panel.height
    }
  }

  expect words(reply(plan, 0, 0, false)).join("") == "1{long}"
}

test "a slip has its terms in written order, in rows of their own" {
  source = "given: alarm\n== a\n> Go. -> a:if key,unless  alarm\n-> a: clear key, once, set key"
  plan = Plan(parse(source), 20)
  expect words(reply(plan, 0, 0, true)) == ["1", "Go.", "if key, unless alarm"]
  expect words(reply(plan, 0, 1, true)) == ["2", "(no words)", "clear key, once, set key"]
}

// The width of a slip that has no room to spare, and the rows of its terms.
fn slip_with(terms: Str) -> (Int, List<Text>) {
  slip = reply(Plan(parse("== a\n> Go. -> a: {terms}"), 20), 0, 0, false)
  (slip.width, words(slip)[2..])
}

test "a slip breaks its terms after a comma" {
  expect slip_with("once, set heard_news, set paid")
    == (short_reply_width, ["once, set heard_news,", "set paid"])
  expect slip_with("set heard_the_news, set paid_for_a_room, set slept_till_noon")
    == (card_width, ["set heard_the_news, set paid_for_a_room,", "set slept_till_noon"])
}

test "a term is broken only if it's too wide for a wide slip" {
  expect slip_with("set talked_to_the_innkeeper") == (card_width, ["set talked_to_the_innkeeper"])
  expect slip_with("once, set {"m".repeat(30)}, set paid")
    == (card_width, ["once,", "set {"m".repeat(24)}", "mmmmmm, set paid"])
}

test "a line where a player can get stuck has that badge, and still says if it's must-pass" {
  plan = Plan(parse("given: key\n== a\n-> b\n-> c: if key\n== b\n-> a\n== c"), 20)
  expect words(card(plan, 0))[..3] == ["1 a", "CAN GET STUCK", "MUST PASS"]
  expect words(card(plan, 1)) == ["2 b", "CAN GET STUCK"]
  expect words(card(plan, 2))[..2] == ["3 c", "MUST PASS"]
}
