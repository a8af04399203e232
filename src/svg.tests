import ./budgets { Budgets }
import ./conditions { Limits }
import ./parser { parse }
import ./samples { linked }

fn paint(plan: Plan, sheet: Size) -> Text { Painter(plan).sheet(sheet) }

test "text can't become markup, or break the XML" {
  sheet = paint(Plan(parse("title: </title>\n== <a>: R&D\n<script>\u{1}\n> ]]> -> END"), 24), 0)
  expect sheet.contains(">&lt;script&gt;\u{fffd}</text>") and sheet.contains(">R&amp;D</text>")
  expect sheet.count("</title>") == 1 and not sheet.contains("<a>") and not sheet.contains("]]>")
}

test "cards are styled by what's known of their lines" {
  sheet = paint(Plan(linked([[1, 2], [], [3], [3]]), 24), 0)
  expect sheet.contains("id='line-1' class='card required ")
  expect sheet.contains("id='line-2' class='card trapped hue")
  expect sheet.contains("id='line-3' class='card trapped loop ")
}

test "an unreachable line is dashed, whether or not it has a way out" {
  sheet = paint(Plan(linked([[], [], [2]]), 24), 1)
  expect sheet.contains("class='card optional unreachable ")
  expect sheet.contains("class='card trapped loop unreachable ")
}

test "tags and signposts are links to their lines" {
  plan = Plan(linked([[1], [0, 1, -1]]), 1)
  expect paint(plan, 0).contains("<a href='./sheet-2.svg#line-2'><g class='signpost ")
  expect paint(plan, 1).contains("<a href='./sheet-1.svg#line-1'><g id='tag-2-1' ")
  expect paint(plan, 1).contains("<a href='#line-2'><g id='tag-2-2' ")
}

test "a corner is rounded by no more than half of its shorter side" {
  points = [(0, 0), (0, 40), (6, 40), (6, 80)].map(((x, y)) => Point { x, y })
  expect path_through(points) == "M0 0L0 37Q0 40 3 40L3 40Q6 40 6 43L6 80"
}

// The layout's tests find that a label fits, which only helps if it's painted as it was measured.
test "a label is painted at its place, and in its font" {
  expect text(Label { text: "Hi", x: 10, y: 20, font: :speech, ink: :speech }).xml()
    == "<text x='10' y='33' font-size='13' font-weight='400' class='ink-speech'>Hi</text>"
  expect text(Label { text: "Hi", x: 22, y: 3, font: :badge, ink: :quiet }).xml()
    == "<text x='22' y='13' font-size='10' font-weight='700' class='ink-quiet'>Hi</text>"
}

test "each sheet says which one it is" {
  expect paint(Plan(linked([[1], [2], []]), 1), 1).contains(">Sheet 2 of 3 · 3 lines, ")
}

test "a line where a player can get stuck is styled, and the key then explains it" {
  source = "== a\n-> b\n-> END: if key, set key\n== b\n-> a"
  sheet = paint(Plan(parse(source), 20), 0)
  expect sheet.contains("id='line-1' class='card required stuck ")
  expect sheet.contains("id='line-2' class='card optional stuck ")
  expect sheet.contains(">a player can get stuck here</text>")
  expect sheet.contains(", 2 where a player can get stuck</text>")
  expect not paint(Plan(linked([[1, -1], [0]]), 20), 0).contains("stuck")
}

test "a sheet says if conditions weren't checked, and then marks nothing" {
  conversation = parse("== a\n-> a: once\n-> END: if key, set key")
  sheet = paint(Plan(conversation, 20, Limits { budgets: Budgets(0), situations: 1 }), 0)
  expect sheet.contains(", conditions not checked</text>")
    and not sheet.lower_ascii().contains("stuck")
}
