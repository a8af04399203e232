import ./budgets { TooLarge }
import ./model { invent }
import ./parser { parse }
import ./stages { Stages }

// The names of the lines that a ramble comes to. `put_off` names flags, with the longest delay
// last.
fn visit(source: Str, put_off: [Str] = [], steps: Int = 100_000) -> List<Text> {
  conversation = parse(source)
  var is_found = List.filled(conversation.lines.size, false), effort = Effort { steps_left: steps }
  start = Situation { line: 0, on: List.filled(conversation.flags.size, false) }
  delays = conversation.flags.map(name => Size((put_off.find_where(it => it == name) else -1) + 1))
  line_stages = Stages(conversation).of_lines
  ramble(edit is_found, edit effort, conversation, line_stages, start, delays, _ => true)

  var names = List<Text>()
  for at, line in conversation.lines {
    if is_found[at] { names.push(line.name) }
  }

  names
}

const menu = """
  == menu
  -> back: once, set c
  -> ask: once, set b
  -> back: once, set a
  == ask
  -> aside: if a, unless c
  -> back
  == aside
  == back
  -> menu
  """

test "asks last the questions that it's told to put off, and in that order" {
  expect visit(menu) == ["menu", "ask", "back"]
  expect visit(menu, put_off: ["c", "b"]) == ["menu", "ask", "back"]
  expect visit(menu, put_off: ["b", "c"]) == ["menu", "ask", "aside", "back"]
}

test "takes back a reply that shuts a door" {
  source = "== a\n-> a: set key, once\n-> a: clear key\n-> b: if key\n== b"
  expect visit(source) == ["a", "b"]
}

test "stops at its limit" { expect visit(menu, steps: 20) fails TooLarge {} }

test "comes only to lines that the slow player does" {
  for seed in 0..2000 {
    script = invent(seed)
    reached = script.arrivals().keys().map(state => "n{state.line}")
    expect visit(script.source()).all(name => reached.has(name))
  }
}
