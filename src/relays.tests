import random
import ./model { invent }
import ./parser { parse }
import ./plan { Plan }
import ./samples { numbered }

fn check_skips(written: Str, expected: Str) { expect skip(parse(written)) == parse(expected) }

test "a reply goes straight through relays, with its words, its terms and its place" {
  check_skips(
    "== a\n> One. -> r: once\n> Two. -> a\n-> out\n== r: Ann\n-> s\n== b\n== s\n> -> b\n== out\n-> END",
    "== a\n> One. -> b: once\n> Two. -> a\n-> END\n== b",
  )
}

test "the first line stays, even if relays lead back to it" {
  check_skips("== a\n-> r\n== r\n-> a", "== a\n-> a")
  check_skips("== a\n-> END\n== r\n-> a", "== a\n-> END")
}

test "a line with text, words, terms, two replies or none is no relay" {
  rows = each(
    "Hm.\n-> a",
    "> Hm. -> a",
    "> \u{200b} -> a",
    "-> a: once",
    "-> a: if key",
    "-> END: set key",
    "-> a\n-> a",
    "",
  )
  source = "given: key\n== a\n-> b\n== b\n{rows}"
  check_skips(source, source)
}

test "a ring of relays stays, but not the relays that lead into it" {
  check_skips("== a\n-> r\n== r\n-> s\n== s\n-> s", "== a\n-> s\n== s\n-> s")
  check_skips(
    "== a\n-> r\n-> s\n== r\n-> t\n== s\n-> t\n== t\n-> s",
    "== a\n-> t\n-> s\n== s\n-> t\n== t\n-> s",
  )
  check_skips("== a\n== r\n-> s\n== s\n-> r", "== a\n== r\n-> s\n== s\n-> r")
}

// A slow version, which knows lines by their names and takes out one relay at a time.

data Named { line: Line, targets: List<Text> }

fn by_names(conversation: Conversation) -> List<Named> {
  conversation.lines.map(line => Named {
    line: Line { ..line, replies: line.replies.map(reply => Reply { ..reply, target: :end }) },
    targets: line.replies.map(reply => {
      if reply.target is :line(to) { conversation.lines[to].name } else { "END" }
    }),
  })
}

fn find_relay(lines: [Named], name: Str) -> read Named? {
  lines[1..].first_where(it => {
    it.line.name == name
      and it.line.text == ""
      and it.line.replies == [Reply { text: "", target: :end }]
  })
}

fn can_skip(lines: [Named], name: Str) -> Bool {
  var next: Text = name
  for _ in lines {
    relay = find_relay(lines, next) else break
    next = relay.targets[0]
    if next == name { return false }
  }

  find_relay(lines, name) is not none
}

fn skip_slowly(written: Conversation) -> List<Named> {
  var lines = by_names(written)
  while lines.find_where(it => can_skip(lines, it.line.name)) is some(at) {
    relay = lines.remove(at)
    for edit other in lines {
      other.targets =
        other.targets.map(to => if to == relay.line.name { relay.targets[0] } else { to })
    }
  }

  lines
}

// Whether a line has a way out, is reachable, is must-pass and can get a player stuck, by its name.
fn findings(conversation: Conversation) -> Map<Text, List<Bool>> {
  plan = Plan(conversation, 20)
  var found = Map<Text, List<Bool>>()
  for line, place in plan.outline.places {
    found[plan.line(line).name] = [
      plan.fates[line] is :can_end,
      place.is_reachable,
      place.is_required,
      plan.verdict.can_get_stuck(line),
    ]
  }

  found
}

fn check_skipping(written: Conversation) {
  remaining = skip(written)
  expect by_names(remaining) == skip_slowly(written)

  // Skipping neither hides a trap nor invents one.
  (before, after) = (findings(written), findings(remaining))
  for name, found in after { expect found == before[name] }
  expect after.any((_, found) => not found[0]) == before.any((_, found) => not found[0])
  expect after.any((_, found) => found[3]) == before.any((_, found) => found[3])
}

// Takes the text and the replies' words from the lines that are picked.
fn silenced(conversation: Conversation, is_picked: fn(Int) -> Bool) -> Conversation {
  lines = List.filled_by(conversation.lines.size, at => {
    line = conversation.lines[at]
    if not is_picked(at) { return line }
    Line { ..line, text: "", replies: line.replies.map(reply => Reply { ..reply, text: "" }) }
  })

  Conversation { ..conversation, lines }
}

test "skipping is right for every conversation of three lines, whichever are empty" {
  for number in 0..1 << 9 {
    for bits in 0..8 {
      check_skipping(silenced(numbered(3, number), at => (bits >> at) % 2 == 1))
    }
  }
}

// Diverts some of the replies to new relays, which mostly lead where the reply did.
fn with_relays(conversation: Conversation, seed: Int) -> Conversation {
  var rng = random.new(u64(seed)), lines = copy conversation.lines
  for _ in 0..rng.below(10) {
    from = rng.below(lines.size)
    if lines[from].replies.is_empty() { continue }
    position = rng.below(lines[from].replies.size)
    was = replace(edit lines[from].replies[position].target, :line(lines.size))
    target = if rng.below(5) == 0 { Target.line(rng.below(lines.size + 1)) } else { was }
    lines.push(Line {
      name: "r{lines.size}",
      speaker: "",
      text: "",
      replies: [Reply { text: "", target }],
    })
  }

  Conversation { ..conversation, lines }
}

test "skipping is right for conversations with terms, chains of relays and rings" {
  for seed in 0..3000 {
    written = silenced(parse(invent(seed).source()), at => (seed >> at) % 2 == 1)
    check_skipping(with_relays(written, seed))
  }
}
