// Conversations with terms for tests, and a slow player that's written from README.md's words. It
// knows flags by their names and used replies by their places, and shares nothing with the program.
import random

// `to` is -1 for END. A term is its keyword and its flag, which is empty for `once`.
pub data Option { to: Int, terms: List<(Text, Text)> }

// The replies of each line. The lines are named n0, n1 and so on.
pub data Script { given: List<Text>, lines: List<List<Option>> }

// A flag may be named like a word that means something else in the file or in a walkthrough.
const flag_names: List<Text> = ["none", "once", "None", "END"]
const keywords: List<Text> = ["if", "if", "unless", "unless", "set", "set", "clear", "once"]

// Makes up a small conversation, in which most replies go on to the next line or two.
pub fn invent(seed: Int) -> Script {
  var rng = random.new(u64(seed)), lines = List<List<Option>>(), known = List<Text>()
  line_count = 1 + rng.below(7)
  names = flag_names[..1 + rng.below(flag_names.size)]
  for line in 0..line_count {
    var options = List<Option>()
    for _ in 0..if rng.below(12) == 0 { 0 } else { 1 + rng.below(3) } {
      to = if rng.below(2) == 0 { line + 1 + rng.below(2) } else { rng.below(line_count + 1) }
      var terms = List<(Text, Text)>()
      for _ in 0..rng.below(4) {
        keyword = keywords[rng.below(keywords.size)]
        terms.push((keyword, if keyword == "once" { "" } else { names[rng.below(names.size)] }))
        if keyword == "set" { known.push(terms[terms.size - 1].1) }
      }

      options.push(Option { to: if to < line_count { to } else { -1 }, terms })
    }

    lines.push(options)
  }

  var given = names.filter(name => not known.has(name) or rng.below(4) == 0)
  rng.shuffle(edit given)
  Script { given, lines }
}

pub fn Script.source(self) -> Text {
  var source = @given.map(name => "given: {name}\n").join("")
  for line, options in @lines {
    source.add("== n{line}\n")
    for position, option in options {
      source.add("> Say {position + 1}. -> {if option.to < 0 { "END" } else { "n{option.to}" }}")
      for at, (keyword, flag) in option.terms {
        source.add("{if at == 0 { ":" } else { "," }} {keyword} {flag}")
      }

      source.add("\n")
    }
  }

  source
}

// The line is -1 once the conversation has ended. The lists are sorted.
pub data State { line: Int, on: List<Text>, used: List<(Int, Int)> = [] }

// Returns none if the reply isn't offered.
pub fn Script.choose(self, state: State, position: Int) -> State? {
  option = @lines[state.line][position]
  var on = copy state.on, used = copy state.used
  for (keyword, flag) in option.terms {
    if keyword == "if" and not state.on.has(flag) { return none }
    if keyword == "unless" and state.on.has(flag) { return none }
    if keyword == "once" and state.used.has((state.line, position)) { return none }
    if keyword == "set" { on.push_unique(flag) }
    if keyword == "clear" { on.retain(other => other != flag) }
    if keyword == "once" { used.push_unique((state.line, position)) }
  }

  State { line: option.to, on: on.sorted(), used: used.sorted() }
}

// Each state that playing on reaches, with the fewest replies that it takes.
fn Script.play_on(self, starts: [State]) -> Map<State, Int> {
  var found = Map.of(starts, start => (start, 0)), done = 0
  while done < found.size {
    (state, replies) = (copy found.key_at(done), found.value_at(done))
    for position in 0..if state.line < 0 { 0 } else { @lines[state.line].size } {
      if @choose(state, position) is some(next) and not found.has(next) {
        found[next] = replies + 1
      }
    }

    done += 1
  }

  found
}

pub fn Script.is_stuck(self, state: State) -> Bool {
  not @play_on([state]).any((next, _) => next.line < 0 or @lines[next.line].is_empty())
}

// Every state in which a play arrives at a line, with the fewest replies that it takes.
pub fn Script.arrivals(self) -> Map<State, Int> {
  starts = List.filled_by(1 << @given.size, bits => {
    on = @given.filter(name => (bits >> (@given.find(name) else 0)) % 2 == 1)
    State { line: 0, on: on.sorted() }
  })

  @play_on(starts).filter((state, _) => state.line >= 0)
}

pub fn Script.has_route(self, line: Int) -> Bool {
  lines = @lines.map(options => options.map(option => Option { ..option, terms: [] }))
  not Script { given: [], lines }.is_stuck(State { line, on: [] })
}

// For each line, the fewest replies in a play that arrives there stuck, if it should be marked.
pub fn Script.replies_to_get_stuck(self) -> List<Int?> {
  var fewest: List<Int?> = List.filled(@lines.size, none)
  for state, replies in @arrivals() {
    if fewest[state.line] is none and @has_route(state.line) and @is_stuck(state) {
      fewest[state.line] = replies
    }
  }

  fewest
}

// Checks a search's marks and its walkthrough, whose replies are given by their positions.
pub fn Script.check(self, marks: [Bool], walkthrough: (State, List<Int>, Int)?) {
  fewest = @replies_to_get_stuck()
  expect marks == fewest.map(replies => replies is not none)
  expect walkthrough.map(it => it.1.size) == fewest.filter_map(replies => replies).min()

  (start, choices, end) = walkthrough else return
  expect start.line == 0 and start.used.is_empty() and start.on.all(name => @given.has(name))
  var state = start
  for position in choices {
    state = @choose(state, position) else panic("a reply isn't offered")
  }

  expect state.line == end and marks[end] and @is_stuck(state)
}
