import ./model { invent }
import ./parser { parse }

// The names of the flags that may be on at each spot.
fn survey_names(conversation: Conversation, flag: Size) -> List<List<Text>?> {
  var effort = Effort { steps_left: 100_000 }
  survey(edit effort, conversation, flag).map(known => {
    known.map(flags => flags.list().map(it => conversation.flags[it]))
  })
}

test "a question can't be asked after one that it unlocks" {
  conversation = parse("""
    == menu
    -> first: unless a, set a
    -> menu: if a, set b
    -> menu: set c
    == first
    -> never: if b
    -> menu
    == never
    """)
  found = survey_names(conversation, 0)
  expect found[spot(0, false)] == ["c"] and found[spot(0, true)] == ["a", "b", "c"]
  expect found[spot(1, false)] is none and found[spot(1, true)] == ["a", "c"]
  expect found[spot(2, false)] is none and found[spot(2, true)] is none
}

test "allows for every arrival of the slow player's" {
  for seed in 0..2000 {
    script = invent(seed)
    conversation = parse(script.source())
    for flag, name in conversation.flags {
      if name.is_empty() { continue }
      found = survey_names(conversation, flag)
      for state, _ in script.arrivals() {
        expect found[spot(state.line, state.on.has(name))] is some(names)
          and state.on.all(it => names.has(it))
      }
    }
  }
}
