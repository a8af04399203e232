import ./model { invent }
import ./parser { parse }

test "a reply waits for the flags that it needs, unless they're given" {
  source = """
    given: coin
    == a
    -> b: if key, if coin, if key
    -> c
    == b
    -> END: set lamp
    -> d: if lamp
    == c
    -> a: set key
    == d
    """

  expect find_lower_bounds(parse(source)) == [0, 3, 1, Int.max_value()]
}

test "no play of the slow player's is shorter" {
  for seed in 0..3000 {
    script = invent(seed)
    bounds = find_lower_bounds(parse(script.source()))
    expect script.arrivals().all((state, replies) => bounds[state.line] <= replies)
  }
}
