import ./model { invent }
import ./samples { check_search }

test "agrees with the slow player" {
  for seed in 0..6000 {
    check_search(
      invent(seed),
      (conversation, has_route) => find_stuck(conversation, has_route, 1_000_000),
    )
  }
}
