// The proof would allow any line that leads to another. These check that the earliest is found.
import ./samples { linked, tangled }

test "the earliest approach can come back from further on" {
  // The search takes the last reply first.
  found = Approaches(linked([[3, 1], [2], [3], [2], [0]]))
  expect found.ranks == [0, 1, 2, 3, 5]
  expect found.parents[1..4] == [0, 1, 2] and found.earliest[1..4] == [0, 0, 0]
  expect not found.has(0) and found.has(1) and not found.has(4)
}

type Replies = List<u8> where it.size <= 3
type Sparse = List<Replies> where it.size <= 40

test "matches a search backward from each line" (picks: Sparse) {
  conversation = tangled(picks)
  found = Approaches(conversation)
  sources = conversation.sources()
  for line, rank in found.ranks {
    if not found.has(line) { continue }
    var seen = copy sources[line], done = 0
    while done < seen.size {
      later = seen[done]
      if found.has(later) and found.ranks[later] > rank {
        for from in sources[later] { seen.push_unique(from) }
      }

      done += 1
    }

    expect seen.min_by(other => found.ranks[other]) == found.earliest[line]
  }
}
