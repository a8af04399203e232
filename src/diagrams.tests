import ./budgets { TooLarge }

// Each number picks one of four flags, or one of the sets that have been made so far.
type Step =
  | with_flag(u8, Bool)
  | union(u8, u8)
  | intersection(u8, u8)
  | complement(u8)
  | restrict(u8, u8, Bool)
  | off_after(u8, u8)

const flag_stages: List<Size> = [2, 0, 3, 2]

fn combination(number: Int) -> List<Bool> { List.filled_by(4, flag => (number >> flag) % 2 == 1) }

test "diagrams agree with plain sets, and equal sets have the same one" (steps: List<Step>) {
  all = List.filled_by(16, number => combination(number))
  var diagrams = Diagrams([2, 0, 3, 1], flag_stages, Budgets(1_000_000))
  var made: List<(Diagram, List<List<Bool>>)> = [(empty, []), (full, all)]
  for step in steps {
    (diagram, set) = match step {
      :with_flag(flag, value) =>
        (diagrams.with_flag(flag % 4, value), all.filter(on => on[flag % 4] == value))
      :union(i, j) => {
        (a, b) = (made[i % made.size], made[j % made.size])
        (diagrams.union(a.0, b.0), all.filter(on => a.1.has(on) or b.1.has(on)))
      }
      :intersection(i, j) => {
        (a, b) = (made[i % made.size], made[j % made.size])
        (diagrams.intersection(a.0, b.0), a.1.filter(on => b.1.has(on)))
      }
      :complement(i) => {
        a = made[i % made.size]
        (diagrams.complement(a.0), all.filter(on => not a.1.has(on)))
      }
      :restrict(i, own, value) => {
        a = made[i % made.size]
        (
          diagrams.restrict(a.0, :one(own % 4, value)),
          all.filter(on => {
            a.1.has(List.filled_by(4, flag => if flag == own % 4 { value } else { on[flag] }))
          }),
        )
      }
      :off_after(i, stage) => {
        a = made[i % made.size]
        (
          diagrams.at_stage(a.0, stage % 4),
          all.filter(on => {
            a.1.has(List.filled_by(4, flag => on[flag] and flag_stages[flag] <= stage % 4))
          }),
        )
      }
    }

    expect all.filter(on => diagrams.has(diagram, on)) == set
    expect made.all(other => (other.0 == diagram) == (other.1 == set))
    expect diagram == empty or set.has(diagrams.pick(diagram))
    var effort = Effort { steps_left: 100 }
    expect diagrams.has_within(diagram, BitSet.of([1, 3]), edit effort)
      == set.any(on => not on[0] and not on[2])
    made.push((diagram, set))
  }
}

test "work stops at the limit" {
  var diagrams = Diagrams([0, 1], [0, 0], Budgets(2))
  a = diagrams.with_flag(0, true)
  b = diagrams.with_flag(1, true)
  expect diagrams.union(a, b) fails TooLarge {}
}

test "leaving out later stages borrows steps, and pays them back until its own are used up" {
  // Each flag takes two steps to leave out.
  var diagrams = Diagrams([0, 1], [1, 1], Budgets(2))
  a = diagrams.with_flag(0, true)
  b = diagrams.with_flag(1, true)
  expect diagrams.at_stage(a, 0) == empty and diagrams.effort.steps_left == 2
  expect diagrams.at_stage(b, 0) == b
}

test "leaving out later stages fails if there are too few steps to borrow" {
  var diagrams = Diagrams([0], [1], Budgets { ..Budgets(1), stages: Effort { steps_left: 100 } })
  a = diagrams.with_flag(0, true)
  expect diagrams.at_stage(a, 0) fails TooLarge {}
}
