// How much work the search may do. It's counted in steps and not in time, so that a conversation
// gets the same answer on every machine.

// A search has reached its limit.
pub data TooLarge {}

// How many more steps a job may take.
pub data Effort { steps_left: Int }

// Fails if there weren't that many left.
pub fn Effort.spend(edit self, steps: Int) {
  @charge(steps)
  if @steps_left < 0 { fail TooLarge {} }
}

// Counts steps that have already been taken, even if there weren't that many left.
pub fn Effort.charge(edit self, steps: Int) { @steps_left -= steps }

pub fn Effort.is_used_up(self) -> Bool { @steps_left <= 0 }

pub fn Effort.spent_since(self, before: Effort) -> Int { before.steps_left - @steps_left }

// Each budget, and what happens when it runs out.
pub data Budgets {
  diagrams: Effort,   // The search gives up.
  stages: Effort,     // `Diagrams.at_stage` no longer simplifies sets.
  each_trip: Effort,  // The scouts come back with what they've found so far.
  all_trips: Effort,  // No more scouts are sent.
}

// The budgets that go with this many steps for diagrams. Scouts get more, since each of their steps
// takes a small part of the time.
pub fn Budgets.new(steps: Size) -> Budgets {
  Budgets {
    diagrams: Effort { steps_left: steps },
    stages: Effort { steps_left: steps },
    each_trip: Effort { steps_left: 4 * steps },
    all_trips: Effort { steps_left: 64 * steps },
  }
}
