// Holds the search for a chain's order to a few seconds and about 500 MB. It counts what the search
// does and keeps, and reads no clock, so every machine refuses the same chains.

import ./problems { TooLarge, search_room_step, search_time_step }

// A step takes about a nanosecond. The weights below were measured, and are within about half of
// the real time and memory for the chains in tests/long_chains.stet.
const most_steps = 5_000_000_000
const most_bytes = 520_000_000

pub data Effort { steps: Int = 0, bytes: Int = 0 }

pub fn Effort.plus(self, other: Effort) -> Effort {
  Effort { steps: @steps + other.steps, bytes: @bytes + other.bytes }
}

// Returns the refusal, if it's over either bound.
pub inline fn Effort.excess(self) -> TooLarge? {
  if @steps > most_steps {
    TooLarge { operation: :product, step: search_time_step, needed: @steps, limit: most_steps }
  } else if @bytes > most_bytes {
    TooLarge { operation: :product, step: search_room_step, needed: @bytes, limit: most_bytes }
  } else {
    none
  }
}

// A dry run that made that many arrays and forms, and holds that many parts. It can only have
// added those that it made, and shares the rest.
pub fn Effort.of_trial(made: Int, held: Int) -> Effort {
  Effort { steps: 100 * made, bytes: 360 * min(held, made) }
}

// Working out and looking up the signature of a form with that many parts.
pub fn Effort.of_signature(parts: Int) -> Effort { Effort { steps: 80 * parts } }

// The room that that takes for a moment, before the signature's length is known.
pub fn Effort.of_listing(parts: Int) -> Effort { Effort { bytes: 160 * parts } }

// Keeping a signature of that many marks, with its structure.
pub fn Effort.of_structure(marks: Int) -> Effort { Effort { bytes: 200 + 48 * marks } }

// Looking at every split of every run in a chain, which slows as the runs outgrow the cache. That's
// far over the bound by 10,000 factors, so it counts no more of them.
pub fn Effort.of_splits(factors: Size) -> Effort {
  n = min(factors, 10_000)
  Effort { steps: (n * n * n - n) / 6 * (20 + n / 25) }
}

// Trying one pair of ways, for a run that has that many already.
pub fn Effort.of_pair(ways: Int) -> Effort { Effort { steps: 20 + ways / 4 } }

// A dry run that was blocked, with a message of that length.
pub fn Effort.of_obstacle(made: Int, length: Int) -> Effort {
  Effort.of_trial(made, 0).plus(Effort { steps: 10 * length, bytes: 100 + length })
}

// Keeping a run with that many ways, and keeping the outcome of one product.
pub fn Effort.of_run(ways: Int) -> Effort { Effort { bytes: 100 + 90 * ways } }
pub fn Effort.of_outcome() -> Effort { Effort { bytes: 70 } }
