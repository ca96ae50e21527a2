// The order in which paths are tried.

import ./path { Choice, Weight, total_of }

// Whether a round comes to `a` before `b`.
pub fn is_tried_before(a: [Choice], b: [Choice]) -> Bool {
  claim result == precedes(a, b)

  for depth in 0..min(a.size, b.size) {
    (ours, theirs) = (a[depth], b[depth])
    if ours == theirs { continue }
    if ours.option_count != theirs.option_count { return false }
    return ours.departs() and (not theirs.departs() or ours.rank < theirs.rank)
  }

  a.size < b.size
}

// A lower total comes first, and ties go by the order of a round.
pub spec fn comes_before(a_total: Int, a: [Choice], b_total: Int, b: [Choice]) -> Bool {
  a_total < b_total or (a_total == b_total and precedes(a, b))
}

// In a round, a path comes before those that extend it, and before those that fork off later in
// turn.
pub spec fn precedes(a: [Choice], b: [Choice]) -> Bool {
  (a.size < b.size and agree_to(a, b, a.size))
    or any depth in 0..a.size { forks_first(a, b, depth) }
}

pub spec fn forks_first(a: [Choice], b: [Choice], depth: Int) -> Bool {
  0 <= depth < min(a.size, b.size)
    and agree_to(a, b, depth)
    and a[depth].option_count == b[depth].option_count
    and turn(a[depth]) < turn(b[depth])
}

pub spec fn agree_to(a: [Choice], b: [Choice], depth: Int) -> Bool {
  depth <= min(a.size, b.size) and every above in 0..depth { a[above] == b[above] }
}

// A state's departures have their turns first, and its advice last.
pub spec fn turn(choice: Choice) -> Int {
  if choice.rank == 0 { choice.option_count } else { choice.rank }
}

pub proof fn precedes_is_transitive(a: [Choice], b: [Choice], c: [Choice]) {
  about precedes(a, b), precedes(b, c)
  claim if precedes(a, b) and precedes(b, c) { precedes(a, c) }
}

pub spec fn take_same_options(a: [Choice], b: [Choice]) -> Bool {
  a.size == b.size and every depth in 0..a.size { a[depth].rank == b[depth].rank }
}

pub proof fn earlier_path_differs(a: [Choice], b: [Choice], weights: [Weight]) {
  require comes_before(total_of(a, weights), a, total_of(b, weights), b)
  claim not take_same_options(a, b)
}
