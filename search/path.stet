// Paths through a decision tree, and what their departures cost.

// One decision on a path. Rank 0 is the option that was advised, and any other is a departure.
pub data Choice { rank: Size, option_count: Size } where rank < option_count

// What a departure costs. A free one would tie with the greedy path, so the least is 1. A weight
// has 32 bits so that a total, which has 64, has room for two billion of them.
pub type Weight = Int where 1 <= it <= 0xffff_ffff

pub fn Choice.departs(self) -> Bool { @rank > 0 }

// The last weight also serves for every depth after it, since a tree's depth may not be known.
pub fn weight_at(weights: [Weight], depth: Size) -> Weight {
  if weights.is_empty() { 1 } else { weights[min(depth, weights.size - 1)] }
}

expect weight_at([], 7) == 1
expect [0, 1, 2].map(depth => weight_at([5, 3], depth)) == [5, 3, 3]

pub fn heaviest(weights: [Weight]) -> Weight { weights.max() else 1 }

// This can't overflow, since a reader calls it on paths that nothing has checked.
pub fn total_departure(path: [Choice], weights: [Weight]) -> i128 {
  claim result == total_of(path, weights)

  var total: i128 = 0
  for depth, choice in path {
    if choice.departs() { total += weight_at(weights, depth) }
  }

  total
}

// A path's total departure, as the claims define it.
pub spec fn total_of(path: [Choice], weights: [Weight]) -> Int {
  last = path.last() else return 0
  total_of(path[..path.size - 1], weights) + cost_of(last, path.size - 1, weights)
}

pub proof fn total_covers_each_departure(path: [Choice], weights: [Weight]) {
  claim every depth, choice in path { cost_of(choice, depth, weights) <= total_of(path, weights) }
}

pub spec fn cost_of(choice: Choice, depth: Int, weights: [Weight]) -> Int {
  if choice.rank == 0 { 0 } else { weight_of(weights, depth) }
}

pub spec fn weight_of(weights: [Weight], depth: Int) -> Int {
  weights.get(depth) else weights.last() else 1
}
