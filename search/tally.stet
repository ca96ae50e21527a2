// Counts, at each depth, how many solutions took the advice and how many departed from it.

import ./path { Choice, Weight, total_departure, total_of, weight_at, weight_of }

// A forced move isn't counted either way, since it says nothing about the advice.
pub data DepthTally { depth: Size, followed: Size = 0, departed: Size = 0 }

// Counts one solution. The tally has a row for each depth, down to its deepest solution's.
pub fn record(edit tally: List<DepthTally>, path: [Choice]) {
  claim tally.size == max(old tally.size, path.size)
  claim if is_numbered(old tally) { is_numbered(tally) }
  claim every depth: Size {
    departed_at(tally, depth) == departed_at(old tally, depth) + Int(departs_at(path, depth))
      and followed_at(tally, depth) == followed_at(old tally, depth) + Int(follows_at(path, depth))
  }

  for depth, choice in path {
    if depth == tally.size { tally.push(DepthTally { depth }) }
    if choice.departs() {
      tally[depth].departed += 1
    } else if choice.option_count > 1 {
      tally[depth].followed += 1
    }
  }
}

pub fn trouble_spots(tally: [DepthTally]) -> List<DepthTally> {
  claim ranks_departures(result, tally)

  tally.filter(row => row.departed > 0).sorted_by(row => (-row.departed, row.followed))
}

// These are just the tally's rows that have departures, with the most first.
pub spec fn ranks_departures(rows: [DepthTally], tally: [DepthTally]) -> Bool {
  is_permutation(rows, tally.filter(row => row.departed > 0))
    and every at in 1..rows.size { rows[at - 1].departed >= rows[at].departed }
}

// Whether this could be the last solution that the tally has counted.
pub fn fits_latest(tally: [DepthTally], path: [Choice], weights: [Weight]) -> Bool {
  claim result == could_end_with(tally, path, weights)

  if tally.size < path.size { return false }
  total = total_departure(path, weights)
  for depth, row in tally {
    if row.departed > 0 and weight_at(weights, depth) > total { return false }
    choice = path.get(depth) else continue
    if choice.departs() and row.departed == 0 { return false }
    if not choice.departs() and choice.option_count > 1 and row.followed == 0 { return false }
  }

  true
}

// The path is counted at each depth, and no departure is counted that costs more than all of it.
pub spec fn could_end_with(tally: [DepthTally], path: [Choice], weights: [Weight]) -> Bool {
  path.size <= tally.size and every depth, row in tally {
    (if departs_at(path, depth) { row.departed > 0 })
      and (if follows_at(path, depth) { row.followed > 0 })
      and (if row.departed > 0 { weight_of(weights, depth) <= total_of(path, weights) })
  }
}

pub spec fn is_numbered(tally: [DepthTally]) -> Bool {
  every depth, row in tally { row.depth == depth }
}

pub spec fn departed_at(tally: [DepthTally], depth: Int) -> Int {
  tally.get(depth)?.departed else 0
}

pub spec fn followed_at(tally: [DepthTally], depth: Int) -> Int {
  tally.get(depth)?.followed else 0
}

pub spec fn departs_at(path: [Choice], depth: Int) -> Bool {
  path.get(depth) is some(choice) and choice.rank != 0
}

pub spec fn follows_at(path: [Choice], depth: Int) -> Bool {
  path.get(depth) is some(choice) and choice.rank == 0 and choice.option_count > 1
}
