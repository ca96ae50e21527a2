// Counts, at each depth, how many solutions took the advice and how many departed from it.

import ./path { Choice }

// A forced move isn't counted either way, since it says nothing about the advice.
pub data DepthTally { depth: Size, followed: Size = 0, departed: Size = 0 }

// Counts one solution. The tally has a row for each depth, down to its deepest solution's.
pub fn record(edit tally: List<DepthTally>, path: [Choice]) {
  claim tally.size == max(old tally.size, path.size)
  claim if is_numbered(old tally) { is_numbered(tally) }
  claim every depth: Size {
    departed_at(tally, depth) == departed_at(old tally, depth) + Int(departs_at(path, depth))
      and followed_at(tally, depth) == followed_at(old tally, depth) + Int(follows_at(path, depth))
  }

  for depth, choice in path {
    invariant tally.size == max(old tally.size, depth)
    invariant if is_numbered(old tally) { is_numbered(tally) }
    invariant every at: Size {
      departed_at(tally, at)
          == departed_at(old tally, at) + Int(at < depth and departs_at(path, at))
        and followed_at(tally, at)
          == followed_at(old tally, at) + Int(at < depth and follows_at(path, at))
    }

    if depth == tally.size { tally.push(DepthTally { depth }) }
    if choice.departs() {
      tally[depth].departed += 1
    } else if choice.option_count > 1 {
      tally[depth].followed += 1
    }
  }
}

pub fn trouble_spots(tally: [DepthTally]) -> List<DepthTally> {
  tally.filter(row => row.departed > 0).sorted_by(row => (-row.departed, row.followed))
}

pub spec fn is_numbered(tally: [DepthTally]) -> Bool {
  every depth, row in tally { row.depth == depth }
}

pub spec fn departed_at(tally: [DepthTally], depth: Int) -> Int {
  tally.get(depth)?.departed else 0
}

pub spec fn followed_at(tally: [DepthTally], depth: Int) -> Int {
  tally.get(depth)?.followed else 0
}

pub spec fn departs_at(path: [Choice], depth: Int) -> Bool {
  path.get(depth) is some(choice) and choice.rank != 0
}

pub spec fn follows_at(path: [Choice], depth: Int) -> Bool {
  path.get(depth) is some(choice) and choice.rank == 0 and choice.option_count > 1
}
