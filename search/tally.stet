// Counts, at each depth, how many solutions took the advice and how many departed from it.

import ./path { Choice }

// A forced move isn't counted either way, since it says nothing about the advice.
pub data DepthTally { depth: Size, followed: Size = 0, departed: Size = 0 }

// Counts one solution. The tally has a row for each depth, down to its deepest solution's.
pub fn record(edit tally: List<DepthTally>, path: [Choice]) {
  for depth, choice in path {
    if depth == tally.size { tally.push(DepthTally { depth }) }
    if choice.departs() {
      tally[depth].departed += 1
    } else if choice.option_count > 1 {
      tally[depth].followed += 1
    }
  }
}

pub fn trouble_spots(tally: [DepthTally]) -> List<DepthTally> {
  tally.filter(row => row.departed > 0).sorted_by(row => (-row.departed, row.followed))
}
