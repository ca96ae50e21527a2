// What holds between the parts of any search's progress. A search is proved to keep to it, and a
// saved checkpoint is tested against it.

import ./path { Choice }
import ./tally as tallies { DepthTally }
import ./walk { Walk }

pub spec fn is_consistent(
  walk: Walk,
  steps: Size,
  tally: [DepthTally],
  latest_path: List<Choice>?,
) -> Bool {
  walk.could_have_taken(steps)
    and tallies.is_numbered(tally)
    and (every row in tally { row.followed + row.departed <= steps })
    and if latest_path is some(path) {
      walk.could_have_visited(path) and tallies.could_end_with(tally, path, walk.weights)
    } else {
      tally.is_empty()
    }
}

pub fn parts_agree(
  walk: Walk,
  steps: Size,
  tally: [DepthTally],
  latest_path: List<Choice>?,
) -> Bool {
  claim result == is_consistent(walk, steps, tally, latest_path)

  if not walk.fits_steps(steps) { return false }
  for depth, row in tally {
    if row.depth != depth or row.followed + row.departed > steps { return false }
  }

  path = latest_path else return tally.is_empty()
  walk.fits_visit(path) and tallies.fits_latest(tally, path, walk.weights)
}

// These four are kept apart because a reader's error names the fields of the claim that was broken.

pub fn is_within(walk: Walk, latest_path: List<Choice>?, max_depth: Size?) -> Bool {
  limit = max_depth else return true
  walk.path.size <= limit and (latest_path?.size else 0) <= limit
}

pub fn only_cuts_at_a_limit(has_cut_off: Bool, max_depth: Size?) -> Bool {
  not has_cut_off or max_depth is not none
}

pub fn only_prunes_visits(pruned: Size, steps: Size) -> Bool { pruned <= steps }

pub fn only_prunes_against_a_score(pruned: Size, has_score_to_beat: Bool) -> Bool {
  pruned == 0 or has_score_to_beat
}
