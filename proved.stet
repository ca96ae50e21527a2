// Laws about the search as a whole. This file is only here for its proofs, and users can't import
// it.

import bytes
import json
import ./departures { Checkpoint, Search, Solution, counts, in_order }
import ./search/order { earlier_path_differs, take_same_options }
import ./search/path { Choice, Weight, total_of }

pub data Limits { max_steps: Size?, max_total: Int? }
pub type Call = next | advance(Limits) | collect(Limits) | resume

// Gathers the solutions from any series of calls. To resume, it carries on in a copy of `spare`.
pub fn gather(edit search: Search<Int>, spare: Search<Int>, calls: [Call]) -> List<Solution<Int>> {
  // A solution never has less total departure than an earlier one, and never takes the same
  // options.
  claim if succeeds {
    every later in 0..result.size {
      every earlier in 0..later {
        result[earlier].total <= result[later].total
          and not take_same_options(result[earlier].path, result[later].path)
      }
    }
  }

  // The tally counts each of them, and nothing else.
  claim if succeeds { counts(search.tally, old search.tally, result) }

  var found = List<Solution<Int>>()
  for call in calls {
    invariant in_order(found)
    invariant counts(search.tally, old search.tally, found)
    invariant every solution in found {
      solution.total == total_of(solution.path, search.weights())
    }

    invariant if found.last() is some(last) {
      search.latest is some(latest) and latest.path == last.path and latest.total == last.total
    }

    match call {
      :next => if search.next() is some(solution) { found.push(solution) }
      :advance(Limits { max_steps, max_total }) => {
        if search.advance(max_steps, max_total) is :found(solution) { found.push(solution) }
      }
      :collect(Limits { max_steps, max_total }) =>
        found.append(search.collect(max_steps, max_total))
      :resume => {
        checkpoint = search.checkpoint()
        search = spare
        search.restore(checkpoint)
      }
    }
  }

  // The order is strict, so no path can be in it twice.
  prove every later in 0..found.size {
    every earlier in 0..later {
      not take_same_options(found[earlier].path, found[later].path)
    }
  } by {
    earlier_path_differs(found[earlier].path, found[later].path, search.weights())
  }

  found
}

// Whatever the weights, no path that departs can tie with the greedy one, or come before it.
pub proof fn greedy_is_cheapest(greedy: [Choice], other: [Choice], weights: [Weight]) {
  require greedy.all(choice => choice.rank == 0), other.any(choice => choice.rank != 0)
  claim total_of(greedy, weights) == 0 and total_of(other, weights) > 0
}

// The reader refuses no checkpoint that a search has made, and changes none.
pub proof fn checkpoint_reads_back(checkpoint: Checkpoint) {
  claim identical(json.try_decode<Checkpoint>(json.encode(checkpoint)), some(checkpoint))
  claim identical(bytes.try_decode<Checkpoint>(bytes.encode(checkpoint)), some(checkpoint))
}
