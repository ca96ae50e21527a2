// Where a call's limits pause a search, and that pausing changes nothing.
import departures { Solution }
import ./helpers/letters { lowest }
import ./helpers/model { Kind, Ranks, Tree }
import ./helpers/searches { Storage, stored }

type Limit = Int where 0 <= it <= 12

// To resume is to carry on in a new search. To rewind is to go back to where it last resumed.
type Call = next | advance(Limit?, Limit?) | collect(Limit?, Limit?) | resume(Storage) | rewind

test "any mix of calls, pauses and checkpoints gives the same sequence" (
  tree: Tree,
  kind: Kind,
  calls: List<Call>,
) {
  expected = tree.solutions_for(kind)
  var search = searches.new(tree, kind), found = List<Solution<Ranks>>()
  var saved = search.checkpoint(), found_when_saved = 0
  for call in calls {
    match call {
      :next => if search.next() is some(solution) { found.push(solution) }
      :advance(steps, total) => match search.advance(steps, total) {
        :found(solution) => found.push(solution)
        :paused => expect not search.is_exhausted()
        :exhausted => expect search.is_exhausted()
      }
      :collect(steps, total) => found.append(search.collect(steps, total))
      :resume(storage) => {
        (saved, found_when_saved) = (stored(search.checkpoint(), storage), found.size)
        search = searches.new(tree, kind)
        search.restore(saved)
      }
      :rewind => {
        search.restore(saved)
        found.truncate(found_when_saved)
      }
    }

    expect found == expected.first_items(found.size)
    expect search.latest == found.last() and search.tally == model.tally_of(found)
    expect search.score_to_beat() == tree.score_to_beat(kind, found)
  }

  expect found + search.collect() == expected
  expect search.has_cut_off == tree.is_cut_short()

  // The pauses have cost no steps.
  var steady = searches.new(tree, kind)
  _ = steady.collect()
  expect search.steps == steady.steps
}

test "a limit on the total gives just the solutions within it" (
  tree: Tree,
  kind: Kind,
  max_total: Limit,
) {
  var search = searches.new(tree, kind)
  expect search.collect(max_total: max_total)
    == tree.solutions_for(kind).filter(it => it.total <= max_total)

  beyond = tree.every_path().map(path => path.total).first_where(total => total > max_total)
  expect search.advance(max_total: max_total) == if beyond is none { :exhausted } else { :paused }
  if beyond is some(total) { expect search.current_total() == total }
}

test "a limit on the total stops the work too, just as the next round is due" (
  tree: Tree,
  kind: Kind,
  max_total: Limit,
) {
  var stepped = searches.new(tree, kind), advanced = copy stepped, collected = copy stepped
  while not stepped.is_exhausted() and stepped.current_total() <= max_total {
    _ = stepped.advance(max_steps: 1)
  }

  while advanced.advance(max_total: max_total) is :found(_) {}
  _ = collected.collect(max_total: max_total)
  expect advanced.steps == stepped.steps and collected.steps == stepped.steps
}

test "a limit that allows nothing pauses a new search, but not one that has ended" {
  var search = lowest()
  expect search.advance(max_total: -1) == :paused and search.steps == 0

  _ = search.collect()
  expect search.advance(max_total: -1) == :exhausted and search.advance(max_steps: 0) == :exhausted
  expect search.current_total() == 2
}

fn endless(number: Int) -> List<Int> { [number + 1] }
fn always_passes(_number: Int) -> Bool { true }

test "a limit on steps pauses even on a path that never ends" {
  var search = departures.satisfy(0, endless, always_passes)
  expect search.advance(max_steps: 0) == :paused and search.steps == 0
  expect search.advance(max_steps: 10) == :paused and search.steps == 10
  expect search.collect(max_steps: 5).is_empty() and search.steps == 15
}

// The advice is to stop, at the number's negative, and the departure is to count on.
fn stop_or_count(number: Int) -> List<Int> {
  if number < 0 { [] } else { [-number, number + 1] }
}

test "a tree may be infinite, if following the advice always finishes" {
  var search = departures.satisfy(1, stop_or_count, always_passes)
  expect search.collect(max_total: 2).map(solution => solution.state) == [-1, -2, -3]
  expect search.next()?.state == -4
}
