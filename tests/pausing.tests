import departures { Solution }
import ./model { Ranks, Tree }
import ./searches

type Limit = Int where 0 <= it <= 12
type Call = next | advance(Limit?, Limit?) | collect(Limit?, Limit?)

test "any mix of calls and pauses gives the same sequence" (tree: Tree, calls: List<Call>) {
  var search = searches.for_passing(tree), found = List<Solution<Ranks>>()
  for call in calls {
    match call {
      :next => if search.next() is some(solution) { found.push(solution) }
      :advance(steps, total) => match search.advance(steps, total) {
        :found(solution) => found.push(solution)
        :paused => expect not search.is_exhausted()
        :exhausted => expect search.is_exhausted()
      }
      :collect(steps, total) => found.append(search.collect(steps, total))
    }
  }

  expect found + search.collect() == tree.solutions()
}

test "a limit on the total gives just the solutions within it" (tree: Tree, max_total: Limit) {
  var search = searches.for_passing(tree)
  expect search.collect(max_total: max_total)
    == tree.solutions().filter(it => it.total <= max_total)

  beyond = tree.every_path().map(path => path.total).first_where(total => total > max_total)
  expect search.advance(max_total: max_total) == if beyond is none { :exhausted } else { :paused }
  if beyond is some(total) { expect search.current_total() == total }
}

fn endless(number: Int) -> List<Int> { [number + 1] }
fn always_passes(_number: Int) -> Bool { true }

test "a limit on steps pauses even on a path that never ends" {
  var search = departures.satisfy(0, endless, always_passes)
  expect search.advance(max_steps: 0) == :paused and search.steps == 0
  expect search.advance(max_steps: 10) == :paused and search.steps == 10
  expect search.collect(max_steps: 5).is_empty() and search.steps == 15
}

// The advice is to stop, at the number's negative, and the departure is to count on.
fn stop_or_count(number: Int) -> List<Int> {
  if number < 0 { [] } else { [-number, number + 1] }
}

test "a tree may be infinite, if following the advice always finishes" {
  var search = departures.satisfy(1, stop_or_count, always_passes)
  expect search.collect(max_total: 2).map(solution => solution.state) == [-1, -2, -3]
  expect search.next()?.state == -4
}
