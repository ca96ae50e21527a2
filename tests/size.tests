// Searches of large trees, and the steps that they take.
import bytes
import departures { Checkpoint }

fn two_ways(moves_left: Int) -> List<Int> {
  if moves_left == 0 { [] } else { [moves_left - 1, moves_left - 1] }
}

fn is_finished(moves_left: Int) -> Bool { moves_left == 0 }

test "a tree that's too deep for recursion is searched, saved and restored" {
  var search = departures.satisfy(100_000, two_ways, is_finished), resumed = copy search
  expect search.collect(max_steps: 200_000).size == 1

  resumed.restore(try bytes.try_decode<Checkpoint>(bytes.encode(search.checkpoint())))
  expect resumed.next() is some(solution) and search.next() == solution
}

test "a round visits each state within its allowance just once" {
  var search = departures.satisfy(100, two_ways, is_finished)
  expect search.collect(max_total: 1).size == 101

  // Round 0 has one state at each depth, and round 1 has depth + 1 of them.
  expect search.steps == 101 + 101 * 102 / 2
}
