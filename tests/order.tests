// Which solutions come, in what order, and where they say that they departed.
import departures { Departure }
import ./helpers/model { Tree }
import ./helpers/searches { after_a_stamp, stamps }

test "solutions are the model's, in the model's order" (tree: Tree) {
  var search = searches.new(tree, :passing)
  for solution in tree.solutions() { expect search.next() == solution }
  expect search.next() is none
  expect search.next() is none
}

test "the greedy solution is first if it works" {
  var search = stamps(13, weights: [9, 1])
  expect search.next() is some(first) and first.total == 0 and first.departures.is_empty()
}

test "a solution says where it departed" {
  var search = stamps(11)
  expect search.next()?.departures == [Departure { depth: 0, rank: 1, advised: 6, chosen: 8 }]
  expect search.next()?.departures == [Departure { depth: 1, rank: 1, advised: 1, chosen: 3 }]
}

test "each path to the same state is a solution of its own" {
  var search = stamps(8)
  expect search.next()?.total == 0
  expect search.next()?.total == 1
  expect search.next() is none
}

test "a start that's finished is the only candidate" {
  owed = each(0, 1)
  var search = stamps(owed)
  if owed == 0 { expect search.next() is some(only) and only.path.is_empty() }
  expect search.next() is none
}

fn is_even(owed: Int) -> Bool { owed % 2 == 0 }

test "a state that has options isn't a solution, even if it would pass" {
  var search = departures.satisfy(4, after_a_stamp, is_even)
  expect search.next() is none
}

data Maze { turns_left: Int = 200, is_lost: Bool = false }

fn turns(maze: Maze) -> List<Maze> {
  if maze.turns_left == 0 { return [] }
  next = Maze { ..maze, turns_left: maze.turns_left - 1 }
  [Maze { ..next, is_lost: maze.is_lost or maze.turns_left == 200 }, next]
}

fn is_out(maze: Maze) -> Bool { not maze.is_lost }

// Backtracking would try 2^199 paths first.
test "one early mistake doesn't trap the search" {
  var search = departures.satisfy(Maze {}, turns, is_out)
  expect search.next() is some(way) and way.departures.map(place => place.depth) == [0]
}
