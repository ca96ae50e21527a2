// What the tally counts.
import ./helpers/model { Tree }
import ./helpers/searches

test "the tally always counts just the solutions that were given" (tree: Tree) {
  var search = searches.new(tree, :passing)
  solutions = tree.solutions()
  for given in 0..=solutions.size {
    expect search.tally == model.tally_of(solutions[..given])
    _ = search.next()
  }

  expect search.tally == model.tally_of(solutions)
  by_depth = search.trouble_spots().sorted_by(row => row.depth)
  expect by_depth == search.tally.filter(row => row.departed > 0)
}
