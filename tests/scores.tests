import departures
import sim
import tasks
import ./helpers/model { Tree }
import ./helpers/searches

test "minimizing gives each path that's lower than all before it" (tree: Tree) {
  var search = searches.new(tree, :lowest)
  expected = tree.record_breakers((a, b) => a < b)
  expect search.collect() == expected
  expect search.latest == expected.last()
  expect search.tally == model.tally_of(expected)
}

test "maximizing gives each path that's higher than all before it" (tree: Tree) {
  var search = searches.new(tree, :highest)
  expect search.collect() == tree.record_breakers((a, b) => a > b)
}

// One decision, among some words.
fn pick(word: Text, words: Str) -> List<Text> {
  if word.is_empty() { words.words().map(option => "{option}") } else { [] }
}

fn as_float(word: Text) -> F64? {
  if word == "undefined" { 0.0 / 0.0 } else { word.to_float() }
}

fn by_size_then_spelling(word: Text) -> (Int, Text)? { (word.size, word) }

test "a score can be a float, and neither a tie nor a dead end is a solution" {
  var search = departures.minimize(Text(), pick(_, "dead 2.5 2.50 7 -0.5"), as_float)
  expect search.collect().map(solution => solution.state) == ["2.5", "-0.5"]
}

test "a score can be a tuple" {
  var search = departures.maximize(Text(), pick(_, "fig pear kiwi plum"), by_size_then_spelling)
  expect search.collect().map(solution => solution.state) == ["fig", "pear", "plum"]
}

test "a NaN is a panic, wherever it comes" {
  sim.allow_panics(1)
  words = each("undefined 1", "1 undefined")
  expect tasks.isolated(() => {
    var search = departures.minimize(Text(), pick(_, words), as_float)
    search.collect()
  }) fails tasks.StopReport { reason: :panic, .. }
}
