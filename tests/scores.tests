// Searches by score, and the score to beat, whether it's a solution's, a starting score or a set
// one.
import departures { DepthTally, Search }
import ./helpers/letters { Letter, as_float, bounded, lowest, options_of, with_totals }
import ./helpers/model { Tree }
import ./helpers/panics { panic_of }
import ./helpers/searches

// ---- The states' scores ----

test "minimizing gives each path that's lower than all before it" (tree: Tree) {
  var search = searches.new(tree, :lowest)
  expected = tree.record_breakers((a, b) => a < b)
  expect search.collect() == expected
  expect search.latest == expected.last()
  expect search.tally == model.tally_of(expected)
}

test "maximizing gives each path that's higher than all before it" (tree: Tree) {
  var search = searches.new(tree, :highest)
  expect search.collect() == tree.record_breakers((a, b) => a > b)
}

// One decision, among some words.
fn pick(word: Text, words: Str) -> List<Text> {
  if word.is_empty() { words.words().map(option => "{option}") } else { [] }
}

fn parse_score(word: Text) -> F64? {
  if word == "undefined" { 0.0 / 0.0 } else { word.to_float() }
}

fn by_size_then_spelling(word: Text) -> (Int, Text)? { (word.size, word) }

test "a score can be a float, and neither a tie nor a dead end is a solution" {
  var search = departures.minimize(Text(), pick(_, "dead 2.5 2.50 7 -0.5"), parse_score)
  expect search.collect().map(solution => solution.state) == ["2.5", "-0.5"]
}

test "a score can be a tuple" {
  var search = departures.maximize(Text(), pick(_, "fig pear kiwi plum"), by_size_then_spelling)
  expect search.collect().map(solution => solution.state) == ["fig", "pear", "plum"]
}

test "a NaN is a panic, wherever it comes" {
  words = each("undefined 1", "1 undefined")
  expect panic_of(() => {
    var search = departures.minimize(Text(), pick(_, words), parse_score)
    _ = search.collect()
  }) == "a score is NaN: return none for a state that has no score"
}

// ---- A starting score ----

test "a starting score is the score to beat, but is no solution" {
  var search = lowest(starting_score: 7)
  expect search.score_to_beat() == 7 and search.latest is none and search.tally.is_empty()
  expect with_totals(search.collect()) == [(:e, 1)] and search.score_to_beat() == 4
  expect search.tally
    == [DepthTally { depth: 0, followed: 1 }, DepthTally { depth: 1, departed: 1 }]
}

test "the greedy path comes first if it beats any starting score" {
  var search = each(lowest(), lowest(starting_score: 8))
  expect with_totals(search.collect()) == [(:d, 0), (:e, 1)] and search.steps == 16
}

test "a tie with the starting score isn't enough" {
  var search = lowest(starting_score: 4)
  expect search.collect().is_empty() and search.steps == 16 and search.score_to_beat() == 4
}

test "a starting score that's NaN is a panic at once" {
  is_for_lowest = each(true, false)
  expect panic_of(() => {
    _ = if is_for_lowest {
      departures.minimize(Letter.a, options_of, as_float, starting_score: 0.0 / 0.0)
    } else {
      departures.maximize(Letter.a, options_of, as_float, starting_score: 0.0 / 0.0)
    }
  }) == "the starting score is NaN: pass none for a search that has none"
}

// ---- A set score ----

test "a set score is the score to beat until a solution beats it, but is no solution" {
  var search = lowest()
  expect search.next()?.state == :d
  search.set_score_to_beat(5)
  expect search.score_to_beat() == 5 and search.steps == 3 and search.latest?.state == :d

  expect with_totals(search.collect()) == [(:e, 1)]
  expect search.score_to_beat() == 4 and search.steps == 16
  expect search.tally
    == [DepthTally { depth: 0, followed: 2 }, DepthTally { depth: 1, followed: 1, departed: 1 }]
}

test "a tie with a set score isn't enough" {
  var search = lowest()
  _ = search.next()
  search.set_score_to_beat(4)
  expect search.collect().is_empty() and search.steps == 16 and search.score_to_beat() == 4
  expect search.latest?.state == :d
  expect search.tally
    == [DepthTally { depth: 0, followed: 1 }, DepthTally { depth: 1, followed: 1 }]
}

test "a score can be set before the first step" {
  var search = lowest()
  search.set_score_to_beat(7)
  expect search.latest is none and with_totals(search.collect()) == [(:e, 1)]
}

test "a set score takes the place of a starting score, or of one that was set before" {
  var search = lowest(starting_score: 8)
  search.set_score_to_beat(6)
  search.set_score_to_beat(5)
  expect search.score_to_beat() == 5 and with_totals(search.collect()) == [(:e, 1)]
}

test "a search that has ended stays ended" {
  var search = lowest()
  _ = search.collect()
  search.set_score_to_beat(2)
  expect search.is_exhausted() and search.next() is none and search.steps == 16
  expect search.latest?.state == :e and search.score_to_beat() == 2
}

test "before the first step, a worse score is taken too" {
  var search = lowest(starting_score: each<Int?>(none, 3))
  if each(true, false) { search.set_score_to_beat(2) }
  search.set_score_to_beat(8)
  expect search.score_to_beat() == 8 and with_totals(search.collect()) == [(:d, 0), (:e, 1)]
}

test "a score that's worse than the latest solution's brings no worse solution" {
  var search = lowest()
  _ = search.next()
  search.set_score_to_beat(each(7, 10))
  expect search.score_to_beat() == 7 and with_totals(search.collect()) == [(:e, 1)]

  // It would otherwise have ended with four paths that beat its score.
  search.set_score_to_beat(10)
  expect search.score_to_beat() == 4
}

// By then the plain search has gone by D, and the other has pruned every path.
test "a search that has taken steps with one score doesn't take a worse one" {
  starting_score = each<Int?>(none, 3)
  var search = each(lowest(starting_score: starting_score), bounded(starting_score: starting_score))
  if starting_score is none { search.set_score_to_beat(3) }
  _ = search.collect(max_steps: 3)
  search.set_score_to_beat(8)
  expect search.score_to_beat() == 3 and search.collect().is_empty()
}

fn is_e(letter: Letter) -> Bool { letter == :e }

fn panic_of_setting<Score: Ordered + Owned + Copy>(
  search: Search<Letter, Score>,
  score: Score,
) -> Text? {
  panic_of(() => {
    var changed = copy search
    changed.set_score_to_beat(score)
  })
}

test "setting NaN is a panic at once" {
  var search = each(
    departures.minimize(Letter.a, options_of, as_float),
    departures.maximize(Letter.a, options_of, as_float, starting_score: 1.0),
  )

  _ = search.collect(max_steps: each(0, 3, 16))
  expect panic_of_setting(search, 5.0) is none
  expect panic_of_setting(search, 0.0 / 0.0) == "the score to beat can't be set to NaN"
}

test "setting a score on a search by test is a panic at once" {
  var search = departures.satisfy(Letter.a, options_of, is_e)
  _ = search.collect(max_steps: each(0, 3, 16))
  expect panic_of_setting(search, 5) == "a search by test has no score to beat"
}
