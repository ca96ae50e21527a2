import departures { DepthTally, Search }
import sim
import tasks
import ./helpers/letters { Letter, as_float, bounded, lowest, options_of, with_totals }

test "a set score is the score to beat until a solution beats it, but is no solution" {
  var search = lowest()
  expect search.next()?.state == :d
  search.set_score_to_beat(5)
  expect search.score_to_beat() == 5 and search.steps == 3 and search.latest?.state == :d

  expect with_totals(search.collect()) == [(:e, 1)]
  expect search.score_to_beat() == 4 and search.steps == 16
  expect search.tally
    == [DepthTally { depth: 0, followed: 2 }, DepthTally { depth: 1, followed: 1, departed: 1 }]
}

test "a tie with a set score isn't enough" {
  var search = lowest()
  _ = search.next()
  search.set_score_to_beat(4)
  expect search.collect().is_empty() and search.steps == 16 and search.score_to_beat() == 4
  expect search.latest?.state == :d
  expect search.tally
    == [DepthTally { depth: 0, followed: 1 }, DepthTally { depth: 1, followed: 1 }]
}

test "a score can be set before the first step" {
  var search = lowest()
  search.set_score_to_beat(7)
  expect search.latest is none and with_totals(search.collect()) == [(:e, 1)]
}

test "a set score takes the place of a starting score, or of one that was set before" {
  var search = lowest(starting_score: 8)
  search.set_score_to_beat(6)
  search.set_score_to_beat(5)
  expect search.score_to_beat() == 5 and with_totals(search.collect()) == [(:e, 1)]
}

test "a search that has ended stays ended" {
  var search = lowest()
  _ = search.collect()
  search.set_score_to_beat(2)
  expect search.is_exhausted() and search.next() is none and search.steps == 16
  expect search.latest?.state == :e and search.score_to_beat() == 2
}

test "before the first step, a worse score is taken too" {
  var search = lowest(starting_score: each<Int?>(none, 3))
  if each(true, false) { search.set_score_to_beat(2) }
  search.set_score_to_beat(8)
  expect search.score_to_beat() == 8 and with_totals(search.collect()) == [(:d, 0), (:e, 1)]
}

test "a score that's worse than the latest solution's brings no worse solution" {
  var search = lowest()
  _ = search.next()
  search.set_score_to_beat(each(7, 10))
  expect search.score_to_beat() == 7 and with_totals(search.collect()) == [(:e, 1)]

  // It would otherwise have ended with four paths that beat its score.
  search.set_score_to_beat(10)
  expect search.score_to_beat() == 4
}

// By then the plain search has gone by D, and the other has pruned every path.
test "a search that has taken steps with one score doesn't take a worse one" {
  starting_score = each<Int?>(none, 3)
  var search = each(lowest(starting_score: starting_score), bounded(starting_score: starting_score))
  if starting_score is none { search.set_score_to_beat(3) }
  _ = search.collect(max_steps: 3)
  search.set_score_to_beat(8)
  expect search.score_to_beat() == 3 and search.collect().is_empty()
}

fn is_e(letter: Letter) -> Bool { letter == :e }

// Sets a score on a copy of the search, and fails if that panics.
fn set_in_isolation<Score: Ordered + Owned + Copy>(search: Search<Letter, Score>, score: Score) {
  tasks.isolated(() => {
    var changed = copy search
    changed.set_score_to_beat(score)
  })
}

test "setting NaN is a panic at once" {
  sim.allow_panics(1)
  var search = each(
    departures.minimize(Letter.a, options_of, as_float),
    departures.maximize(Letter.a, options_of, as_float, starting_score: 1.0),
  )

  _ = search.collect(max_steps: each(0, 3, 16))
  set_in_isolation(search, 5.0)
  expect set_in_isolation(search, 0.0 / 0.0) fails tasks.StopReport { reason: :panic, .. }
}

test "setting a score on a search by test is a panic at once" {
  sim.allow_panics(1)
  var search = departures.satisfy(Letter.a, options_of, is_e)
  _ = search.collect(max_steps: each(0, 3, 16))
  expect set_in_isolation(search, 5) fails tasks.StopReport { reason: :panic, .. }
}
