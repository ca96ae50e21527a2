import departures { DepthTally }
import sim
import tasks
import ./helpers/letters { Letter, as_float, lowest, with_totals }

test "a starting score is the score to beat, but is no solution" {
  var search = lowest(starting_score: 7)
  expect search.score_to_beat() == 7 and search.latest is none and search.tally.is_empty()
  expect with_totals(search.collect()) == [(:e, 1)] and search.score_to_beat() == 4
  expect search.tally
    == [DepthTally { depth: 0, followed: 1 }, DepthTally { depth: 1, departed: 1 }]
}

test "the greedy path comes first if it beats any starting score" {
  var search = each(lowest(), lowest(starting_score: 8))
  expect with_totals(search.collect()) == [(:d, 0), (:e, 1)] and search.steps == 16
}

test "a tie with the starting score isn't enough" {
  var search = lowest(starting_score: 4)
  expect search.collect().is_empty() and search.steps == 16 and search.score_to_beat() == 4
}

test "a starting score that's NaN is a panic at once" {
  sim.allow_panics(1)
  is_for_lowest = each(true, false)
  expect tasks.isolated(() => {
    if is_for_lowest {
      departures.minimize(Letter.a, letters.options_of, as_float, starting_score: 0.0 / 0.0).steps
    } else {
      departures.maximize(Letter.a, letters.options_of, as_float, starting_score: 0.0 / 0.0).steps
    }
  }) fails tasks.StopReport { reason: :panic, .. }
}
