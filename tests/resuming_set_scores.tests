// A checkpoint holds no scores, so one that was set has to be set again.
import json
import ./helpers/letters { bounded, lowest, with_totals }
import ./helpers/searches { Storage, stored }

test "a checkpoint resumes from every step, once its score is set again" {
  (set_after, score) = each<(Size, Int)>((0, 3), (0, 7), (3, 4), (3, 5), (6, 4), (16, 2))
  new = each(lowest(), bounded(), bounded(starting_score: 8))
  var search = copy new, resumed = copy new
  _ = search.collect(max_steps: set_after)
  search.set_score_to_beat(score)
  _ = search.collect(max_steps: each(0..=16))

  resumed.set_score_to_beat(try search.score_to_beat())
  resumed.restore(stored(search.checkpoint(), each(Storage.all)))
  expect resumed.score_to_beat() == search.score_to_beat() and resumed.latest == search.latest
  expect resumed.collect() == search.collect()
  expect resumed.steps == search.steps and resumed.pruned == search.pruned
}

test "a score that a solution has reached needn't be set again" {
  var search = lowest(), plain = lowest(), resumed = lowest()
  search.set_score_to_beat(8)
  _ = search.next()
  search.set_score_to_beat(each(7, 9))
  _ = plain.next()
  expect json.encode(search.checkpoint()) == json.encode(plain.checkpoint())

  resumed.restore(search.checkpoint())
  expect resumed.score_to_beat() == 7 and with_totals(resumed.collect()) == [(:e, 1)]
}

test "a solution that doesn't beat a replaced starting score is still restored" {
  var search = lowest(starting_score: 5), resumed = lowest(starting_score: 5)
  search.set_score_to_beat(8)
  expect search.next()?.state == :d
  checkpoint = stored(search.checkpoint(), each(Storage.all))
  expect resumed.restore(checkpoint) fails :goal

  resumed.set_score_to_beat(each(7, 8))
  resumed.restore(checkpoint)
  expect resumed.score_to_beat() == 7 and with_totals(resumed.collect()) == [(:e, 1)]
}

test "a score that's set stays set when the search is rewound" {
  var search = lowest()
  _ = search.collect(max_steps: each(0, 3))
  before_setting = search.checkpoint()
  search.set_score_to_beat(5)
  after_setting = search.checkpoint()
  _ = search.collect()

  search.restore(stored(each(before_setting, after_setting), each(Storage.all)))
  expect search.score_to_beat() == 5 and with_totals(search.collect()) == [(:e, 1)]
}

test "so does one that was no better than the latest solution" {
  var search = lowest()
  start = search.checkpoint()
  _ = search.collect()
  search.set_score_to_beat(6)
  search.restore(start)
  expect search.score_to_beat() == 6 and with_totals(search.collect()) == [(:e, 1)]
}
