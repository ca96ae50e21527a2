// A checkpoint's saved score is the score to beat when it was made.
import departures { Checkpoint, Mismatch, Search }
import json
import sim
import tasks
import ./helpers/letters { Letter, as_float, bounded, lowest, options_of, remaining, score_of }
import ./helpers/searches { Storage, stamps, stored }

fn saved_after(take search: Search<Letter>, letter: Letter) -> Checkpoint {
  while search.next() is some(solution) {
    if solution.state == letter { return search.checkpoint() }
  }

  panic("that letter is never given")
}

fn saved_at_end(take search: Search<Letter>) -> Checkpoint {
  _ = search.collect()
  search.checkpoint()
}

test "resuming from a later checkpoint doesn't stop an earlier one from giving its solutions" {
  var search = bounded()
  search.restore_with_score(saved_after(bounded(), :e), 4)
  earlier = saved_after(bounded(), :d)
  if each(true, false) { search.restore_with_score(earlier, 7) } else { search.restore(earlier) }
  expect remaining(edit search) == [:e] and search.steps == 8 and search.pruned == 2
}

test "a checkpoint that's refused for its name doesn't leave its score behind" {
  var monday = lowest(name: "monday"), tuesday = lowest(name: "tuesday")
  monday.set_score_to_beat(3)
  expect tuesday.restore_with_score(monday.checkpoint(), 3) fails :name
  expect tuesday.score_to_beat() is none and remaining(edit tuesday) == [:d, :e]
}

test "nor does one that's refused for want of a bound" {
  var search = bounded(), plain = lowest()
  _ = search.next()
  search.set_score_to_beat(3)
  expect search.collect().is_empty() and search.steps == 4 and search.pruned == 1
  expect plain.restore_with_score(search.checkpoint(), 3) fails :bound
  expect remaining(edit plain) == [:d, :e]
}

fn c_before_b(letter: Letter) -> List<Letter> {
  if letter == :a { [:c, :b] } else { options_of(letter) }
}

test "advice in another order is refused if it changes the latest solution's score" {
  var reordered = departures.minimize(Letter.a, c_before_b, score_of)
  expect reordered.restore_with_score(saved_at_end(lowest()), 4) fails :goal
  expect remaining(edit reordered) == [:f, :d, :e]
}

test "a saved score that isn't the latest solution's is refused" {
  var search = lowest()
  expect search.restore_with_score(saved_after(lowest(), :d), each<Int?>(4, 9, none)) fails :goal
  expect remaining(edit search) == [:d, :e]
}

test "with no solution yet, the saved score has to be the starting score" {
  var search = bounded(starting_score: 3), other = bounded(starting_score: 9)
  expect search.collect().is_empty() and search.steps == 1
  expect other.restore_with_score(search.checkpoint(), 3) fails :goal
  expect remaining(edit other) == [:d, :e]
}

test "a search by test has none for its saved score" {
  var search = stamps(11), resumed = stamps(11)
  _ = search.collect(max_steps: each(0, 7, 100))
  expect resumed.restore_with_score(search.checkpoint(), 5) fails :goal
  resumed.restore_with_score(search.checkpoint(), none)
  expect resumed.score_to_beat() is none and resumed.collect() == search.collect()
}

test "a search by test refuses a checkpoint that's been edited to need a set score" {
  var search = stamps(11)
  edited = json.encode(search.checkpoint()).trim_suffix("}") + `,"needs_set_score":true}`
  expect search.restore_with_score(json.decode<Checkpoint>(edited), each<Int?>(5, none)) fails :goal
}

test "a checkpoint that needs a set score takes any that beats its latest solution's" {
  var search = lowest(), resumed = lowest()
  _ = search.next()
  search.set_score_to_beat(5)
  checkpoint = stored(search.checkpoint(), each(Storage.all))
  expect resumed.restore_with_score(checkpoint, each<Int?>(7, 9, none)) fails :goal

  score = each(5, 6)
  resumed.restore_with_score(checkpoint, score)
  expect resumed.latest?.state == :d and resumed.score_to_beat() == score
  expect remaining(edit resumed) == [:e] and resumed.steps == 16

  // The saved score counts as set.
  resumed.restore(lowest().checkpoint())
  expect resumed.score_to_beat() == score
}

test "a mistaken score is taken back by a checkpoint with its saved score, and not by one alone" {
  var search = bounded()
  start = search.checkpoint()
  _ = search.next()
  after_d = search.checkpoint()
  search.set_score_to_beat(4)
  expect search.collect().is_empty()

  var alone = copy search
  alone.restore(after_d)
  expect alone.score_to_beat() == 4 and alone.collect().is_empty()

  (checkpoint, score, expected) =
    each<(Checkpoint, Int?, List<Letter>)>((after_d, 7, [:e]), (start, none, [:d, :e]))
  search.restore_with_score(checkpoint, score)
  expect remaining(edit search) == expected and search.steps == 8 and search.pruned == 2
}

test "a search whose starting score was replaced by a worse one is resumed and rewound" {
  var search = lowest(starting_score: 5), resumed = lowest(starting_score: 5)
  search.set_score_to_beat(8)
  _ = search.advance(max_steps: 1)
  after_d = saved_after(search, :d)
  expect resumed.restore_with_score(after_d, 8) fails :goal
  resumed.restore_with_score(after_d, 7)
  expect resumed.score_to_beat() == 7

  resumed.restore_with_score(search.checkpoint(), 8)
  expect remaining(edit resumed) == [:d, :e] and resumed.steps == 16
}

test "a wrong score is reported after every other mismatch but a missing bound" {
  (other, mismatch) = each<(Search<Letter>, Mismatch)>(
    (lowest(start: :b, weights: [2], name: "x", max_depth: 2, starting_score: 8), :name),
    (lowest(start: :b, weights: [2], max_depth: 2, starting_score: 8), :max_depth),
    (lowest(start: :b, weights: [2], starting_score: 8), :weights),
    (lowest(start: :b, starting_score: 8), :options),
    (lowest(starting_score: 8), :goal),
  )

  var plain = copy other
  checkpoint = saved_at_end(bounded(starting_score: 8))
  expect plain.restore_with_score(checkpoint, 5) fails reason and reason == mismatch
}

test "a saved score that's NaN is a panic, even if the checkpoint would be refused" {
  sim.allow_panics(1)
  var search = departures.minimize(Letter.a, options_of, as_float, name: each("", "other"))
  _ = search.collect(max_steps: each(0, 3))
  if each(true, false) { search.set_score_to_beat(5.0) }
  checkpoint = search.checkpoint()
  expect tasks.isolated(() => {
    var resumed = departures.minimize(Letter.a, options_of, as_float)
    resumed.restore_with_score(checkpoint, 0.0 / 0.0)
  }) fails tasks.StopReport { reason: :panic, .. }
}
