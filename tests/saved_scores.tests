// A checkpoint's saved score is the score to beat when it was made.
import departures { Checkpoint }
import ./helpers/letters { Letter, bounded, lowest, remaining, saved_after }

test "resuming from a later checkpoint doesn't stop an earlier one from giving its solutions" {
  var search = bounded()
  search.restore_with_score(saved_after(bounded(), :e), 4)
  earlier = saved_after(bounded(), :d)
  if each(true, false) { search.restore_with_score(earlier, 7) } else { search.restore(earlier) }
  expect remaining(edit search) == [:e] and search.steps == 8 and search.pruned == 2
}

test "a mistaken score is taken back by a checkpoint with its saved score, and not by one alone" {
  var search = bounded()
  start = search.checkpoint()
  _ = search.next()
  after_d = search.checkpoint()
  search.set_score_to_beat(4)
  expect search.collect().is_empty()

  var alone = copy search
  alone.restore(after_d)
  expect alone.score_to_beat() == 4 and alone.collect().is_empty()

  (checkpoint, score, expected) =
    each<(Checkpoint, Int?, List<Letter>)>((after_d, 7, [:e]), (start, none, [:d, :e]))
  search.restore_with_score(checkpoint, score)
  expect remaining(edit search) == expected and search.steps == 8 and search.pruned == 2
}

test "a search whose starting score was replaced by a worse one is resumed and rewound" {
  var search = lowest(starting_score: 5), resumed = lowest(starting_score: 5)
  search.set_score_to_beat(8)
  _ = search.advance(max_steps: 1)
  after_d = saved_after(search, :d)
  expect resumed.restore_with_score(after_d, 8) fails :goal
  resumed.restore_with_score(after_d, 7)
  expect resumed.score_to_beat() == 7

  resumed.restore_with_score(search.checkpoint(), 8)
  expect remaining(edit resumed) == [:d, :e] and resumed.steps == 16
}
