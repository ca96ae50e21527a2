// A checkpoint's saved score is the score to beat when it was made.
import departures { Checkpoint, Search }
import ./letters { Letter, bounded, lowest, options_of, score_of }

fn saved_after(take search: Search<Letter>, letter: Letter) -> Checkpoint {
  while search.next() is some(solution) {
    if solution.state == letter { return search.checkpoint() }
  }

  panic("that letter is never given")
}

fn saved_at_end(take search: Search<Letter>) -> Checkpoint {
  _ = search.collect()
  search.checkpoint()
}

fn remaining(edit search: Search<Letter>) -> List<Letter> {
  search.collect().map(solution => solution.state)
}

test "resuming from a later checkpoint doesn't stop an earlier one from giving its solutions" {
  var search = bounded()
  search.restore_with_score(saved_after(bounded(), :e), 4)
  earlier = saved_after(bounded(), :d)
  if each(true, false) { search.restore_with_score(earlier, 7) } else { search.restore(earlier) }
  expect remaining(edit search) == [:e] and search.steps == 8 and search.pruned == 2
}

fn named(name: Str) -> Search<Letter> {
  departures.minimize(Letter.a, options_of, score_of, name: name)
}

test "a checkpoint that's refused for its name doesn't leave its score behind" {
  var monday = named("monday"), tuesday = named("tuesday")
  monday.set_score_to_beat(3)
  expect tuesday.restore_with_score(monday.checkpoint(), 3) fails :name
  expect tuesday.score_to_beat() is none and remaining(edit tuesday) == [:d, :e]
}

test "nor does one that's refused for want of a bound" {
  var search = bounded(), plain = lowest()
  _ = search.next()
  search.set_score_to_beat(3)
  expect search.collect().is_empty() and search.steps == 4 and search.pruned == 1
  expect plain.restore_with_score(search.checkpoint(), 3) fails :bound
  expect remaining(edit plain) == [:d, :e]
}

fn c_before_b(letter: Letter) -> List<Letter> {
  if letter == :a { [:c, :b] } else { options_of(letter) }
}

test "advice in another order is refused if it changes the latest solution's score" {
  var reordered = departures.minimize(Letter.a, c_before_b, score_of)
  expect reordered.restore_with_score(saved_at_end(lowest()), 4) fails :goal
  expect remaining(edit reordered) == [:f, :d, :e]
}

test "a saved score that isn't the latest solution's is refused" {
  var search = lowest()
  expect search.restore_with_score(saved_after(lowest(), :d), each<Int?>(4, 9, none)) fails :goal
  expect remaining(edit search) == [:d, :e]
}
