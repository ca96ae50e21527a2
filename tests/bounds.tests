import departures { Search }
import sim
import tasks
import ./helpers/letters {
  Letter, bound_of, bounded, lowest, options_of, score_of, visits, with_totals,
}

test "a true bound gives the same solutions in fewer steps" {
  (start, to_beat) = each<(Search<Letter>, Int)>((bounded(), 4), (letters.negated(), -4))

  var search = copy start, watched = copy start
  expect with_totals(search.collect()) == [(:d, 0), (:e, 1)]
  expect search.steps == 8 and search.pruned == 2 and search.score_to_beat() == to_beat
  expect visits(edit watched) == "a b d a (c) b e (d)"
}

fn options_except_of_c(letter: Letter) -> List<Letter> {
  if letter == :c { panic("C's options shouldn't be asked for") }
  options_of(letter)
}

fn score_only_e(letter: Letter) -> Int? {
  if letter != :e { panic("only E should be scored") }
  letter.score
}

test "a pruned state isn't asked for its options, or scored" {
  var search = each(
    departures.minimize(Letter.a, options_except_of_c, score_of, bound_of: bound_of),
    departures.minimize(Letter.a, options_of, score_only_e, starting_score: 7, bound_of: bound_of),
  )

  expect search.collect().last()?.state == :e
}

fn panicking_bound(_letter: Letter) -> Int { panic("the bound was asked for") }

// A stored function can't count its calls, so this finds the steps that make one by their panics.
test "the bound is asked at each visit once there's a score to beat, and not by restore" {
  sim.allow_panics(5)
  var search = bounded(), asking_steps = List<Int>()
  for step in 1..=9 {
    var probe = lowest(bound: panicking_bound)
    probe.restore(search.checkpoint())
    _ = tasks.isolated(() => {
      var stepped = copy probe
      stepped.advance(max_steps: 1)
    }) catch _ {
      asking_steps.push(step)
    }

    _ = search.advance(max_steps: 1)
  }

  expect asking_steps == [4, 5, 6, 7, 8]
}

test "even the start can be pruned" {
  var search = bounded(starting_score: 3)
  expect visits(edit search) == "(a)" and search.steps == 1
  expect search.latest is none and search.score_to_beat() == 3
}

test "a pruned state isn't cut off, even at the depth limit" {
  (starting_score, pruned, has_cut_off) = each((4, 3, false), (5, 1, true))
  var search = bounded(max_depth: 1, starting_score: starting_score)
  expect search.collect().is_empty() and search.steps == 5
  expect search.pruned == pruned and search.has_cut_off == has_cut_off
}

fn untrue_of_b(letter: Letter) -> Int {
  if letter == :b { 7 } else { letter.bound }
}

test "an untrue bound loses a solution" {
  var search = lowest(bound: untrue_of_b)
  expect with_totals(search.collect()) == [(:d, 0)] and search.steps == 6 and search.pruned == 2
}

fn nan(_letter: Letter) -> F64 { 0.0 / 0.0 }

test "a bound that's NaN is a panic when it's asked for" {
  sim.allow_panics(1)
  var search = departures.minimize(Letter.a, options_of, letters.as_float, bound_of: nan)
  expect search.next()?.state == :d
  expect tasks.isolated(() => {
    var stepped = copy search
    stepped.advance(max_steps: 1)
  }) fails tasks.StopReport { reason: :panic, .. }
}
