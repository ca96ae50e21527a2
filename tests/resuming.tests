// What a search does once it has accepted a checkpoint. A checkpoint holds no scores, so a search
// by score is resumed by `restore_with_score`, or by `restore` after any set score is set again.
import bytes
import departures { Checkpoint, Solution }
import json
import ./helpers/letters {
  Letter, bound_of, bounded, lowest, options_of, remaining, saved_after, saved_at_end, score_of,
  visits, with_totals,
}
import ./helpers/model { Bound, Kind, Ranks, ScoredKind, Setting, StartingScore, Tree, TrueBound }
import ./helpers/searches { Storage, maze, set_those_due, stored }

// ---- With no set score ----

type Stride = Int where 1 <= it <= 30

test "a search that's saved and restored again and again keeps up with one that isn't" (
  tree: Tree,
  kind: Kind,
  bound: Bound?,
  stride: Stride,
) {
  var steady = searches.new(tree, kind, bound: bound), saved = json.encode(steady.checkpoint())
  loop {
    var resumed = searches.new(tree, kind, bound: bound)
    resumed.restore(json.decode<Checkpoint>(saved))
    expect resumed.latest == steady.latest and resumed.tally == steady.tally
    expect resumed.steps == steady.steps and resumed.is_exhausted() == steady.is_exhausted()
    expect resumed.has_cut_off == steady.has_cut_off
    expect resumed.pruned == steady.pruned and resumed.score_to_beat() == steady.score_to_beat()
    if steady.is_exhausted() { break }

    expect resumed.collect(max_steps: stride) == steady.collect(max_steps: stride)
    saved = json.encode(resumed.checkpoint())
  }
}

test "the maze resumes from every step, but only with its own limit" {
  storage = each(Storage.all)
  var search = maze(max_depth: 5), steady = copy search
  var remaining = steady.collect()
  loop {
    checkpoint = stored(search.checkpoint(), storage)
    var resumed = maze(max_depth: 5)
    resumed.restore(checkpoint)
    expect resumed.has_cut_off == search.has_cut_off
    expect resumed.collect() == remaining and resumed.has_cut_off

    for limit in [some(Size(4)), some(6), none] {
      var other = maze(limit)
      expect other.restore(checkpoint) fails :max_depth
    }

    if search.is_exhausted() { break }
    if search.advance(max_steps: 1) is :found(_) { remaining.remove(0) }
  }
}

test "a checkpoint resumes from every step, and needs a bound once it has pruned" {
  steps = each(0..=8)
  var search = bounded(), resumed = bounded(), plain = lowest()
  _ = search.collect(max_steps: steps)
  checkpoint = stored(search.checkpoint(), each(Storage.all))

  resumed.restore(checkpoint)
  expect resumed.score_to_beat() == search.score_to_beat() and resumed.pruned == search.pruned
  remaining = search.collect()
  expect resumed.collect() == remaining and resumed.steps == 8 and resumed.pruned == 2

  if steps <= 4 {
    plain.restore(checkpoint)
    expect plain.collect() == remaining
  } else {
    expect plain.restore(checkpoint) fails :bound
    expect json.encode(plain.checkpoint()) == json.encode(lowest().checkpoint())
    expect with_totals(plain.collect()) == [(:d, 0), (:e, 1)] and plain.steps == 16
  }
}

// ---- With a saved score ----

test "resuming from a later checkpoint doesn't stop an earlier one from giving its solutions" {
  var search = bounded()
  search.restore_with_score(saved_after(bounded(), :e), 4)
  earlier = saved_after(bounded(), :d)
  if each(true, false) { search.restore_with_score(earlier, 7) } else { search.restore(earlier) }
  expect remaining(edit search) == [:e] and search.steps == 8 and search.pruned == 2
}

test "a search whose starting score was replaced by a worse one is resumed and rewound" {
  var search = lowest(starting_score: 5), resumed = lowest(starting_score: 5)
  search.set_score_to_beat(8)
  _ = search.advance(max_steps: 1)
  after_d = saved_after(search, :d)
  expect resumed.restore_with_score(after_d, 8) fails :goal
  resumed.restore_with_score(after_d, 7)
  expect resumed.score_to_beat() == 7

  resumed.restore_with_score(search.checkpoint(), 8)
  expect remaining(edit resumed) == [:d, :e] and resumed.steps == 16
}

test "a search for the highest score, with weights, resumes with the score that was set" {
  var search = departures.maximize(Letter.a, options_of, score_of, weights: [3, 1])
  var resumed = copy search
  expect search.next()?.state == :d
  search.set_score_to_beat(8)
  expect resumed.restore_with_score(search.checkpoint(), 7) fails :goal

  resumed.restore_with_score(search.checkpoint(), 8)
  expect with_totals(resumed.collect()) == [(:f, 3)] and resumed.steps == 20
}

fn with_a_label(letter: Letter) -> (Int, Text)? { (try letter.score, "x") }

test "every part of a tuple counts, in a saved score and in a set one" {
  var search = departures.minimize(Letter.a, options_of, with_a_label), resumed = copy search
  expect search.next()?.state == :d
  expect resumed.restore_with_score(search.checkpoint(), (7, "y")) fails :goal

  resumed.restore_with_score(search.checkpoint(), (7, "x"))
  resumed.set_score_to_beat((4, "y"))
  expect with_totals(resumed.collect()) == [(:e, 1)] and resumed.score_to_beat() == (4, "x")
}

fn always_seven(_letter: Letter) -> Int { 7 }

test "what an untrue bound lost stays lost in its checkpoint, unless the name changes with it" {
  var untrue = lowest(name: "bound 1", bound: always_seven)
  expect remaining(edit untrue) == [:d] and untrue.steps == 4 and untrue.pruned == 1

  var mended = lowest(name: "bound 1", bound: bound_of)
  mended.restore_with_score(untrue.checkpoint(), 7)
  expect mended.collect().is_empty()

  var renamed = lowest(name: "bound 2", bound: bound_of)
  expect renamed.restore_with_score(untrue.checkpoint(), 7) fails :name
  expect remaining(edit renamed) == [:d, :e] and renamed.steps == 8 and renamed.pruned == 2
}

// A score to set, and then a step to go to, by its checkpoint and saved score.
data Jump { stray_score: StartingScore?, step: u8 }
type Jumps = List<Jump> where it.size <= 6

test "a saved score resumes the model's visits, whatever was set or restored before" (
  tree: Tree,
  kind: ScoredKind,
  bound: Bound?,
  settings: List<Setting>,
  jumps: Jumps,
  storage: Storage,
) {
  visits = tree.visits(kind, bound, settings)
  var steady = searches.new(tree, kind, bound: bound), resumed = copy steady
  var checkpoints = List<Checkpoint>()
  for step in 0..visits.size {
    set_those_due(edit steady, settings, step)
    checkpoints.push(steady.checkpoint())
    _ = steady.advance(max_steps: 1)
  }

  for jump in jumps {
    if jump.stray_score is some(score) { resumed.set_score_to_beat(score) }
    first = Int(jump.step) % visits.size
    resumed.restore_with_score(stored(checkpoints[first], storage), visits[first].to_beat)
    for visit in visits[first..] {
      expect resumed.score_to_beat() == visit.to_beat
      expect resumed.collect(max_steps: 1).map(solution => solution.state)
        == if visit.outcome == :solution { [visit.state] } else { [] }
      set_those_due(edit resumed, settings, resumed.steps)
    }

    expect resumed.is_exhausted() and resumed.steps == visits.size
    expect resumed.pruned == visits.count(visit => visit.outcome == :pruned)
    expect resumed.latest == steady.latest and resumed.tally == steady.tally
  }
}

// ---- With a set score, by `restore` alone ----

test "a checkpoint resumes from every step, once its score is set again" {
  (set_after, score) = each<(Size, Int)>((0, 3), (0, 7), (3, 4), (3, 5), (6, 4), (16, 2))
  new = each(lowest(), bounded(), bounded(starting_score: 8))
  var search = copy new, resumed = copy new
  _ = search.collect(max_steps: set_after)
  search.set_score_to_beat(score)
  _ = search.collect(max_steps: each(0..=16))

  resumed.set_score_to_beat(try search.score_to_beat())
  resumed.restore(stored(search.checkpoint(), each(Storage.all)))
  expect resumed.score_to_beat() == search.score_to_beat() and resumed.latest == search.latest
  expect resumed.collect() == search.collect()
  expect resumed.steps == search.steps and resumed.pruned == search.pruned
}

test "a score that a solution has reached needn't be set again" {
  var search = lowest(), plain = lowest(), resumed = lowest()
  search.set_score_to_beat(8)
  _ = search.next()
  search.set_score_to_beat(each(7, 9))
  _ = plain.next()
  expect json.encode(search.checkpoint()) == json.encode(plain.checkpoint())

  resumed.restore(search.checkpoint())
  expect resumed.score_to_beat() == 7 and with_totals(resumed.collect()) == [(:e, 1)]
}

test "a solution that doesn't beat a replaced starting score is still restored" {
  var search = lowest(starting_score: 5), resumed = lowest(starting_score: 5)
  search.set_score_to_beat(8)
  expect search.next()?.state == :d
  checkpoint = stored(search.checkpoint(), each(Storage.all))
  expect resumed.restore(checkpoint) fails :goal

  resumed.set_score_to_beat(each(7, 8))
  resumed.restore(checkpoint)
  expect resumed.score_to_beat() == 7 and with_totals(resumed.collect()) == [(:e, 1)]
}

test "a search makes the model's visits, and so does one that's resumed at every step" (
  tree: Tree,
  kind: ScoredKind,
  bound: Bound?,
  settings: List<Setting>,
  storage: Storage,
) {
  new = searches.new(tree, kind, bound: bound)
  var steady = copy new, resumed = copy new, found = List<Solution<Ranks>>(), pruned = 0
  solutions = tree.solutions()
  for step, visit in tree.visits(kind, bound, settings) {
    set_those_due(edit steady, settings, step)
    set_those_due(edit resumed, settings, step)
    checkpoint = stored(resumed.checkpoint(), storage)
    expect searches.next_visit(checkpoint) == visit.state

    // A search that isn't set the score again only resumes if it doesn't need to be.
    resumed = copy new
    resumed.restore(checkpoint) catch :goal {
      resumed.set_score_to_beat(try visit.to_beat)
      resumed.restore(checkpoint)
    }

    expect steady.score_to_beat() == visit.to_beat and resumed.score_to_beat() == visit.to_beat
    expected = solutions.filter(it => visit.outcome == :solution and it.state == visit.state)
    expect steady.collect(max_steps: 1) == expected and resumed.collect(max_steps: 1) == expected

    found.append(expected)
    if visit.outcome == :pruned { pruned += 1 }
    for search in [steady, resumed] {
      expect search.steps == step + 1 and search.pruned == pruned
      expect search.latest == found.last() and search.tally == model.tally_of(found)
    }
  }

  expect steady.is_exhausted() and resumed.is_exhausted()
}

// ---- Rewinding ----

test "an earlier checkpoint, kept as bytes, rewinds a search" (tree: Tree, kind: Kind, steps: u8) {
  var search = searches.new(tree, kind)
  _ = search.collect(max_steps: steps)
  saved = bytes.encode(search.checkpoint())
  rest = search.collect()
  tally = search.tally

  search.restore(try bytes.try_decode<Checkpoint>(saved))
  expect search.collect() == rest and search.tally == tally
}

test "rewinding forgets a state that was cut off later" {
  var search = maze(max_depth: 5)
  _ = search.collect(max_steps: 5)
  checkpoint = search.checkpoint()
  expect search.advance(max_steps: 1) == :paused and search.has_cut_off

  search.restore(checkpoint)
  expect not search.has_cut_off
}

test "rewinding to before the first solution brings back the starting score" {
  var search = lowest(starting_score: 7)
  checkpoint = stored(search.checkpoint(), each(Storage.all))
  _ = search.collect()
  search.restore(checkpoint)
  expect search.score_to_beat() == 7 and with_totals(search.collect()) == [(:e, 1)]
}

test "a score that's set stays set when the search is rewound" {
  var search = lowest()
  _ = search.collect(max_steps: each(0, 3))
  before_setting = search.checkpoint()
  search.set_score_to_beat(5)
  after_setting = search.checkpoint()
  _ = search.collect()

  search.restore(stored(each(before_setting, after_setting), each(Storage.all)))
  expect search.score_to_beat() == 5 and with_totals(search.collect()) == [(:e, 1)]
}

test "so does one that was no better than the latest solution" {
  var search = lowest()
  start = search.checkpoint()
  _ = search.collect()
  search.set_score_to_beat(6)
  search.restore(start)
  expect search.score_to_beat() == 6 and with_totals(search.collect()) == [(:e, 1)]
}

test "a mistaken score is taken back by a checkpoint with its saved score, and not by one alone" {
  var search = bounded()
  start = search.checkpoint()
  _ = search.next()
  after_d = search.checkpoint()
  search.set_score_to_beat(4)
  expect search.collect().is_empty()

  var alone = copy search
  alone.restore(after_d)
  expect alone.score_to_beat() == 4 and alone.collect().is_empty()

  (checkpoint, score, expected) =
    each<(Checkpoint, Int?, List<Letter>)>((after_d, 7, [:e]), (start, none, [:d, :e]))
  search.restore_with_score(checkpoint, score)
  expect remaining(edit search) == expected and search.steps == 8 and search.pruned == 2
}

test "a set score outlasts a rewind, until a saved score that doesn't count as set clears it" {
  var search = lowest()
  start = search.checkpoint()
  search.set_score_to_beat(8)
  expect remaining(edit search) == [:d, :e]
  search.restore(start)
  expect search.score_to_beat() == 8

  _ = search.collect()
  search.restore_with_score(search.checkpoint(), 4)
  search.restore(start)
  expect search.score_to_beat() is none and remaining(edit search) == [:d, :e]
}

test "a rewind with a saved score forgets the end, the pruning and the cuts" {
  var search = bounded(max_depth: 1, starting_score: 5), resumed = copy search
  start = search.checkpoint()
  resumed.restore_with_score(saved_at_end(search), 5)
  expect resumed.is_exhausted() and resumed.steps == 5
  expect resumed.pruned == 1 and resumed.has_cut_off

  resumed.restore_with_score(start, 5)
  expect not resumed.is_exhausted() and resumed.steps == 0
  expect resumed.pruned == 0 and not resumed.has_cut_off
}

test "a search that has ended has left no path that beats its score, even if it was rewound" (
  tree: Tree,
  kind: ScoredKind,
  bound: TrueBound?,
  settings: List<(Setting, Bool)>,
  last_score: StartingScore,
) {
  var search = searches.new(tree, kind, bound: bound)
  for (setting, rewinds) in settings {
    _ = search.collect(max_steps: 1)
    checkpoint = search.checkpoint()
    _ = search.collect(max_steps: setting.after)
    search.set_score_to_beat(setting.score)
    if rewinds { search.restore(checkpoint) }
    if search.advance(max_steps: setting.after) is :found(solution) {
      expect kind.beats(try model.score_of(solution.state, tree.seed), setting.score)
    }
  }

  _ = search.collect()
  search.set_score_to_beat(last_score)
  to_beat = try search.score_to_beat()
  for path in tree.solutions() {
    expect not kind.beats(try model.score_of(path.state, tree.seed), to_beat)
  }
}
