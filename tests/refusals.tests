// Which checkpoints and saved scores a search refuses, for what reason, and that it's then
// unchanged.
import departures { Checkpoint, Mismatch, Search }
import json
import ./helpers/letters {
  Letter, as_float, bounded, lowest, options_of, remaining, saved_after, saved_at_end, score_of,
  with_totals,
}
import ./helpers/model { Bound, DepthLimit, Kind, Ranks, ScoredKind, Setting, Tree }
import ./helpers/panics { panic_of }
import ./helpers/searches {
  Storage, after_a_stamp, is_paid, set_those_due, spell, spelling, spelling_under_way, stamps,
  stored,
}

// ---- Another name ----

test "the checkpoint of a problem that had no solution doesn't end the search of another" {
  var yesterday = stamps(7, name: "pay 7"), today = stamps(11, name: "pay 11")
  expect yesterday.collect().is_empty()
  checkpoint = stored(yesterday.checkpoint(), each(Storage.all))

  expect today.restore(checkpoint) fails :name
  expect today.collect().map(solution => solution.total) == [1, 1, 2]

  var unlike = stamps(11, weights: [2], name: "pay 11", max_depth: 3)
  expect unlike.restore(checkpoint) fails :name
}

test "a name has to match exactly" {
  var search = stamps(11, name: "pay 11"), resumed = copy search
  _ = search.collect(max_steps: 7)
  checkpoint = stored(search.checkpoint(), each(Storage.all))

  resumed.restore(checkpoint)
  expect resumed.collect().map(solution => solution.total) == [1, 2]

  var other = each(stamps(11, name: "Pay 11"), stamps(11, name: "pay 11 "), stamps(11))
  expect other.restore(checkpoint) fails :name
}

test "no name is the same as the empty name" {
  var unnamed = departures.satisfy(11, after_a_stamp, is_paid), resumed = stamps(11, name: "")
  _ = unnamed.collect(max_steps: 7)
  resumed.restore(stored(unnamed.checkpoint(), each(Storage.all)))
  expect resumed.collect().map(solution => solution.total) == [1, 2]
}

test "any text names any kind of search, and another name is the first mismatch" (
  tree: Tree,
  other_tree: Tree,
  kind: Kind,
  other_kind: Kind,
  name: Text,
  other_name: Text,
  steps: u8,
  storage: Storage,
) {
  var search = searches.new(tree, kind, name), resumed = copy search
  _ = search.collect(max_steps: steps)
  checkpoint = stored(search.checkpoint(), storage)
  resumed.restore(checkpoint)
  expect resumed.collect() == search.collect()

  if other_name == name { return }
  var other = searches.new(other_tree, other_kind, other_name)
  early = other.collect(max_steps: steps / 2)
  expect other.restore(checkpoint) fails :name
  expect early + other.collect() == other_tree.solutions_for(other_kind)
}

// ---- Another depth limit ----

test "any kind of search refuses another limit, and carries on as it was" (
  tree: Tree,
  kind: Kind,
  max_depth: DepthLimit?,
  steps: u8,
  storage: Storage,
) {
  if max_depth == tree.max_depth { return }
  other_tree = Tree { ..tree, max_depth }
  var search = searches.new(tree, kind), other = searches.new(other_tree, kind)
  _ = search.collect(max_steps: steps)
  early = other.collect(max_steps: steps / 2)
  expect other.restore(stored(search.checkpoint(), storage)) fails :max_depth
  expect early + other.collect() == other_tree.solutions_for(kind)
}

// ---- Another kind of search, or other weights or functions ----

test "a checkpoint is only restored into its own kind of search, wherever it was made" (
  tree: Tree,
  kind: Kind,
  other_kind: Kind,
  steps: u8,
) {
  var search = searches.new(tree, kind), other = searches.new(tree, other_kind)
  _ = search.collect(max_steps: steps)
  checkpoint = json.decode<Checkpoint>(json.encode(search.checkpoint()))
  if other_kind == kind {
    other.restore(checkpoint)
    expect other.collect() == search.collect()
  } else {
    expect other.restore(checkpoint) fails :goal
    expect other.collect() == tree.solutions_for(other_kind)
  }
}

test "another search's checkpoint is refused, and changes nothing" {
  (other, mismatch) = each<(Search<Text>, Mismatch)>(
    (spelling(weights: [2]), :weights),
    (spelling(letters: "abc"), :options),
    (spelling(size: 1), :options),
    (spelling(size: 3), :options),
    (spelling(banned: "aa"), :goal),
  )

  var search = copy other, untouched = copy other
  expect search.restore(spelling_under_way().checkpoint()) fails reason and reason == mismatch
  expect search.collect() == untouched.collect()
}

fn as_number(word: Text) -> Int? { word.to_int() }

test "a search for the highest score refuses the checkpoint of one for the lowest" {
  var lowest = departures.minimize(Text(), spell(_, letters: "123", size: 1), as_number)
  _ = lowest.collect()

  var highest = departures.maximize(Text(), spell(_, letters: "123", size: 1), as_number)
  expect highest.restore(lowest.checkpoint()) fails :goal
  expect highest.collect().last()?.state == "3"
}

// ---- Another starting or set score, for `restore` ----

test "a checkpoint that had a starting score needs one that its latest solution beats" {
  var search = lowest(starting_score: 7)
  _ = search.collect()
  checkpoint = stored(search.checkpoint(), each(Storage.all))

  var resumed = lowest(starting_score: each(7, 5, 100))
  resumed.restore(checkpoint)
  expect resumed.score_to_beat() == 4

  var other = each(lowest(), lowest(starting_score: 4))
  expect other.restore(checkpoint) fails :goal
}

test "a search that would forget the score refuses the checkpoint, and changes nothing" {
  new = each(lowest(), bounded(), bounded(starting_score: 8))
  var search = copy new, forgetful = copy new
  _ = search.collect(max_steps: each(0, 3))
  search.set_score_to_beat(3)
  _ = search.collect(max_steps: each(0, 1, 16))

  expect forgetful.restore(stored(search.checkpoint(), each(Storage.all))) fails :goal
  expect json.encode(forgetful.checkpoint()) == json.encode(new.checkpoint())
  expect with_totals(forgetful.collect()) == [(:d, 0), (:e, 1)]
}

test "so does one whose score can't be the one that was set" {
  var search = lowest(), other = lowest()
  _ = search.next()
  search.set_score_to_beat(5)
  other.set_score_to_beat(each(7, 9))
  expect other.restore(search.checkpoint()) fails :goal
}

test "a checkpoint doesn't let a worse score in after the first step" {
  var search = bounded(starting_score: 3), other = bounded(starting_score: 3)
  _ = search.collect()
  other.set_score_to_beat(8)
  expect other.restore(search.checkpoint()) fails :goal

  other.set_score_to_beat(3)
  other.restore(search.checkpoint())
  expect other.is_exhausted() and other.score_to_beat() == 3
}

// ---- A saved score that doesn't fit, for `restore_with_score` ----

test "a saved score that isn't the latest solution's is refused" {
  var search = lowest()
  expect search.restore_with_score(saved_after(lowest(), :d), each<Int?>(4, 9, none)) fails :goal
  expect remaining(edit search) == [:d, :e]
}

test "with no solution yet, the saved score has to be the starting score" {
  var search = bounded(starting_score: 3), other = bounded(starting_score: 9)
  expect search.collect().is_empty() and search.steps == 1
  expect other.restore_with_score(search.checkpoint(), 3) fails :goal
  expect remaining(edit other) == [:d, :e]
}

fn c_before_b(letter: Letter) -> List<Letter> {
  if letter == :a { [:c, :b] } else { options_of(letter) }
}

test "advice in another order is refused if it changes the latest solution's score" {
  var reordered = departures.minimize(Letter.a, c_before_b, score_of)
  expect reordered.restore_with_score(saved_at_end(lowest()), 4) fails :goal
  expect remaining(edit reordered) == [:f, :d, :e]
}

test "a search by test has none for its saved score" {
  var search = stamps(11), resumed = stamps(11)
  _ = search.collect(max_steps: each(0, 7, 100))
  expect resumed.restore_with_score(search.checkpoint(), 5) fails :goal
  resumed.restore_with_score(search.checkpoint(), none)
  expect resumed.score_to_beat() is none and resumed.collect() == search.collect()
}

test "a search by test refuses a checkpoint that's been edited to need a set score" {
  var search = stamps(11)
  edited = json.encode(search.checkpoint()).trim_suffix("}") + `,"needs_set_score":true}`
  expect search.restore_with_score(json.decode<Checkpoint>(edited), each<Int?>(5, none)) fails :goal
}

test "a checkpoint that needs a set score takes any that beats its latest solution's" {
  var search = lowest(), resumed = lowest()
  _ = search.next()
  search.set_score_to_beat(5)
  checkpoint = stored(search.checkpoint(), each(Storage.all))
  expect resumed.restore_with_score(checkpoint, each<Int?>(7, 9, none)) fails :goal

  score = each(5, 6)
  resumed.restore_with_score(checkpoint, score)
  expect resumed.latest?.state == :d and resumed.score_to_beat() == score
  expect remaining(edit resumed) == [:e] and resumed.steps == 16

  // The saved score counts as set.
  resumed.restore(lowest().checkpoint())
  expect resumed.score_to_beat() == score
}

test "a saved score that's NaN is a panic, even if the checkpoint would be refused" {
  var search = departures.minimize(Letter.a, options_of, as_float, name: each("", "other"))
  _ = search.collect(max_steps: each(0, 3))
  if each(true, false) { search.set_score_to_beat(5.0) }
  checkpoint = search.checkpoint()
  expect panic_of(() => {
    var resumed = departures.minimize(Letter.a, options_of, as_float)
    resumed.restore_with_score(checkpoint, 0.0 / 0.0)
  }) == "the saved score is NaN, which no search has as its score to beat"
}

fn accepts_alone(take search: Search<Ranks>, checkpoint: Checkpoint, set_first: Int?) -> Bool {
  if set_first is some(score) { search.set_score_to_beat(score) }
  search.restore(checkpoint) catch :goal { return false }
  true
}

test "a wrong saved score is only accepted where it can't be told from a set one" (
  tree: Tree,
  kind: ScoredKind,
  bound: Bound?,
  settings: List<Setting>,
  steps: model.Count,
) {
  new = searches.new(tree, kind, bound: bound)
  var search = copy new
  for step in 0..steps {
    set_those_due(edit search, settings, step)
    _ = search.advance(max_steps: 1)
  }

  checkpoint = search.checkpoint()
  latest_score = if search.latest is some(latest) {
    model.score_of(latest.state, tree.seed)
  } else {
    none
  }

  needs_set_score = not accepts_alone(new, checkpoint, none)
  for score in -11..=10 {
    is_worse = latest_score is some(other) and kind.beats(other, score)
    fits = if needs_set_score {
      not is_worse and accepts_alone(new, checkpoint, score)
    } else {
      search.score_to_beat() == score
    }

    var resumed = copy new
    if fits {
      resumed.restore_with_score(checkpoint, score)
      expect resumed.score_to_beat() == score
    } else {
      expect resumed.restore_with_score(checkpoint, score) fails :goal
      expect resumed.score_to_beat() == new.score_to_beat() and resumed.steps == 0
    }
  }
}

// ---- Which mismatch is reported, and what a refusal leaves ----

test "a missing bound is the last mismatch" {
  var search = bounded(starting_score: 8)
  _ = search.collect()
  (other, mismatch) = each<(Search<Letter>, Mismatch)>(
    (lowest(name: "x", starting_score: 8), :name),
    (lowest(max_depth: 2, starting_score: 8), :max_depth),
    (lowest(weights: [2], starting_score: 8), :weights),
    (lowest(start: :b, starting_score: 8), :options),
    (lowest(), :goal),
    (lowest(starting_score: 4), :goal),
    (lowest(starting_score: 8), :bound),
  )

  var plain = copy other
  expect plain.restore(search.checkpoint()) fails reason and reason == mismatch
}

test "a wrong score is reported after every other mismatch but a missing bound" {
  (other, mismatch) = each<(Search<Letter>, Mismatch)>(
    (lowest(start: :b, weights: [2], name: "x", max_depth: 2, starting_score: 8), :name),
    (lowest(start: :b, weights: [2], max_depth: 2, starting_score: 8), :max_depth),
    (lowest(start: :b, weights: [2], starting_score: 8), :weights),
    (lowest(start: :b, starting_score: 8), :options),
    (lowest(starting_score: 8), :goal),
  )

  var plain = copy other
  checkpoint = saved_at_end(bounded(starting_score: 8))
  expect plain.restore_with_score(checkpoint, 5) fails reason and reason == mismatch
}

test "a checkpoint that's refused for its name doesn't leave its score behind" {
  var monday = lowest(name: "monday"), tuesday = lowest(name: "tuesday")
  monday.set_score_to_beat(3)
  expect tuesday.restore_with_score(monday.checkpoint(), 3) fails :name
  expect tuesday.score_to_beat() is none and remaining(edit tuesday) == [:d, :e]
}

test "nor does one that's refused for want of a bound" {
  var search = bounded(), plain = lowest()
  _ = search.next()
  search.set_score_to_beat(3)
  expect search.collect().is_empty() and search.steps == 4 and search.pruned == 1
  expect plain.restore_with_score(search.checkpoint(), 3) fails :bound
  expect remaining(edit plain) == [:d, :e]
}

test "each refusal says what doesn't match" {
  (mismatch, message) = each<(Mismatch, Str)>(
    (:name, "the checkpoint is from a search with another name"),
    (:max_depth, "the checkpoint was made with another depth limit"),
    (:weights, "the checkpoint was made with other weights"),
    (:goal, "the checkpoint was made with another goal, test or score"),
    (:steps, "the checkpoint counts more steps than a search could have taken"),
    (:options, "the checkpoint's paths aren't in this tree"),
    (:bound, "the checkpoint has pruned by a bound, and this search has none"),
  )

  expect "{mismatch}" == message
}
