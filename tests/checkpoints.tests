import bytes
import departures { Checkpoint, Mismatch, Search }
import json
import ./model { Bound, Kind, Tree }
import ./searches

type Stride = Int where 1 <= it <= 30

test "a search that's saved and restored again and again keeps up with one that isn't" (
  tree: Tree,
  kind: Kind,
  bound: Bound?,
  stride: Stride,
) {
  var steady = searches.new(tree, kind, bound: bound), saved = json.encode(steady.checkpoint())
  loop {
    var resumed = searches.new(tree, kind, bound: bound)
    resumed.restore(json.decode<Checkpoint>(saved))
    expect resumed.latest == steady.latest and resumed.tally == steady.tally
    expect resumed.steps == steady.steps and resumed.is_exhausted() == steady.is_exhausted()
    expect resumed.has_cut_off == steady.has_cut_off
    expect resumed.pruned == steady.pruned and resumed.score_to_beat() == steady.score_to_beat()
    if steady.is_exhausted() { break }

    expect resumed.collect(max_steps: stride) == steady.collect(max_steps: stride)
    saved = json.encode(resumed.checkpoint())
  }
}

test "an earlier checkpoint, kept as bytes, rewinds a search" (tree: Tree, kind: Kind, steps: u8) {
  var search = searches.new(tree, kind)
  _ = search.collect(max_steps: steps)
  saved = bytes.encode(search.checkpoint())
  rest = search.collect()
  tally = search.tally

  search.restore(try bytes.try_decode<Checkpoint>(saved))
  expect search.collect() == rest and search.tally == tally
}

test "a checkpoint is only restored into its own kind of search, wherever it was made" (
  tree: Tree,
  kind: Kind,
  other_kind: Kind,
  steps: u8,
) {
  var search = searches.new(tree, kind), other = searches.new(tree, other_kind)
  _ = search.collect(max_steps: steps)
  checkpoint = json.decode<Checkpoint>(json.encode(search.checkpoint()))
  if other_kind == kind {
    other.restore(checkpoint)
    expect other.collect() == search.collect()
  } else {
    expect other.restore(checkpoint) fails :goal
    expect other.collect() == tree.solutions_for(other_kind)
  }
}

fn spell(word: Text, letters: Str, size: Int) -> List<Text> {
  if word.size == size { [] } else { letters.chars.map(letter => "{word}{letter}") }
}

fn is_not(word: Text, banned: Str) -> Bool { word != banned }

// This has found "aa", and is about to visit "b".
fn spelling_under_way() -> Search<Text> {
  var search = departures.satisfy(Text(), spell(_, "ab", 2), is_not(_, "bb"))
  _ = search.collect(max_steps: 4)
  search
}

test "another search's checkpoint is refused, and changes nothing" {
  (other, mismatch) = each<(Search<Text>, Mismatch)>(
    (departures.satisfy(Text(), spell(_, "ab", 2), is_not(_, "bb"), [2]), :weights),
    (departures.satisfy(Text(), spell(_, "abc", 2), is_not(_, "bb")), :options),
    (departures.satisfy(Text(), spell(_, "ab", 1), is_not(_, "bb")), :options),
    (departures.satisfy(Text(), spell(_, "ab", 3), is_not(_, "bb")), :options),
    (departures.satisfy(Text(), spell(_, "ab", 2), is_not(_, "aa")), :goal),
  )

  var search = copy other, untouched = copy other
  expect search.restore(spelling_under_way().checkpoint()) fails reason and reason == mismatch
  expect search.collect() == untouched.collect()
}

fn as_number(word: Text) -> Int? { word.to_int() }

test "a search for the highest score refuses the checkpoint of one for the lowest" {
  var lowest = departures.minimize(Text(), spell(_, "123", 1), as_number)
  _ = lowest.collect()

  var highest = departures.maximize(Text(), spell(_, "123", 1), as_number)
  expect highest.restore(lowest.checkpoint()) fails :goal
  expect highest.collect().last()?.state == "3"
}

test "a checkpoint that contradicts itself can't be read" {
  (good, bad) = each(
    (`"rank":1`, `"rank":2`),
    (`"allowance":1`, `"allowance":0`),
    (`"allowance":1`, `"allowance":1,"next_allowance":1`),
    (`"weights":[]`, `"weights":[1,0]`),
    (`"depth":1`, `"depth":0`),
    (`"latest_path":[{"rank":0`, `"latest_path":[{"rank":1`),
  )

  saved = json.encode(spelling_under_way().checkpoint())
  expect json.try_decode<Checkpoint>(saved) is not none
  expect json.try_decode<Checkpoint>(saved.replace(good, bad)) is none
}
