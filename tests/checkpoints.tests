import bytes
import departures { Checkpoint, Mismatch, Search }
import json
import ./helpers/model { Bound, Kind, Tree }
import ./helpers/searches { spell, spelling, spelling_under_way }

type Stride = Int where 1 <= it <= 30

test "a search that's saved and restored again and again keeps up with one that isn't" (
  tree: Tree,
  kind: Kind,
  bound: Bound?,
  stride: Stride,
) {
  var steady = searches.new(tree, kind, bound: bound), saved = json.encode(steady.checkpoint())
  loop {
    var resumed = searches.new(tree, kind, bound: bound)
    resumed.restore(json.decode<Checkpoint>(saved))
    expect resumed.latest == steady.latest and resumed.tally == steady.tally
    expect resumed.steps == steady.steps and resumed.is_exhausted() == steady.is_exhausted()
    expect resumed.has_cut_off == steady.has_cut_off
    expect resumed.pruned == steady.pruned and resumed.score_to_beat() == steady.score_to_beat()
    if steady.is_exhausted() { break }

    expect resumed.collect(max_steps: stride) == steady.collect(max_steps: stride)
    saved = json.encode(resumed.checkpoint())
  }
}

test "an earlier checkpoint, kept as bytes, rewinds a search" (tree: Tree, kind: Kind, steps: u8) {
  var search = searches.new(tree, kind)
  _ = search.collect(max_steps: steps)
  saved = bytes.encode(search.checkpoint())
  rest = search.collect()
  tally = search.tally

  search.restore(try bytes.try_decode<Checkpoint>(saved))
  expect search.collect() == rest and search.tally == tally
}

test "a checkpoint is only restored into its own kind of search, wherever it was made" (
  tree: Tree,
  kind: Kind,
  other_kind: Kind,
  steps: u8,
) {
  var search = searches.new(tree, kind), other = searches.new(tree, other_kind)
  _ = search.collect(max_steps: steps)
  checkpoint = json.decode<Checkpoint>(json.encode(search.checkpoint()))
  if other_kind == kind {
    other.restore(checkpoint)
    expect other.collect() == search.collect()
  } else {
    expect other.restore(checkpoint) fails :goal
    expect other.collect() == tree.solutions_for(other_kind)
  }
}

test "another search's checkpoint is refused, and changes nothing" {
  (other, mismatch) = each<(Search<Text>, Mismatch)>(
    (spelling(weights: [2]), :weights),
    (spelling(letters: "abc"), :options),
    (spelling(size: 1), :options),
    (spelling(size: 3), :options),
    (spelling(banned: "aa"), :goal),
  )

  var search = copy other, untouched = copy other
  expect search.restore(spelling_under_way().checkpoint()) fails reason and reason == mismatch
  expect search.collect() == untouched.collect()
}

fn as_number(word: Text) -> Int? { word.to_int() }

test "a search for the highest score refuses the checkpoint of one for the lowest" {
  var lowest = departures.minimize(Text(), spell(_, letters: "123", size: 1), as_number)
  _ = lowest.collect()

  var highest = departures.maximize(Text(), spell(_, letters: "123", size: 1), as_number)
  expect highest.restore(lowest.checkpoint()) fails :goal
  expect highest.collect().last()?.state == "3"
}
