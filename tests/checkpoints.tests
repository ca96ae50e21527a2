import bytes
import departures { Checkpoint }
import json
import ./helpers/model { Bound, Kind, Tree }
import ./helpers/searches

type Stride = Int where 1 <= it <= 30

test "a search that's saved and restored again and again keeps up with one that isn't" (
  tree: Tree,
  kind: Kind,
  bound: Bound?,
  stride: Stride,
) {
  var steady = searches.new(tree, kind, bound: bound), saved = json.encode(steady.checkpoint())
  loop {
    var resumed = searches.new(tree, kind, bound: bound)
    resumed.restore(json.decode<Checkpoint>(saved))
    expect resumed.latest == steady.latest and resumed.tally == steady.tally
    expect resumed.steps == steady.steps and resumed.is_exhausted() == steady.is_exhausted()
    expect resumed.has_cut_off == steady.has_cut_off
    expect resumed.pruned == steady.pruned and resumed.score_to_beat() == steady.score_to_beat()
    if steady.is_exhausted() { break }

    expect resumed.collect(max_steps: stride) == steady.collect(max_steps: stride)
    saved = json.encode(resumed.checkpoint())
  }
}

test "an earlier checkpoint, kept as bytes, rewinds a search" (tree: Tree, kind: Kind, steps: u8) {
  var search = searches.new(tree, kind)
  _ = search.collect(max_steps: steps)
  saved = bytes.encode(search.checkpoint())
  rest = search.collect()
  tally = search.tally

  search.restore(try bytes.try_decode<Checkpoint>(saved))
  expect search.collect() == rest and search.tally == tally
}
