import departures
import ./helpers/model { Kind, Tree }
import ./helpers/searches { Storage, after_a_stamp, is_paid, stamps, stored }

test "the checkpoint of a problem that had no solution doesn't end the search of another" {
  var yesterday = stamps(7, name: "pay 7"), today = stamps(11, name: "pay 11")
  expect yesterday.collect().is_empty()
  checkpoint = stored(yesterday.checkpoint(), each(Storage.all))

  expect today.restore(checkpoint) fails :name
  expect today.collect().map(solution => solution.total) == [1, 1, 2]

  var unlike = stamps(11, weights: [2], name: "pay 11", max_depth: 3)
  expect unlike.restore(checkpoint) fails :name
}

test "a name has to match exactly" {
  var search = stamps(11, name: "pay 11"), resumed = copy search
  _ = search.collect(max_steps: 7)
  checkpoint = stored(search.checkpoint(), each(Storage.all))

  resumed.restore(checkpoint)
  expect resumed.collect().map(solution => solution.total) == [1, 2]

  var other = each(stamps(11, name: "Pay 11"), stamps(11, name: "pay 11 "), stamps(11))
  expect other.restore(checkpoint) fails :name
}

test "no name is the same as the empty name" {
  var unnamed = departures.satisfy(11, after_a_stamp, is_paid), resumed = stamps(11, name: "")
  _ = unnamed.collect(max_steps: 7)
  resumed.restore(stored(unnamed.checkpoint(), each(Storage.all)))
  expect resumed.collect().map(solution => solution.total) == [1, 2]
}

test "any text names any kind of search, and another name is the first mismatch" (
  tree: Tree,
  other_tree: Tree,
  kind: Kind,
  other_kind: Kind,
  name: Text,
  other_name: Text,
  steps: u8,
  storage: Storage,
) {
  var search = searches.new(tree, kind, name), resumed = copy search
  _ = search.collect(max_steps: steps)
  checkpoint = stored(search.checkpoint(), storage)
  resumed.restore(checkpoint)
  expect resumed.collect() == search.collect()

  if other_name == name { return }
  var other = searches.new(other_tree, other_kind, other_name)
  early = other.collect(max_steps: steps / 2)
  expect other.restore(checkpoint) fails :name
  expect early + other.collect() == other_tree.solutions_for(other_kind)
}
