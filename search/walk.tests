// Walks a tree that has these numbers of options at each depth, and lists each finished path on its
// first visit, as its ranks and its total.
fn finished_paths(option_counts: [Size], weights: [Weight] = []) -> Text {
  var walk = Walk.new(weights), found = List<Text>()
  while not walk.is_exhausted {
    option_count = option_counts.get(walk.path.size) else 0
    if option_count == 0 and walk.is_first_visit() {
      ranks = walk.path.map(choice => "{choice.rank}").join("")
      found.push("{ranks}={walk.spent}")
    }

    walk.advance(option_count)
  }

  found.join(" ")
}

test "fewer departures come first, and then earlier ones" {
  expect finished_paths([2, 2, 2]) == "000=0 100=1 010=1 001=1 110=2 101=2 011=2 111=3"
}

test "any option but the first is one departure, and the more trusted comes first" {
  expect finished_paths([3, 2]) == "00=0 10=1 20=1 01=1 11=2 21=2"
}

test "weights put cheap departures first" {
  expect finished_paths([2, 2, 2], [5, 1]) == "000=0 010=1 001=1 011=2 100=5 110=6 101=6 111=7"
}

test "a forced move has a depth, and so uses up a weight" {
  expect finished_paths([1, 2], [5, 3]) == "00=0 01=3"
}

test "a tree with no decisions has one path" { expect finished_paths([]) == "=0" }

test "no time goes on totals that no path has" {
  expect finished_paths([2, 2], [0xffff_ffff]) == "00=0 10=4294967295 01=4294967295 11=8589934590"
}
