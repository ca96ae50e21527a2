// Searches with a bound, on the model's trees.
import ./helpers/model { Bound, ScoredKind, Tree, TrueBound }
import ./helpers/searches { Storage, stored }

test "whatever the bound, a search that's resumed at every step makes the model's visits" (
  tree: Tree,
  kind: ScoredKind,
  bound: Bound,
  storage: Storage,
) {
  var search = searches.new(tree, kind, bound: bound), pruned = 0, has_cut_off = false
  solutions = tree.solutions()
  for step, visit in tree.visits(kind, bound) {
    checkpoint = stored(search.checkpoint(), storage)
    expect searches.next_visit(checkpoint) == visit.state
    search = searches.new(tree, kind, bound: bound)
    search.restore(checkpoint)

    expect search.collect(max_steps: 1)
      == solutions.filter(it => visit.outcome == :solution and it.state == visit.state)
    if visit.outcome == :pruned { pruned += 1 }
    if visit.outcome == :cut_off { has_cut_off = true }
    expect search.steps == step + 1 and search.pruned == pruned
    expect search.has_cut_off == has_cut_off
  }

  expect search.is_exhausted()
}

test "a true bound changes no solution, and delays none" (
  tree: Tree,
  kind: ScoredKind,
  bound: TrueBound,
) {
  var plain = searches.new(tree, kind), bounded = searches.new(tree, kind, bound: bound)
  while not plain.is_exhausted() {
    expect bounded.next() == plain.next()
    expect bounded.tally == plain.tally and bounded.steps <= plain.steps
  }

  expect bounded.is_exhausted() and bounded.latest == tree.solutions_for(kind).last()
}

test "nor does one that's added part way" (
  tree: Tree,
  kind: ScoredKind,
  bound: TrueBound,
  steps: u8,
) {
  var plain = searches.new(tree, kind), bounded = searches.new(tree, kind, bound: bound)
  _ = plain.collect(max_steps: steps)
  bounded.restore(plain.checkpoint())
  expect bounded.collect() == plain.collect()
  expect bounded.tally == plain.tally and bounded.steps <= plain.steps
}

test "whatever the bound, a search that cuts nothing off gives what it would with no limit" (
  tree: Tree,
  kind: ScoredKind,
  bound: Bound,
) {
  var limited = searches.new(tree, kind, bound: bound)
  var unlimited = searches.new(Tree { ..tree, max_depth: none }, kind, bound: bound)
  found = limited.collect()
  if not limited.has_cut_off { expect found == unlimited.collect() }
}
