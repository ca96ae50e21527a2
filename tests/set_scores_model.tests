// Searches of the model's trees that are set any scores, better or worse, at any time.
import ./helpers/letters { bounded }
import ./helpers/model { Bound, ScoredKind, Setting, Tree, TrueBound }
import ./helpers/searches { set_those_due }

test "a true bound changes no solution, and delays none, if scores are set between solutions" (
  tree: Tree,
  kind: ScoredKind,
  bound: TrueBound,
  settings: List<Setting>,
) {
  var plain = searches.new(tree, kind), bounded = searches.new(tree, kind, bound: bound), count = 0
  while not plain.is_exhausted() {
    set_those_due(edit plain, settings, count)
    set_those_due(edit bounded, settings, count)
    expect bounded.next() == plain.next()
    expect bounded.tally == plain.tally and bounded.steps <= plain.steps
    count += 1
  }

  expect bounded.is_exhausted() and bounded.score_to_beat() == plain.score_to_beat()
}

test "a search that cuts nothing off gives what it would with no limit" (
  tree: Tree,
  kind: ScoredKind,
  bound: Bound?,
  settings: List<Setting>,
) {
  var limited = searches.new(tree, kind, bound: bound)
  var unlimited = searches.new(Tree { ..tree, max_depth: none }, kind, bound: bound)
  while not limited.is_exhausted() {
    set_those_due(edit limited, settings, limited.steps)
    set_those_due(edit unlimited, settings, unlimited.steps)
    found = limited.collect(max_steps: 1)
    if limited.has_cut_off { return }
    expect unlimited.collect(max_steps: 1) == found
  }

  expect unlimited.is_exhausted()
}
