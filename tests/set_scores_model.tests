// Searches of the model's trees that are set any scores, better or worse, at any time.
import departures { Checkpoint, Solution }
import ./helpers/letters { bounded, visits }
import ./helpers/model { Bound, Ranks, ScoredKind, Setting, StartingScore, Tree, TrueBound }
import ./helpers/searches { Storage, set_those_due, stored }

test "a search makes the model's visits, and so does one that's resumed at every step" (
  tree: Tree,
  kind: ScoredKind,
  bound: Bound?,
  settings: List<Setting>,
  storage: Storage,
) {
  new = searches.new(tree, kind, bound: bound)
  var steady = copy new, resumed = copy new, found = List<Solution<Ranks>>(), pruned = 0
  solutions = tree.solutions()
  for step, visit in tree.visits(kind, bound, settings) {
    set_those_due(edit steady, settings, step)
    set_those_due(edit resumed, settings, step)
    checkpoint = stored(resumed.checkpoint(), storage)
    expect searches.next_visit(checkpoint) == visit.state

    // A search that isn't set the score again only resumes if it doesn't need to be.
    resumed = copy new
    resumed.restore(checkpoint) catch :goal {
      resumed.set_score_to_beat(try visit.to_beat)
      resumed.restore(checkpoint)
    }

    expect steady.score_to_beat() == visit.to_beat and resumed.score_to_beat() == visit.to_beat
    expected = solutions.filter(it => visit.outcome == :solution and it.state == visit.state)
    expect steady.collect(max_steps: 1) == expected and resumed.collect(max_steps: 1) == expected

    found.append(expected)
    if visit.outcome == :pruned { pruned += 1 }
    for search in [steady, resumed] {
      expect search.steps == step + 1 and search.pruned == pruned
      expect search.latest == found.last() and search.tally == model.tally_of(found)
    }
  }

  expect steady.is_exhausted() and resumed.is_exhausted()
}

test "a search that has ended has left no path that beats its score, even if it was rewound" (
  tree: Tree,
  kind: ScoredKind,
  bound: TrueBound?,
  settings: List<(Setting, Bool)>,
  last_score: StartingScore,
) {
  var search = searches.new(tree, kind, bound: bound)
  for (setting, rewinds) in settings {
    _ = search.collect(max_steps: 1)
    checkpoint = search.checkpoint()
    _ = search.collect(max_steps: setting.after)
    search.set_score_to_beat(setting.score)
    if rewinds { search.restore(checkpoint) }
    if search.advance(max_steps: setting.after) is :found(solution) {
      expect kind.beats(try model.score_of(solution.state, tree.seed), setting.score)
    }
  }

  _ = search.collect()
  search.set_score_to_beat(last_score)
  to_beat = try search.score_to_beat()
  for path in tree.solutions() {
    expect not kind.beats(try model.score_of(path.state, tree.seed), to_beat)
  }
}

test "a true bound changes no solution, and delays none, if scores are set between solutions" (
  tree: Tree,
  kind: ScoredKind,
  bound: TrueBound,
  settings: List<Setting>,
) {
  var plain = searches.new(tree, kind), bounded = searches.new(tree, kind, bound: bound), count = 0
  while not plain.is_exhausted() {
    set_those_due(edit plain, settings, count)
    set_those_due(edit bounded, settings, count)
    expect bounded.next() == plain.next()
    expect bounded.tally == plain.tally and bounded.steps <= plain.steps
    count += 1
  }

  expect bounded.is_exhausted() and bounded.score_to_beat() == plain.score_to_beat()
}

test "a search that cuts nothing off gives what it would with no limit" (
  tree: Tree,
  kind: ScoredKind,
  bound: Bound?,
  settings: List<Setting>,
) {
  var limited = searches.new(tree, kind, bound: bound)
  var unlimited = searches.new(Tree { ..tree, max_depth: none }, kind, bound: bound)
  while not limited.is_exhausted() {
    set_those_due(edit limited, settings, limited.steps)
    set_those_due(edit unlimited, settings, unlimited.steps)
    found = limited.collect(max_steps: 1)
    if limited.has_cut_off { return }
    expect unlimited.collect(max_steps: 1) == found
  }

  expect unlimited.is_exhausted()
}

// A score to set, and then a step to go to, by its checkpoint and saved score.
data Jump { stray_score: StartingScore?, step: u8 }
type Jumps = List<Jump> where it.size <= 6

test "a saved score resumes the model's visits, whatever was set or restored before" (
  tree: Tree,
  kind: ScoredKind,
  bound: Bound?,
  settings: List<Setting>,
  jumps: Jumps,
  storage: Storage,
) {
  visits = tree.visits(kind, bound, settings)
  var steady = searches.new(tree, kind, bound: bound), resumed = copy steady
  var checkpoints = List<Checkpoint>()
  for step in 0..visits.size {
    set_those_due(edit steady, settings, step)
    checkpoints.push(steady.checkpoint())
    _ = steady.advance(max_steps: 1)
  }

  for jump in jumps {
    if jump.stray_score is some(score) { resumed.set_score_to_beat(score) }
    first = Int(jump.step) % visits.size
    resumed.restore_with_score(stored(checkpoints[first], storage), visits[first].to_beat)
    for visit in visits[first..] {
      expect resumed.score_to_beat() == visit.to_beat
      expect resumed.collect(max_steps: 1).map(solution => solution.state)
        == if visit.outcome == :solution { [visit.state] } else { [] }
      set_those_due(edit resumed, settings, resumed.steps)
    }

    expect resumed.is_exhausted() and resumed.steps == visits.size
    expect resumed.pruned == visits.count(visit => visit.outcome == :pruned)
    expect resumed.latest == steady.latest and resumed.tally == steady.tally
  }
}
