// What a bound prunes, when it's asked for, and what a true or an untrue one does to the solutions.
import departures { Search }
import sim
import tasks
import ./helpers/letters {
  Letter, as_float, bound_of, bounded, lowest, negated, options_of, score_of, visits, with_totals,
}
import ./helpers/model { Bound, Ranks, ScoredKind, Setting, Tree, TrueBound }
import ./helpers/panics { panic_of }
import ./helpers/searches { Storage, set_those_due, stored }

// ---- On the letters ----

test "a true bound gives the same solutions in fewer steps" {
  (start, to_beat) = each<(Search<Letter>, Int)>((bounded(), 4), (letters.negated(), -4))

  var search = copy start, watched = copy start
  expect with_totals(search.collect()) == [(:d, 0), (:e, 1)]
  expect search.steps == 8 and search.pruned == 2 and search.score_to_beat() == to_beat
  expect visits(edit watched) == "a b d a (c) b e (d)"
}

fn options_except_of_c(letter: Letter) -> List<Letter> {
  if letter == :c { panic("C's options shouldn't be asked for") }
  options_of(letter)
}

fn score_only_e(letter: Letter) -> Int? {
  if letter != :e { panic("only E should be scored") }
  letter.score
}

test "a pruned state isn't asked for its options, or scored" {
  var search = each(
    departures.minimize(Letter.a, options_except_of_c, score_of, bound_of: bound_of),
    departures.minimize(Letter.a, options_of, score_only_e, starting_score: 7, bound_of: bound_of),
  )

  expect search.collect().last()?.state == :e
}

fn panicking_bound(_letter: Letter) -> Int { panic("the bound was asked for") }

// A stored function can't count its calls, so this finds the steps that make one by their panics.
test "the bound is asked at each visit once there's a score to beat, and not by restore" {
  sim.allow_panics(5)
  var search = bounded(), asking_steps = List<Int>()
  for step in 1..=9 {
    var probe = lowest(bound: panicking_bound)
    probe.restore(search.checkpoint())
    _ = tasks.isolated(() => {
      var stepped = copy probe
      stepped.advance(max_steps: 1)
    }) catch _ {
      asking_steps.push(step)
    }

    _ = search.advance(max_steps: 1)
  }

  expect asking_steps == [4, 5, 6, 7, 8]
}

test "even the start can be pruned" {
  var search = bounded(starting_score: 3)
  expect visits(edit search) == "(a)" and search.steps == 1
  expect search.latest is none and search.score_to_beat() == 3
}

test "a pruned state isn't cut off, even at the depth limit" {
  (starting_score, pruned, has_cut_off) = each((4, 3, false), (5, 1, true))
  var search = bounded(max_depth: 1, starting_score: starting_score)
  expect search.collect().is_empty() and search.steps == 5
  expect search.pruned == pruned and search.has_cut_off == has_cut_off
}

fn untrue_of_b(letter: Letter) -> Int {
  if letter == :b { 7 } else { letter.bound }
}

test "an untrue bound loses a solution" {
  var search = lowest(bound: untrue_of_b)
  expect with_totals(search.collect()) == [(:d, 0)] and search.steps == 6 and search.pruned == 2
}

test "a bound prunes against a set score from the next step" {
  (start, sign) = each<(Search<Letter>, Int)>((bounded(), 1), (negated(), -1))
  (score, visited, steps, pruned) =
    each<(Int, Str, Int, Int)>((4, "a (c) (b)", 6, 2), (3, "(a)", 4, 1))
  var search = copy start
  _ = search.next()
  search.set_score_to_beat(sign * score)
  expect visits(edit search) == visited and search.steps == steps and search.pruned == pruned
}

test "a score can be set in the middle of a round" {
  var search = bounded()
  expect with_totals(search.collect(max_steps: 6)) == [(:d, 0)] and search.pruned == 1
  search.set_score_to_beat(4)
  expect visits(edit search) == "(e) (d)"
  expect search.steps == 8 and search.pruned == 3 and search.latest?.state == :d
}

test "a set score can prune the start" {
  var search = bounded()
  search.set_score_to_beat(3)
  expect visits(edit search) == "(a)" and search.steps == 1 and search.latest is none
}

// ---- On the model's trees ----

test "whatever the bound, a search that's resumed at every step makes the model's visits" (
  tree: Tree,
  kind: ScoredKind,
  bound: Bound,
  storage: Storage,
) {
  var search = searches.new(tree, kind, bound: bound), pruned = 0, has_cut_off = false
  solutions = tree.solutions()
  for step, visit in tree.visits(kind, bound) {
    checkpoint = stored(search.checkpoint(), storage)
    expect searches.next_visit(checkpoint) == visit.state
    search = searches.new(tree, kind, bound: bound)
    search.restore(checkpoint)

    expect search.collect(max_steps: 1)
      == solutions.filter(it => visit.outcome == :solution and it.state == visit.state)
    if visit.outcome == :pruned { pruned += 1 }
    if visit.outcome == :cut_off { has_cut_off = true }
    expect search.steps == step + 1 and search.pruned == pruned
    expect search.has_cut_off == has_cut_off
  }

  expect search.is_exhausted()
}

test "a true bound changes no solution, and delays none" (
  tree: Tree,
  kind: ScoredKind,
  bound: TrueBound,
) {
  var plain = searches.new(tree, kind), bounded = searches.new(tree, kind, bound: bound)
  while not plain.is_exhausted() {
    expect bounded.next() == plain.next()
    expect bounded.tally == plain.tally and bounded.steps <= plain.steps
  }

  expect bounded.is_exhausted() and bounded.latest == tree.solutions_for(kind).last()
}

test "nor does one that's added part way" (
  tree: Tree,
  kind: ScoredKind,
  bound: TrueBound,
  steps: u8,
) {
  var plain = searches.new(tree, kind), bounded = searches.new(tree, kind, bound: bound)
  _ = plain.collect(max_steps: steps)
  bounded.restore(plain.checkpoint())
  expect bounded.collect() == plain.collect()
  expect bounded.tally == plain.tally and bounded.steps <= plain.steps
}

test "a true bound changes no solution, and delays none, if scores are set between solutions" (
  tree: Tree,
  kind: ScoredKind,
  bound: TrueBound,
  settings: List<Setting>,
) {
  var plain = searches.new(tree, kind), bounded = searches.new(tree, kind, bound: bound), count = 0
  while not plain.is_exhausted() {
    set_those_due(edit plain, settings, count)
    set_those_due(edit bounded, settings, count)
    expect bounded.next() == plain.next()
    expect bounded.tally == plain.tally and bounded.steps <= plain.steps
    count += 1
  }

  expect bounded.is_exhausted() and bounded.score_to_beat() == plain.score_to_beat()
}

// ---- A bound that's NaN, and the infinity that its panic says to return instead ----

fn nan(_letter: Letter) -> F64 { 0.0 / 0.0 }

test "a bound that's NaN is a panic when it's asked for" {
  sim.allow_panics(1)
  var search = departures.minimize(Letter.a, options_of, letters.as_float, bound_of: nan)
  expect search.next()?.state == :d
  expect tasks.isolated(() => {
    var stepped = copy search
    stepped.advance(max_steps: 1)
  }) fails tasks.StopReport { reason: :panic, .. }
}

fn everywhere<State>(_state: State, bound: F64) -> F64 { bound }

// The infinity that this search's panic names, if it names just one.
fn advised_bound<State: Owned + Copy>(search: Search<State, F64>) -> F64? {
  message = try panic_of(() => {
    var doomed = copy search
    _ = doomed.collect()
  })

  match (message.contains("minus infinity"), message.contains("plus infinity")) {
    (true, false) => -F64.infinity()
    (false, true) => F64.infinity()
    else => none
  }
}

fn lowest_letter(bound: F64) -> Search<Letter, F64> {
  departures.minimize(Letter.a, options_of, as_float, bound_of: everywhere(_, bound))
}

fn highest_letter(bound: F64) -> Search<Letter, F64> {
  departures.maximize(Letter.a, options_of, as_float, bound_of: everywhere(_, bound))
}

test "for the lowest score, the panic names minus infinity, which prunes nothing" {
  expect advised_bound(lowest_letter(0.0 / 0.0)) == -F64.infinity()
  var search = lowest_letter(-F64.infinity())
  expect search.collect().map(solution => solution.state) == [:d, :e] and search.pruned == 0
}

test "for the highest score, it names plus infinity, which prunes nothing" {
  expect advised_bound(highest_letter(0.0 / 0.0)) == F64.infinity()
  var search = highest_letter(F64.infinity())
  expect search.collect().map(solution => solution.state) == [:d, :f] and search.pruned == 0
}

fn float_score(state: Ranks, seed: u32) -> F64? { F64(try model.score_of(state, seed)) }

fn by_float(tree: Tree, kind: ScoredKind, bound: F64) -> Search<Ranks, F64> {
  searches.by_score(
    tree,
    kind,
    float_score(_, tree.seed),
    starting_score: tree.starting_score.map(score => F64(score)),
    bound: everywhere<Ranks>(_, bound),
  )
}

test "doing as the panic says loses no solution of any search" (tree: Tree, kind: ScoredKind) {
  // With a starting score, the first step asks for the bound.
  bound = try advised_bound(by_float(Tree { ..tree, starting_score: 0 }, kind, 0.0 / 0.0))
  var search = by_float(tree, kind, bound)
  expect search.collect() == tree.solutions_for(kind) and search.pruned == 0
}
