// The panic for a NaN bound says what to return instead, and doing so must lose nothing.
import departures { Search }
import runtime
import sim
import tasks
import ./helpers/letters { Letter, as_float, options_of }
import ./helpers/model { Ranks, ScoredKind, Tree }
import ./helpers/searches

fn everywhere<State>(_state: State, bound: F64) -> F64 { bound }

// The infinity that this search's panic names, if it names just one.
fn advised_bound<State: Owned + Copy>(search: Search<State, F64>) -> F64? {
  sim.allow_panics(1)
  _ = tasks.isolated(() => {
    var doomed = copy search
    doomed.collect()
  }) catch _ {
    message = (try runtime.last_stop()).message
    match (message.contains("minus infinity"), message.contains("plus infinity")) {
      (true, false) => return -F64.infinity()
      (false, true) => return F64.infinity()
      else => {}
    }
  }

  none
}

fn lowest_letter(bound: F64) -> Search<Letter, F64> {
  departures.minimize(Letter.a, options_of, as_float, bound_of: everywhere(_, bound))
}

fn highest_letter(bound: F64) -> Search<Letter, F64> {
  departures.maximize(Letter.a, options_of, as_float, bound_of: everywhere(_, bound))
}

test "for the lowest score, the panic names minus infinity, which prunes nothing" {
  expect advised_bound(lowest_letter(0.0 / 0.0)) == -F64.infinity()
  var search = lowest_letter(-F64.infinity())
  expect search.collect().map(solution => solution.state) == [:d, :e] and search.pruned == 0
}

test "for the highest score, it names plus infinity, which prunes nothing" {
  expect advised_bound(highest_letter(0.0 / 0.0)) == F64.infinity()
  var search = highest_letter(F64.infinity())
  expect search.collect().map(solution => solution.state) == [:d, :f] and search.pruned == 0
}

fn float_score(state: Ranks, seed: u32) -> F64? { F64(try model.score_of(state, seed)) }

fn by_float(tree: Tree, kind: ScoredKind, bound: F64) -> Search<Ranks, F64> {
  searches.by_score(
    tree,
    kind,
    float_score(_, tree.seed),
    starting_score: tree.starting_score.map(score => F64(score)),
    bound: everywhere<Ranks>(_, bound),
  )
}

test "doing as the panic says loses no solution of any search" (tree: Tree, kind: ScoredKind) {
  // With a starting score, the first step asks for the bound.
  bound = try advised_bound(by_float(Tree { ..tree, starting_score: 0 }, kind, 0.0 / 0.0))
  var search = by_float(tree, kind, bound)
  expect search.collect() == tree.solutions_for(kind) and search.pruned == 0
}
