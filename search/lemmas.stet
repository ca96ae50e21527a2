// Lemmas about a problem's solutions.

part of departures

// A path decides all the rest of a solution.
proof fn path_decides_solution<State: Owned + Copy>(
  a: Solution<State>,
  b: Solution<State>,
  tree: Tree<State>,
  weights: [Weight],
) {
  require is_true_to(a, tree, weights), is_true_to(b, tree, weights), a.path == b.path
  claim identical(a, b)

  prove a.departures.size == b.departures.size
  prove every at, place in a.departures { place.depth == b.departures[at].depth }
  prove every at, place in a.departures { identical(place, b.departures[at]) }
}

proof fn Problem.has_one_next(
  self,
  latest: Solution<State>?,
  a: Solution<State>,
  b: Solution<State>,
) {
  require @is_next(latest, a), @is_next(latest, b)
  claim identical(a, b)

  prove a.path == b.path

  path_decides_solution(a, b, @tree, @weights)
}

pub proof fn Problem.has_one_sequence(
  self,
  latest: Solution<State>?,
  a: [Solution<State>],
  b: [Solution<State>],
) {
  require @are_next(latest, a), @are_next(latest, b)
  decreases a.size
  claim every at in 0..min(a.size, b.size) { identical(a[at], b[at]) }

  if a.is_empty() { return }
  last = a.size - 1
  @has_one_sequence(latest, a[..last], b)
  if last < b.size { @has_one_next(last_of(latest, a[..last]), a[last], b[last]) }
}

// No other finished path comes before the greedy one.
pub proof fn Problem.greedy_leads(self, greedy: [Choice], other: [Choice]) {
  require @tree.is_finished(greedy),
    @tree.is_finished(other),
    greedy.all(choice => choice.rank == 0)
  claim not order.comes_before(@total_of(other), other, @total_of(greedy), greedy)

  paths.total_covers_each_departure(other, @weights)
  prove @total_of(greedy) == 0
  if @total_of(other) <= 0 {
    prove @total_of(other) >= 0
    prove every choice in other { choice.rank == 0 }
    prove if other.size < greedy.size and order.agree_to(other, greedy, other.size) {
      greedy[..other.size] == other
    }

    prove if other.size < greedy.size {
      @tree.options_at(greedy[..other.size]).size == greedy[other.size].option_count
    }

    prove if other.size < greedy.size { not order.agree_to(other, greedy, other.size) }
    prove every depth in 0..other.size { not order.forks_first(other, greedy, depth) }
    prove not order.precedes(other, greedy)
  }
}

// A path that passes the test is one of the solutions so far, or is still to come.
pub proof fn Problem.leaves_out_none(self, solutions: [Solution<State>]) {
  require @are_next(none, solutions), @goal is :satisfy(_)
  decreases solutions.size
  claim every path: List<Choice> {
    if @could_follow(none, path) {
      @could_follow(last_of(none, solutions), path)
        or any solution in solutions { solution.path == path }
    }
  }

  if not solutions.is_empty() { @leaves_out_none(solutions[..solutions.size - 1]) }
}

// A path that scores better than the last solution so far is still to come.
pub proof fn Problem.leaves_out_no_better(self, solutions: [Solution<State>]) {
  require @are_next(none, solutions), @goal is not :satisfy(_)
  decreases solutions.size
  claim every path: List<Choice> {
    best = if last_of(none, solutions) is some(last) { @goal.score_of(last.state) } else { none }
    if @tree.is_finished(path) and @goal.accepts(@tree.state_at(path), best) {
      @could_follow(last_of(none, solutions), path)
    }
  }

  if not solutions.is_empty() { @leaves_out_no_better(solutions[..solutions.size - 1]) }
}
