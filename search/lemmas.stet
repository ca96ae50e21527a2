// Lemmas about a problem's solutions.

part of departures

// A path decides all the rest of a solution.
proof fn path_decides_solution<State: Owned + Copy>(
  a: Solution<State>,
  b: Solution<State>,
  tree: Tree<State>,
  weights: [Weight],
) {
  require is_true_to(a, tree, weights), is_true_to(b, tree, weights), a.path == b.path
  claim identical(a, b)

  prove a.departures.size == b.departures.size
  prove every at, place in a.departures { place.depth == b.departures[at].depth }
  prove every at, place in a.departures { identical(place, b.departures[at]) }
}

// A walk that's told how many options a state has is told the truth about every finished path.
proof fn Problem.paths_share_tree(self, path: [Choice]) {
  claim every target: List<Choice> {
    if @tree.is_finished(target) { can_share_tree(target, path, @tree.options_at(path).size) }
  }
}

// A path that's ahead of a walk is the one that it's on, or comes after that.
proof fn ahead_is_later(walk: Walk) {
  claim every target: List<Choice> {
    if walk.has_ahead(target) {
      target == walk.path
        or order.comes_before(
          walk.allowance,
          walk.path,
          paths.total_of(target, walk.weights),
          target,
        )
    }
  }
}

// Finding a solution makes no path worth returning that wasn't before.
proof fn Problem.solution_narrows(self, latest: Solution<State>?, solution: Solution<State>) {
  require is_true_to(solution, @tree, @weights), @could_follow(latest, solution.path)
  claim every path: List<Choice> {
    if @could_follow(some(solution), path) { @could_follow(latest, path) and path != solution.path }
  } by {
    @goal.only_gets_harder(@score_to_beat(latest), solution.state, @tree.state_at(path))
    if latest is some(last) { order.precedes_is_transitive(last.path, solution.path, path) }
  }
}

// A step returns the state that it visits if that could follow, and keeps every other one ahead.
proof fn Problem.step_misses_nothing(
  self,
  latest: Solution<State>?,
  found: Solution<State>?,
  before: Walk,
  after: Walk,
) {
  spec option_count = @tree.options_at(before.path).size

  require before.weights == @weights, after.skips_nothing_from(before, option_count)
  require if latest is some(last) {
    order.comes_before(last.total, last.path, before.allowance, before.path)
  }

  require (found is not none)
    == (option_count == 0
      and before.spent == before.allowance
      and @goal.accepts(@tree.state_at(before.path), @score_to_beat(latest)))
  require if found is some(solution) {
    solution.path == before.path and is_true_to(solution, @tree, @weights)
  }

  claim if @is_all_ahead(latest, before) {
    if found is some(solution) {
      @is_next(latest, solution) and @is_all_ahead(found, after)
    } else {
      @is_all_ahead(latest, after)
    }
  }

  if not @is_all_ahead(latest, before) { return }
  unfold @is_all_ahead(latest, before)
  @paths_share_tree(before.path)
  if found is some(solution) {
    prove @could_follow(latest, solution.path)
    @solution_narrows(latest, solution)
    ahead_is_later(before)
    unfold @is_next(latest, solution)
    prove @is_next(latest, solution)
    unfold @is_all_ahead(found, after)
    prove @is_all_ahead(found, after)
  } else {
    prove not @could_follow(latest, before.path)
    unfold @is_all_ahead(latest, after)
    prove @is_all_ahead(latest, after)
  }
}

// A search holds nothing that its problem and its checkpoint don't decide.
pub proof fn Search.checkpoint_decides(self, other: Search<State, Score>) {
  require identical(@problem, other.problem), identical(@checkpoint(), other.checkpoint())
  claim identical(self, other)

  prove identical(@walk, other.walk)
  prove every depth, options in @levels { identical(options, other.levels[depth]) }
  prove identical(@levels, other.levels)

  if @latest is some(ours) and other.latest is some(theirs) {
    path_decides_solution(ours, theirs, @problem.tree, @problem.weights)
  }
}

proof fn Problem.has_one_next(
  self,
  latest: Solution<State>?,
  a: Solution<State>,
  b: Solution<State>,
) {
  require @is_next(latest, a), @is_next(latest, b)
  claim identical(a, b)

  prove a.path == b.path

  path_decides_solution(a, b, @tree, @weights)
}

pub proof fn Problem.has_one_sequence(
  self,
  latest: Solution<State>?,
  a: [Solution<State>],
  b: [Solution<State>],
) {
  require @are_next(latest, a), @are_next(latest, b)
  decreases a.size
  claim every at in 0..min(a.size, b.size) { identical(a[at], b[at]) }

  if a.is_empty() { return }
  last = a.size - 1
  @has_one_sequence(latest, a[..last], b)
  if last < b.size { @has_one_next(last_of(latest, a[..last]), a[last], b[last]) }
}

// No other finished path comes before the greedy one.
pub proof fn Problem.greedy_leads(self, greedy: [Choice], other: [Choice]) {
  require @tree.is_finished(greedy),
    @tree.is_finished(other),
    greedy.all(choice => choice.rank == 0)
  claim not order.comes_before(@total_of(other), other, @total_of(greedy), greedy)

  paths.total_covers_each_departure(other, @weights)
  prove @total_of(greedy) == 0
  if @total_of(other) <= 0 {
    prove @total_of(other) >= 0
    prove every choice in other { choice.rank == 0 }
    prove if other.size < greedy.size and order.agree_to(other, greedy, other.size) {
      greedy[..other.size] == other
    }

    prove if other.size < greedy.size {
      @tree.options_at(greedy[..other.size]).size == greedy[other.size].option_count
    }

    prove if other.size < greedy.size { not order.agree_to(other, greedy, other.size) }
    prove every depth in 0..other.size { not order.forks_first(other, greedy, depth) }
    prove not order.precedes(other, greedy)
  }
}

// A path that passes the test is one of the solutions so far, or is still to come.
pub proof fn Problem.leaves_out_none(self, solutions: [Solution<State>]) {
  require @are_next(none, solutions), @goal is :satisfy(_)
  decreases solutions.size
  claim every path: List<Choice> {
    if @could_follow(none, path) {
      @could_follow(last_of(none, solutions), path)
        or any solution in solutions { solution.path == path }
    }
  }

  if not solutions.is_empty() { @leaves_out_none(solutions[..solutions.size - 1]) }
}

// A path that scores better than the last solution so far is still to come.
pub proof fn Problem.leaves_out_no_better(self, solutions: [Solution<State>]) {
  require @are_next(none, solutions), @goal is not :satisfy(_)
  decreases solutions.size
  claim every path: List<Choice> {
    best = @score_to_beat(last_of(none, solutions))
    if @tree.is_finished(path) and @goal.accepts(@tree.state_at(path), best) {
      @could_follow(last_of(none, solutions), path)
    }
  }

  if not solutions.is_empty() { @leaves_out_no_better(solutions[..solutions.size - 1]) }
}
