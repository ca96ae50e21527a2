// Lemmas about a problem's solutions.

part of departures

// How many options the depth limit leaves at the end of a path.
spec fn Problem.open_option_count(self, path: [Choice]) -> Int {
  if @max_depth is some(limit) and path.size == limit { 0 } else { @tree.options_at(path).size }
}

// A walk that's told that count is told the truth about every path that's finished within the
// limit, or cut off at it.
proof fn Problem.paths_share_tree(self, path: [Choice]) {
  claim every target: List<Choice> {
    if (@tree.is_finished(target) and @is_within_limit(target)) or @cuts_off(target) {
      can_share_tree(target, path, @open_option_count(path))
    }
  }
}

// A step returns the state that it visits if that could follow, and keeps every other one ahead.
proof fn Problem.step_misses_nothing(
  self,
  mark: Mark<State, Score>,
  found: Solution<State>?,
  before: Walk,
  after: Walk,
) {
  require before.weights == @weights, @is_within_limit(before.path)
  require after.skips_nothing_from(before, @open_option_count(before.path))
  require if mark.latest is some(last) {
    order.comes_before(last.total, last.path, before.allowance, before.path)
  }

  require (found is not none)
    == (@tree.options_at(before.path).is_empty()
      and before.spent == before.allowance
      and @goal.accepts(@tree.state_at(before.path), mark.to_beat))
  require if found is some(solution) {
    solution.path == before.path and is_true_to(solution, @tree, @weights)
  }

  claim if @is_all_ahead(mark, before) {
    if found is some(solution) {
      @is_next(mark, solution) and @is_all_ahead(@mark_of(solution), after)
    } else {
      @is_all_ahead(mark, after)
    }
  }

  if not @is_all_ahead(mark, before) { return }
  @paths_share_tree(before.path)
}

// A true bound prunes no path that could follow.
proof fn Problem.pruning_misses_nothing(self, mark: Mark<State, Score>, before: Walk, after: Walk) {
  require after.skips_nothing_from(before, 0)
  require @goal.rules_out(@tree.state_at(before.path), mark.to_beat)
  claim if @is_bound_true() and @is_all_ahead(mark, before) { @is_all_ahead(mark, after) }

  if not @is_bound_true() { return }
  prove every path: List<Choice> {
    if @could_follow(mark, path) { not order.agree_to(before.path, path, before.path.size) }
  } by {
    if order.agree_to(before.path, path, before.path.size) {
      prove path[..before.path.size] == before.path

      // The pruned state is on this path, so its bound covers the path's score.
      prove @goal.bounds(@tree.state_at(path[..before.path.size]), @tree.state_at(path))
    }
  }
}

// A step notes the state that it visits if that's cut off, and keeps every other such state ahead.
proof fn Problem.step_notes_cut(self, had_cut_off: Bool, pruned: Int, before: Walk, after: Walk) {
  require after.skips_nothing_from(before, @open_option_count(before.path))
  claim if @cuts_agree(had_cut_off, pruned, before) {
    @cuts_agree(had_cut_off or @cuts_off(before.path), pruned, after)
  }
}

// Which solution is next doesn't depend on the bound.
pub proof fn Problem.bound_changes_no_next(self) {
  claim every mark: Mark<State, Score> {
    every solution: Solution<State> {
      @is_next(mark, solution) == @without_bound().is_next(mark, solution)
    }
  }
}

// A problem has only one sequence of solutions.
pub proof fn Problem.has_one_sequence(
  self,
  mark: Mark<State, Score>,
  a: [Solution<State>],
  b: [Solution<State>],
) {
  require @are_next(mark, a), @are_next(mark, b)
  decreases a.size
  claim every at in 0..min(a.size, b.size) { identical(a[at], b[at]) }

  if a.is_empty() { return }
  last = a.size - 1
  @has_one_sequence(mark, a[..last], b)
}

// No other finished path comes before the greedy one.
pub proof fn Problem.greedy_leads(self, greedy: [Choice], other: [Choice]) {
  require @tree.is_finished(greedy),
    @tree.is_finished(other),
    greedy.all(choice => choice.rank == 0)
  claim not order.comes_before(@total_of(other), other, @total_of(greedy), greedy)

  // A path that costs no more has no departures, so it could only come first by stopping short.
  prove @total_of(greedy) == 0

  if @total_of(other) <= 0 {
    prove if other.size < greedy.size {
      @tree.options_at(greedy[..other.size]).size == greedy[other.size].option_count
    }
  }
}

// A path that passes the test is one of the solutions so far, or is still to come.
pub proof fn Problem.leaves_out_none(self, mark: Mark<State, Score>, solutions: [Solution<State>]) {
  require @are_next(mark, solutions), @goal is :satisfy(_)
  decreases solutions.size
  claim every path: List<Choice> {
    if @could_follow(mark, path) {
      @could_follow(@mark_after(mark, solutions), path)
        or any solution in solutions { solution.path == path }
    }
  }

  if not solutions.is_empty() { @leaves_out_none(mark, solutions[..solutions.size - 1]) }
}

// A path that scores better than the last solution so far is still to come.
pub proof fn Problem.leaves_out_no_better(
  self,
  mark: Mark<State, Score>,
  solutions: [Solution<State>],
) {
  require @are_next(mark, solutions), @is_by_score(), @has_none_better_before(mark)
  decreases solutions.size
  claim @has_none_better_before(@mark_after(mark, solutions))

  if not solutions.is_empty() { @leaves_out_no_better(mark, solutions[..solutions.size - 1]) }
}
