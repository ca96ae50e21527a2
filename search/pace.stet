// Lemmas to show that a search with a bound never falls behind the same search without it. The one
// with the bound only makes visits that the tree calls for, and the other makes every one of those.

part of departures

// A search could go this way, whether or not the path is finished.
spec fn Problem.is_open(self, path: [Choice]) -> Bool {
  @tree.has_path(path) and @is_within_limit(path)
}

spec fn Problem.has_total(self, total: Int) -> Bool {
  opaque
  any path: List<Choice> { @is_open(path) and @total_of(path) == total }
}

proof fn Problem.has_total_of(self, path: List<Choice>) {
  require @is_open(path)
  claim @has_total(@total_of(path))
}

// The walk is on one of the tree's paths, and its rounds are for totals that the tree has.
spec fn Problem.calls_for(self, walk: Walk) -> Bool {
  walk.weights == @weights and @is_open(walk.path) and every total: Int {
    if walk.has_round(total) { @has_total(total) }
  }
}

// The walk will make a round for every greater total that the tree has.
spec fn Problem.skips_no_round(self, walk: Walk) -> Bool {
  opaque
  every path: List<Choice> {
    if @is_open(path) and @total_of(path) > walk.allowance { walk.has_ahead(path) }
  }
}

// A pruned state counts as having no options.
proof fn Problem.step_is_called_for(self, before: Walk, option_count: Size, after: Walk) {
  require @calls_for(before), identical(before.advanced(option_count), some(after))
  require option_count == 0 or option_count == @open_option_count(before.path)
  claim @calls_for(after)

  if option_count > 1 {
    @has_total_of(before.path + [Choice { rank: 1, option_count }])
  }
}

proof fn Problem.plain_step_skips_no_round(self, before: Walk, option_count: Size, after: Walk) {
  require @calls_for(before),
    @skips_no_round(before),
    option_count == @open_option_count(before.path)
  require identical(before.advanced(option_count), some(after))
  claim @skips_no_round(after)
  claim every total: Int {
    if @has_total(total) and total > before.allowance {
      not after.is_exhausted and after.allowance <= total
    }
  }

  prove every path: List<Choice> {
    if @is_open(path) and @total_of(path) > before.allowance { after.has_ahead(path) }
  }
}

// A step that doesn't prune can't overtake a walk that's further on.
proof fn Problem.plain_step_stays_behind(
  self,
  before: Walk,
  option_count: Size,
  after: Walk,
  ahead: Walk,
) {
  require @calls_for(before),
    @skips_no_round(before),
    option_count == @open_option_count(before.path)
  require identical(before.advanced(option_count), some(after))
  require @calls_for(ahead),
    order.comes_before(before.allowance, before.path, ahead.allowance, ahead.path)
  claim after.has_yet_to_visit(ahead.allowance, ahead.path)

  @plain_step_skips_no_round(before, option_count, after)
  prove @has_total(ahead.allowance)
}

proof fn Search.run_is_called_for(self, steps: Int) {
  require @is_new()
  decreases steps
  claim if @run_to(steps) is some(run) {
    @problem.calls_for(run.walk)
      and (@problem.goal.has_bound() or @problem.skips_no_round(run.walk))
  }

  if steps <= 0 { return }

  @run_is_called_for(steps - 1)
  if @run_to(steps - 1) is some(before) and @run_to(steps) is some(after) {
    option_count = if after.pruned > before.pruned {
      0
    } else {
      @problem.open_option_count(before.walk.path)
    }

    @problem.step_is_called_for(before.walk, option_count, after.walk)
    if not @problem.goal.has_bound() {
      @problem.plain_step_skips_no_round(before.walk, option_count, after.walk)
    }
  }
}

// After the same number of steps, the plain search is no further on.
proof fn Search.run_keeps_up(self, plain: Search<State, Score>, steps: Int) {
  require @is_new(), plain.is_new(), identical(plain.problem, @problem.without_bound())
  decreases steps
  claim if @run_to(steps) is some(ours) and plain.run_to(steps) is some(theirs) {
    ours.walk.is_exhausted or theirs.walk.has_yet_to_visit(ours.walk.allowance, ours.walk.path)
  }

  if steps <= 0 { return }
  @run_keeps_up(plain, steps - 1)
  @run_is_called_for(steps)
  plain.run_is_called_for(steps - 1)
  plain.run_is_called_for(steps)
  if @run_to(steps) is some(ours)
      and not ours.walk.is_exhausted
      and plain.run_to(steps - 1) is some(before)
      and plain.run_to(steps) is some(after) {
    option_count = plain.problem.open_option_count(before.walk.path)
    plain.problem.plain_step_stays_behind(before.walk, option_count, after.walk, ours.walk)
  }
}

// Nor is it after fewer.
proof fn Search.run_stays_ahead(self, plain: Search<State, Score>, fewer: Int, steps: Int) {
  require @is_new(), plain.is_new(), identical(plain.problem, @problem.without_bound())
  decreases steps
  claim if fewer <= steps and @run_to(steps) is some(ours) and plain.run_to(fewer) is some(theirs) {
    ours.walk.is_exhausted or theirs.walk.has_yet_to_visit(ours.walk.allowance, ours.walk.path)
  }

  if steps > max(fewer, 0) {
    @run_stays_ahead(plain, fewer, steps - 1)
  } else {
    @run_keeps_up(plain, steps)
  }
}

// After as many steps, the search with the bound has given every solution that the other has.
pub proof fn Search.keeps_up(
  self,
  one: Search<State, Score>,
  ours: [Solution<State>],
  plain: Search<State, Score>,
  other: Search<State, Score>,
  theirs: [Solution<State>],
) {
  require @is_new(), plain.is_new(), identical(plain.problem, @problem.without_bound())
  require @leads_to(one, ours), plain.leads_to(other, theirs), one.weights() == other.weights()
  require one.has_missed_nothing()
  claim if one.steps >= other.steps and other.latest is some(latest) {
    every path: List<Choice> {
      if one.problem.could_follow(one.mark(), path) {
        path != latest.path
          and not order.comes_before(one.problem.total_of(path), path, latest.total, latest.path)
      }
    }
  }

  @run_stays_ahead(plain, other.steps, one.steps)
  prove if one.steps >= other.steps and other.latest is some(latest) {
    one.walk.has_passed(latest.total, latest.path)
  }
}
