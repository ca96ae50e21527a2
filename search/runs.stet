// What a search does, a step at a time, if it's never paused. The claims that use this hold
// whatever the bound.

part of departures

// How far a search has got, and the paths of the solutions that it has given since some point.
spec data Run<Score> {
  walk: Walk,
  to_beat: Score?,
  steps: Int,
  pruned: Int,
  has_cut_off: Bool,
  found: List<List<Choice>>,
}

spec fn Search.as_run(self, found: [List<Choice>]) -> Run<Score> {
  Run {
    walk: @walk,
    to_beat: @scoreboard.score_to_beat(),
    steps: @steps,
    pruned: @pruned,
    has_cut_off: @has_cut_off,
    found,
  }
}

spec fn Run.move_on(self, option_count: Int) -> Run<Score>? {
  Run { ..self, walk: try @walk.advanced(try Size.of(option_count)), steps: @steps + 1 }
}

spec fn Problem.after_step(self, run: Run<Score>) -> Run<Score>? {
  path = run.walk.path
  (state, option_count) = (@tree.state_at(path), @tree.options_at(path).size)
  if @goal.rules_out(state, run.to_beat) { return Run { ..run, pruned: run.pruned + 1 }.move_on(0) }
  if option_count > 0 and @max_depth == path.size {
    return Run { ..run, has_cut_off: true }.move_on(0)
  }

  if option_count == 0
      and run.walk.spent == run.walk.allowance
      and @goal.accepts(state, run.to_beat) {
    return Run { ..run, to_beat: @goal.score_of(state), found: run.found + [path] }.move_on(0)
  }

  run.move_on(option_count)
}

// Steps on until the count of steps is this, or gives none if the search ends first.
spec fn Search.run_to(self, steps: Int) -> Run<Score>? {
  decreases steps
  claim if result is some(run) { run.steps == steps }

  if steps < @steps { return none }
  if steps == @steps { return @as_run([]) }
  @problem.after_step(try @run_to(steps - 1))
}

// Stepping on gives these solutions, and leaves the search where `later` is.
pub spec fn Search.leads_to(
  self,
  later: Search<State, Score>,
  solutions: [Solution<State>],
) -> Bool {
  identical(@run_to(later.steps), some(later.as_run(solutions.map(solution => solution.path))))
    and every solution in solutions { is_true_to(solution, @problem.tree, @problem.weights) }
}

proof fn Search.run_resumes(self, middle: Search<State, Score>, early: [List<Choice>], steps: Int) {
  require identical(@problem, middle.problem),
    identical(@run_to(middle.steps), some(middle.as_run(early)))
  decreases steps
  claim if middle.run_to(steps) is some(rest) {
    identical(@run_to(steps), some(Run { ..rest, found: early + rest.found }))
  }

  if steps > middle.steps { @run_resumes(middle, early, steps - 1) }
}

// A run that stops and carries on is the same as one that doesn't.
pub proof fn Search.runs_join(
  self,
  middle: Search<State, Score>,
  early: [Solution<State>],
  later: Search<State, Score>,
  rest: [Solution<State>],
) {
  require identical(@problem, middle.problem),
    @leads_to(middle, early),
    middle.leads_to(later, rest)
  claim @leads_to(later, early + rest)

  @run_resumes(middle, early.map(solution => solution.path), later.steps)
}

proof fn Search.run_extends(self, fewer: Int, steps: Int) {
  decreases steps
  claim if fewer <= steps and @run_to(fewer) is some(short) and @run_to(steps) is some(long) {
    short.found.is_prefix_of(long.found) and if short.walk.is_exhausted { steps == fewer }
  }

  if steps > max(fewer, 0) { @run_extends(fewer, steps - 1) }
}

// A longer run starts with a shorter one's solutions, and none is longer than one that has ended.
pub proof fn Search.runs_agree(
  self,
  one: Search<State, Score>,
  ours: [Solution<State>],
  other: Search<State, Score>,
  theirs: [Solution<State>],
) {
  require @leads_to(one, ours), @leads_to(other, theirs)
  claim if one.steps <= other.steps {
    ours.size <= theirs.size
      and (every at, solution in ours { identical(theirs[at], solution) })
      and if one.is_exhausted() { one.steps == other.steps }
  }

  @run_extends(one.steps, other.steps)
}

// Until it cuts off a state, a search takes the steps that it would with no limit.
pub proof fn Search.uncut_is_unlimited(self, unlimited: Search<State, Score>, steps: Int) {
  require @is_new(), unlimited.is_new(), identical(unlimited.problem, @problem.without_limit())
  require unlimited.is_given_scores_like(self)
  decreases steps
  claim if @run_to(steps) is some(run) and not run.has_cut_off {
    identical(unlimited.run_to(steps), some(run))
  }

  if steps > 0 { @uncut_is_unlimited(unlimited, steps - 1) }
}

// The searches are in the same place, and the same in all but how they came by their score to beat.
pub spec fn Search.stands_with(self, other: Search<State, Score>) -> Bool {
  @is_asked_like(other)
    and identical(@as_run([]), other.as_run([]))
    and identical(@latest, other.latest)
    and @tally == other.tally
}

// Then they take the same steps from there on.
pub proof fn Search.runs_alike(self, other: Search<State, Score>, steps: Int) {
  require @stands_with(other)
  decreases steps
  claim identical(@run_to(steps), other.run_to(steps))

  if steps > @steps { @runs_alike(other, steps - 1) }
}
