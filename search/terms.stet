// The terms in which the claims of departures.stet are written.

part of departures

pub spec fn Search.weights(self) -> [Weight] { @walk.weights }

pub spec fn Search.problem(self) -> Problem<State, Score> { @problem }

pub spec fn Problem.total_of(self, path: [Choice]) -> Int { paths.total_of(path, @weights) }

pub spec fn Problem.is_within_limit(self, path: [Choice]) -> Bool {
  if @max_depth is some(limit) { path.size <= limit }
}

// The path leads to a state at the depth limit that has options.
pub spec fn Problem.cuts_off(self, path: [Choice]) -> Bool {
  @max_depth is some(limit)
    and path.size == limit
    and @tree.has_path(path)
    and not @tree.options_at(path).is_empty()
}

pub spec fn Problem.is_cut_short(self) -> Bool {
  any path: List<Choice> { @cuts_off(path) }
}

pub spec fn Problem.without_limit(self) -> Problem<State, Score> {
  Problem { ..self, max_depth: none }
}

pub spec fn Problem.has_bound(self) -> Bool { @goal.has_bound() }

pub spec fn Problem.without_bound(self) -> Problem<State, Score> {
  Problem { ..self, goal: @goal.without_bound() }
}

pub spec fn Problem.is_by_score(self) -> Bool { @goal is not :satisfy(_) }

// The path is a finished one within the depth limit that beats this score, or if it's none, has
// any.
pub spec fn Problem.improves_on(self, path: [Choice], score: Score?) -> Bool {
  @tree.is_finished(path)
    and @is_within_limit(path)
    and @goal.score_of(@tree.state_at(path)) is some(own)
    and @goal.is_better(own, score)
}

pub spec fn Problem.has_set_score(self) -> Bool { @goal.set_score() is not none }

spec fn Problem.with_set_score(self, score: Score?) -> Problem<State, Score> {
  Problem { ..self, goal: @goal.with_set_score(score) }
}

pub spec fn Problem.without_set_score(self) -> Problem<State, Score> {
  Problem { ..self, goal: @goal.without_set_score() }
}

// There's no bound, or no finished state scores better than the bound of any state on its path.
pub spec fn Problem.is_bound_true(self) -> Bool {
  opaque
  every path: List<Choice> {
    every depth in 0..=path.size {
      if @tree.is_finished(path) {
        @goal.bounds(@tree.state_at(path[..depth]), @tree.state_at(path))
      }
    }
  }
}

// The path is a finished one within the depth limit that comes after `latest`, and passes the test
// or beats the score to beat.
pub spec fn Problem.could_follow(self, latest: Solution<State>?, path: [Choice]) -> Bool {
  @tree.is_finished(path)
    and @is_within_limit(path)
    and @goal.accepts(@tree.state_at(path), @best_score(latest))
    and if latest is some(solution) {
      order.comes_before(solution.total, solution.path, @total_of(path), path)
    }
}

// The latest solution's score, unless a score that was set beats it.
spec fn Problem.best_score(self, latest: Solution<State>?) -> Score? {
  score = @goal.score_of((try latest).state)
  if @goal.set_score() is some(set_score) and @goal.is_better(set_score, score) {
    none
  } else {
    score
  }
}

// The state has a score, and it's strictly better than this one.
pub spec fn Problem.scores_better(self, state: State, score: Score) -> Bool {
  @goal.score_of(state) is some(own) and @goal.is_better(own, score)
}

// The caller has asked for nothing but solutions that beat this score, even after a rewind.
pub spec fn Problem.is_held_to(self, score: Score) -> Bool {
  (@goal.set_score() else @goal.starting_score()) is some(asked)
    and not @goal.is_better(score, asked)
}

// Every finished path within the depth limit that beats the score to beat comes after `latest`.
pub spec fn Problem.has_none_better_before(self, latest: Solution<State>?) -> Bool {
  every path: List<Choice> {
    if @tree.is_finished(path)
        and @is_within_limit(path)
        and @goal.accepts(@tree.state_at(path), @best_score(latest)) {
      @could_follow(latest, path)
    }
  }
}

// Of all the paths that could follow `latest`, this solution's is the first.
pub spec fn Problem.is_next(self, latest: Solution<State>?, solution: Solution<State>) -> Bool {
  opaque
  is_true_to(solution, @tree, @weights)
    and @could_follow(latest, solution.path)
    and every path: List<Choice> {
      if @could_follow(latest, path) {
        path == solution.path
          or order.comes_before(solution.total, solution.path, @total_of(path), path)
      }
    }
}

// These are the solutions that come after `latest`, with none left out between them.
pub spec fn Problem.are_next(self, latest: Solution<State>?, solutions: [Solution<State>]) -> Bool {
  every at, solution in solutions {
    @is_next(if at == 0 { latest } else { some(solutions[at - 1]) }, solution)
  }
}

// Each of these passes the test, or beats the one before it.
pub spec fn Problem.accepts_in_turn(
  self,
  latest: Solution<State>?,
  solutions: [Solution<State>],
) -> Bool {
  every at, solution in solutions {
    @goal.accepts(
      solution.state,
      @best_score(if at == 0 { latest } else { some(solutions[at - 1]) }),
    )
  }
}

pub spec fn last_of<State>(
  latest: Solution<State>?,
  solutions: [Solution<State>],
) -> Solution<State>? {
  if solutions.is_empty() { latest } else { some(solutions[solutions.size - 1]) }
}

// The search has gone by no solution without returning it, and has no bound that could lose one.
// That's true of a new search with a true bound or none, and every call keeps it so, unless it
// restores a checkpoint that was edited or is from another problem.
pub spec fn Search.has_missed_nothing(self) -> Bool {
  @problem.is_bound_true() and @problem.is_all_ahead(@latest, @walk)
}

spec fn Problem.is_all_ahead(self, latest: Solution<State>?, walk: Walk) -> Bool {
  opaque
  every path: List<Choice> {
    if @could_follow(latest, path) { walk.has_ahead(path) }
  }
}

// The search only says that it has cut off a state if there's one to cut off, and until it cuts off
// or prunes one, it has gone by none. That starts true, and only a bad checkpoint undoes it.
pub spec fn Search.is_right_about_cuts(self) -> Bool {
  @problem.cuts_agree(@has_cut_off, @pruned, @walk)
}

spec fn Problem.cuts_agree(self, has_cut_off: Bool, pruned: Int, walk: Walk) -> Bool {
  opaque
  if has_cut_off { return @is_cut_short() }
  if pruned > 0 { return true }
  every path: List<Choice> {
    if @cuts_off(path) { walk.has_ahead(path) }
  }
}

// The problems agree on all that a checkpoint can't hold, which includes a starting or set score.
pub spec fn Problem.has_same_start_and_functions(self, other: Problem<State, Score>) -> Bool {
  identical(@tree, other.tree) and match (@goal, other.goal) {
    (:satisfy(ours), :satisfy(theirs)) => identical(ours, theirs)
    (:minimize(ours) | :maximize(ours), :minimize(theirs) | :maximize(theirs)) =>
      identical(ours, theirs)
    else => false
  }
}

// What `restore` asks of a checkpoint, apart from a bound if it has pruned.
spec fn Problem.fits(self, checkpoint: Checkpoint) -> Bool {
  checkpoint.name == @name
    and checkpoint.max_depth == @max_depth
    and checkpoint.walk.weights == @weights
    and (if checkpoint.goal is some(kind) { kind == @goal.kind() })
    and checkpoint.has_starting_score == (@goal.starting_score() is not none)
    and checkpoint.steps <= max_restored_steps
    and @tree.has_path(checkpoint.walk.path)
    and if checkpoint.latest_path is some(path) {
      @tree.is_finished(path)
        and @is_within_limit(path)
        and @goal.fits_latest(@tree.state_at(path), checkpoint.needs_set_score)
    } else {
      @goal.fits_no_latest(checkpoint.needs_set_score, checkpoint.steps)
    }
}

// And what `restore_with_score` asks, whatever score is set already.
spec fn Problem.fits_with_score(self, checkpoint: Checkpoint, saved_score: Score?) -> Bool {
  latest_score = if checkpoint.latest_path is some(path) {
    @goal.score_of(@tree.state_at(path))
  } else {
    none
  }

  if checkpoint.needs_set_score {
    saved_score is some(score)
      and @with_set_score(score).fits(checkpoint)
      and if latest_score is some(latest) { not @goal.is_better(latest, score) }
  } else {
    @without_set_score().fits(checkpoint)
      and saved_score == (latest_score else @goal.starting_score())
  }
}

// The search is at the start of this problem.
spec fn Search.begins(self, problem: Problem<State, Score>) -> Bool {
  identical(@problem, problem) and @is_new() and @is_right_about_cuts() and not @has_cut_off
}

pub spec fn Search.is_new(self) -> Bool {
  (if @problem.is_bound_true() or not @problem.goal.has_bound() { @has_missed_nothing() })
    and @latest is none
    and @tally.is_empty()
    and @steps == 0
}

// A solution is true to its path, is within the depth limit, passes the test or beats the score to
// beat, and comes strictly after the last one that was returned. That holds whatever the bound.
pub spec fn Search.may_return(self, solution: Solution<State>) -> Bool {
  is_true_to(solution, @problem.tree, @problem.weights)
    and @problem.is_within_limit(solution.path)
    and @problem.goal.accepts(solution.state, @problem.best_score(@latest))
    and if @latest is some(latest) { latest.comes_before(solution) }
}

// The solution's path is a finished one of the tree, and the rest of it is that path's.
spec fn is_true_to<State: Owned + Copy>(
  solution: Solution<State>,
  tree: Tree<State>,
  weights: [Weight],
) -> Bool {
  tree.is_finished(solution.path)
    and solution.total == paths.total_of(solution.path, weights)
    and lists_departures(solution.departures, solution.path)
    and has_its_states(solution, tree)
}

spec fn has_its_states<State: Owned + Copy>(solution: Solution<State>, tree: Tree<State>) -> Bool {
  identical(solution.state, tree.state_at(solution.path)) and every place in solution.departures {
    place.depth < solution.path.size
      and identical(tree.options_at(solution.path[..place.depth]).get(0), some(place.advised))
      and identical(
        tree.options_at(solution.path[..place.depth]).get(place.rank),
        some(place.chosen),
      )
  }
}

// The list has each of the path's departures, in order, and nothing else.
pub spec fn lists_departures<State>(departures: [Departure<State>], path: [Choice]) -> Bool {
  departures.map(place => Int(place.depth)) == departure_depths(path)
    and every place in departures {
      path.get(place.depth) is some(choice) and place.rank == choice.rank
    }
}

spec fn departure_depths(path: [Choice]) -> [Int] {
  range_list(0, path.size).filter(depth => departs_at(path, depth))
}

pub spec fn Solution.comes_before(self, other: Solution<State>) -> Bool {
  order.comes_before(@total, @path, other.total, other.path)
}

pub spec fn in_order<State>(solutions: [Solution<State>]) -> Bool {
  every later in 0..solutions.size {
    every earlier in 0..later { solutions[earlier].comes_before(solutions[later]) }
  }
}

// The tally has gone up from `before` by just what these solutions did at each depth.
pub spec fn counts<State>(
  tally: [DepthTally],
  before: [DepthTally],
  solutions: [Solution<State>],
) -> Bool {
  every depth: Size {
    departed = solutions.count(solution => departs_at(solution.path, depth))
    followed = solutions.count(solution => follows_at(solution.path, depth))
    departed_at(tally, depth) == departed_at(before, depth) + departed
      and followed_at(tally, depth) == followed_at(before, depth) + followed
  }
}
