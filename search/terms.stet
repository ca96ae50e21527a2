// The terms in which the claims of departures.stet are written.

part of departures

pub spec fn Search.weights(self) -> [Weight] { @walk.weights }

pub spec fn Search.problem(self) -> Problem<State, Score> { @problem }

pub spec fn Problem.total_of(self, path: [Choice]) -> Int { paths.total_of(path, @weights) }

pub spec fn Problem.is_within_limit(self, path: [Choice]) -> Bool {
  if @max_depth is some(limit) { path.size <= limit }
}

// The path leads to a state at the depth limit that has options.
pub spec fn Problem.cuts_off(self, path: [Choice]) -> Bool {
  @max_depth is some(limit)
    and path.size == limit
    and @tree.has_path(path)
    and not @tree.options_at(path).is_empty()
}

pub spec fn Problem.is_cut_short(self) -> Bool {
  any path: List<Choice> { @cuts_off(path) }
}

pub spec fn Problem.without_limit(self) -> Problem<State, Score> {
  Problem { ..self, max_depth: none }
}

pub spec fn Problem.has_bound(self) -> Bool { @goal.has_bound() }

pub spec fn Problem.without_bound(self) -> Problem<State, Score> {
  Problem { ..self, goal: @goal.without_bound() }
}

pub spec fn Problem.is_by_score(self) -> Bool { @goal is not :satisfy(_) }

// The path is a finished one within the depth limit that beats this score, or if it's none, has
// any.
pub spec fn Problem.improves_on(self, path: [Choice], score: Score?) -> Bool {
  @tree.is_finished(path)
    and @is_within_limit(path)
    and @goal.score_of(@tree.state_at(path)) is some(own)
    and @goal.is_better(own, score)
}

pub spec fn Search.has_set_score(self) -> Bool { @scoreboard.set_score is not none }

// The searches have the same problem and starting score.
pub spec fn Search.is_asked_like(self, other: Search<State, Score>) -> Bool {
  identical(@problem, other.problem) and @starts_like(other)
}

pub spec fn Search.starts_like(self, other: Search<State, Score>) -> Bool {
  identical(@scoreboard.starting_score, other.scoreboard.starting_score)
}

// They have the same starting score, and the same set score.
pub spec fn Search.is_given_scores_like(self, other: Search<State, Score>) -> Bool {
  @starts_like(other) and identical(@scoreboard.set_score, other.scoreboard.set_score)
}

// The scoreboard is for this goal, and has no scores if that's a test.
spec fn Problem.suits(self, scoreboard: Scoreboard<Score>) -> Bool {
  scoreboard.kind == @goal.kind()
    and (@is_by_score() or (scoreboard.starting_score is none and scoreboard.set_score is none))
}

// The score is this solution's, if there is one. That passed the test or beat the starting score,
// unless a set score has taken its place.
spec fn Problem.is_latest_score(
  self,
  score: Score?,
  latest: Solution<State>?,
  scoreboard: Scoreboard<Score>,
) -> Bool {
  solution = latest else return score is none
  to_beat = if scoreboard.set_score is none { scoreboard.starting_score } else { none }
  @goal.accepts(solution.state, to_beat) and identical(score, @goal.score_of(solution.state))
}

// What the next solution has to come after, and what it has to beat.
pub spec data Mark<State, Score> { latest: Solution<State>?, to_beat: Score? }

pub spec fn Search.mark(self) -> Mark<State, Score> {
  Mark { latest: @latest, to_beat: @scoreboard.score_to_beat() }
}

// A solution is the mark for the next one.
pub spec fn Problem.mark_of(self, solution: Solution<State>) -> Mark<State, Score> {
  Mark { latest: solution, to_beat: @goal.score_of(solution.state) }
}

pub spec fn Problem.mark_after(
  self,
  mark: Mark<State, Score>,
  solutions: [Solution<State>],
) -> Mark<State, Score> {
  if solutions.is_empty() { mark } else { @mark_of(solutions[solutions.size - 1]) }
}

// There's no bound, or no finished state scores better than the bound of any state on its path.
pub spec fn Problem.is_bound_true(self) -> Bool {
  opaque
  every path: List<Choice> {
    every depth in 0..=path.size {
      if @tree.is_finished(path) {
        @goal.bounds(@tree.state_at(path[..depth]), @tree.state_at(path))
      }
    }
  }
}

// The path is a finished one within the depth limit that comes after the mark, and passes the test
// or beats the score to beat.
pub spec fn Problem.could_follow(self, mark: Mark<State, Score>, path: [Choice]) -> Bool {
  @tree.is_finished(path)
    and @is_within_limit(path)
    and @goal.accepts(@tree.state_at(path), mark.to_beat)
    and if mark.latest is some(solution) {
      order.comes_before(solution.total, solution.path, @total_of(path), path)
    }
}

// The state has a score, and it's strictly better than this one.
pub spec fn Problem.scores_better(self, state: State, score: Score) -> Bool {
  @goal.score_of(state) is some(own) and @goal.is_better(own, score)
}

// The caller has asked for nothing but solutions that beat this score, even after a rewind.
pub spec fn Search.is_held_to(self, score: Score) -> Bool {
  (@scoreboard.set_score else @scoreboard.starting_score) is some(asked)
    and not @problem.goal.is_better(score, asked)
}

// Every finished path within the depth limit that beats the score to beat comes after the mark.
pub spec fn Problem.has_none_better_before(self, mark: Mark<State, Score>) -> Bool {
  every path: List<Choice> {
    if @tree.is_finished(path)
        and @is_within_limit(path)
        and @goal.accepts(@tree.state_at(path), mark.to_beat) {
      @could_follow(mark, path)
    }
  }
}

// Of all the paths that could follow the mark, this solution's is the first.
pub spec fn Problem.is_next(self, mark: Mark<State, Score>, solution: Solution<State>) -> Bool {
  opaque
  is_true_to(solution, @tree, @weights)
    and @could_follow(mark, solution.path)
    and every path: List<Choice> {
      if @could_follow(mark, path) {
        path == solution.path
          or order.comes_before(solution.total, solution.path, @total_of(path), path)
      }
    }
}

// These are the solutions that come after the mark, with none left out between them.
pub spec fn Problem.are_next(self, mark: Mark<State, Score>, solutions: [Solution<State>]) -> Bool {
  every at, solution in solutions {
    @is_next(if at == 0 { mark } else { @mark_of(solutions[at - 1]) }, solution)
  }
}

// Each of these passes the test, or beats the one before it.
pub spec fn Problem.accepts_in_turn(
  self,
  mark: Mark<State, Score>,
  solutions: [Solution<State>],
) -> Bool {
  every at, solution in solutions {
    before = if at == 0 { mark } else { @mark_of(solutions[at - 1]) }
    @goal.accepts(solution.state, before.to_beat)
  }
}

// The search has gone by no solution without returning it, and has no bound that could lose one.
// That's true of a new search with a true bound or none, and every call keeps it so, unless it
// restores a checkpoint that was edited or is from another problem.
pub spec fn Search.has_missed_nothing(self) -> Bool {
  @problem.is_bound_true() and @problem.is_all_ahead(@mark(), @walk)
}

spec fn Problem.is_all_ahead(self, mark: Mark<State, Score>, walk: Walk) -> Bool {
  opaque
  every path: List<Choice> {
    if @could_follow(mark, path) { walk.has_ahead(path) }
  }
}

// The search only says that it has cut off a state if there's one to cut off, and until it cuts off
// or prunes one, it has gone by none. That starts true, and only a bad checkpoint undoes it.
pub spec fn Search.is_right_about_cuts(self) -> Bool {
  @problem.cuts_agree(@has_cut_off, @pruned, @walk)
}

spec fn Problem.cuts_agree(self, has_cut_off: Bool, pruned: Int, walk: Walk) -> Bool {
  opaque
  if has_cut_off { return @is_cut_short() }
  if pruned > 0 { return true }
  every path: List<Choice> {
    if @cuts_off(path) { walk.has_ahead(path) }
  }
}

// The problems agree on all of theirs that a checkpoint can't hold.
pub spec fn Problem.has_same_start_and_functions(self, other: Problem<State, Score>) -> Bool {
  identical(@tree, other.tree) and match (@goal, other.goal) {
    (:satisfy(ours), :satisfy(theirs)) => identical(ours, theirs)
    (:minimize(ours) | :maximize(ours), :minimize(theirs) | :maximize(theirs)) =>
      identical(ours, theirs)
    else => false
  }
}

// What `restore` asks of a checkpoint if this score is set, apart from a bound if it has pruned.
spec fn Search.fits(self, checkpoint: Checkpoint, set_score: Score?) -> Bool {
  checkpoint.name == @problem.name
    and checkpoint.max_depth == @problem.max_depth
    and checkpoint.walk.weights == @problem.weights
    and (if checkpoint.goal is some(kind) { kind == @problem.goal.kind() })
    and checkpoint.has_starting_score == (@scoreboard.starting_score is not none)
    and checkpoint.steps <= max_restored_steps
    and @problem.tree.has_path(checkpoint.walk.path)
    and if checkpoint.latest_path is some(path) {
      @problem.tree.is_finished(path)
        and @problem.is_within_limit(path)
        and @fits_latest(@problem.tree.state_at(path), checkpoint.needs_set_score, set_score)
    } else {
      @fits_no_latest(checkpoint, set_score)
    }
}

// What it asks of a checkpoint's latest solution.
spec fn Search.fits_latest(self, state: State, needs_set_score: Bool, set_score: Score?) -> Bool {
  (goal, starting_score) = (@problem.goal, @scoreboard.starting_score)
  if not needs_set_score { return goal.accepts(state, starting_score) }
  set_score is some(asked)
    and goal.score_of(state) is some(score)
    and (goal.is_better(asked, score) or not goal.is_better(score, starting_score))
}

// And what it asks if there's none.
spec fn Search.fits_no_latest(self, checkpoint: Checkpoint, set_score: Score?) -> Bool {
  if checkpoint.needs_set_score { return set_score is not none }
  if checkpoint.steps > 0
      and set_score is some(asked)
      and @scoreboard.starting_score is some(first) {
    not @problem.goal.is_better(first, asked)
  }
}

// What `restore_with_score` asks, whatever score is set already.
spec fn Search.fits_with_score(self, checkpoint: Checkpoint, saved_score: Score?) -> Bool {
  latest_score = if checkpoint.latest_path is some(path) {
    @problem.goal.score_of(@problem.tree.state_at(path))
  } else {
    none
  }

  if checkpoint.needs_set_score {
    saved_score is some(score)
      and @problem.is_by_score()
      and @fits(checkpoint, score)
      and if latest_score is some(latest) { not @problem.goal.is_better(latest, score) }
  } else {
    @fits(checkpoint, none) and saved_score == (latest_score else @scoreboard.starting_score)
  }
}

spec fn Problem.has_bound_for(self, checkpoint: Checkpoint) -> Bool {
  checkpoint.pruned == 0 or @goal.has_bound()
}

// Both calls report another name first, then another depth limit, and a missing bound only if the
// checkpoint fits in every other way.
spec fn Problem.is_right_refusal(
  self,
  mismatch: Mismatch,
  checkpoint: Checkpoint,
  fits: Bool,
) -> Bool {
  has_same_name = checkpoint.name == @name
  (mismatch == :name) == (not has_same_name)
    and (mismatch == :max_depth) == (has_same_name and checkpoint.max_depth != @max_depth)
    and (mismatch == :bound) == (fits and not @has_bound_for(checkpoint))
}

// The search is at the start of this problem.
spec fn Search.begins(self, problem: Problem<State, Score>, starting_score: Score?) -> Bool {
  identical(@problem, problem)
    and identical(@scoreboard.starting_score, starting_score)
    and not @has_set_score()
    and @is_new()
    and @is_right_about_cuts()
    and not @has_cut_off
}

pub spec fn Search.is_new(self) -> Bool {
  (if @problem.is_bound_true() or not @problem.goal.has_bound() { @has_missed_nothing() })
    and @latest is none
    and @tally.is_empty()
    and @steps == 0
}

// A solution is true to its path, is within the depth limit, passes the test or beats the score to
// beat, and comes strictly after the last one that was returned. That holds whatever the bound.
pub spec fn Search.may_return(self, solution: Solution<State>) -> Bool {
  is_true_to(solution, @problem.tree, @problem.weights)
    and @problem.is_within_limit(solution.path)
    and @problem.goal.accepts(solution.state, @scoreboard.score_to_beat())
    and if @latest is some(latest) { latest.comes_before(solution) }
}

// The solution's path is a finished one of the tree, and the rest of it is that path's.
spec fn is_true_to<State: Owned + Copy>(
  solution: Solution<State>,
  tree: Tree<State>,
  weights: [Weight],
) -> Bool {
  tree.is_finished(solution.path)
    and solution.total == paths.total_of(solution.path, weights)
    and lists_departures(solution.departures, solution.path)
    and has_its_states(solution, tree)
}

spec fn has_its_states<State: Owned + Copy>(solution: Solution<State>, tree: Tree<State>) -> Bool {
  identical(solution.state, tree.state_at(solution.path)) and every place in solution.departures {
    place.depth < solution.path.size
      and identical(tree.options_at(solution.path[..place.depth]).get(0), some(place.advised))
      and identical(
        tree.options_at(solution.path[..place.depth]).get(place.rank),
        some(place.chosen),
      )
  }
}

// The list has each of the path's departures, in order, and nothing else.
pub spec fn lists_departures<State>(departures: [Departure<State>], path: [Choice]) -> Bool {
  departures.map(place => Int(place.depth)) == departure_depths(path)
    and every place in departures {
      path.get(place.depth) is some(choice) and place.rank == choice.rank
    }
}

spec fn departure_depths(path: [Choice]) -> [Int] {
  range_list(0, path.size).filter(depth => departs_at(path, depth))
}

pub spec fn Solution.comes_before(self, other: Solution<State>) -> Bool {
  order.comes_before(@total, @path, other.total, other.path)
}

pub spec fn in_order<State>(solutions: [Solution<State>]) -> Bool {
  every later in 0..solutions.size {
    every earlier in 0..later { solutions[earlier].comes_before(solutions[later]) }
  }
}

// The tally has gone up from `before` by just what these solutions did at each depth.
pub spec fn counts<State>(
  tally: [DepthTally],
  before: [DepthTally],
  solutions: [Solution<State>],
) -> Bool {
  every depth: Size {
    departed = solutions.count(solution => departs_at(solution.path, depth))
    followed = solutions.count(solution => follows_at(solution.path, depth))
    departed_at(tally, depth) == departed_at(before, depth) + departed
      and followed_at(tally, depth) == followed_at(before, depth) + followed
  }
}
