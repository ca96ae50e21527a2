// Explores a decision tree in order of how often it departs from your advice, which is known as
// limited discrepancy search.
//
// You list each state's options from most to least trusted, and a state with none is finished. The
// search follows the advice all the way, then tries every path with one departure, then two.

pub module

part search/restoring, search/terms, search/lemmas, search/runs, search/pace

import bytes { Bytes }
import json { Json }
import ./search/goal_kind { GoalKind, is_nan }
import ./search/judge { Goal, Scoring }
import ./search/order
import ./search/path as paths
import ./search/progress
import ./search/scoreboard { Scoreboard }
import ./search/tally as tallies { departed_at, departs_at, followed_at, follows_at }
import ./search/tree { Tree }
import ./search/walk { Walk, can_share_tree }

// One decision on a path: the `rank` of the option that was taken, out of `option_count`.
pub type Choice = paths.Choice

// What a departure costs, from 1 to 2^32 - 1.
pub type Weight = paths.Weight

// How many solutions `followed` the advice at one `depth`, and how many `departed` from it.
pub type DepthTally = tallies.DepthTally

// A place where a path didn't take the advice.
pub data Departure<State> {
  // How many moves came before this one, including forced ones.
  depth: Size,
  // The chosen option's position in the list, where the advised one is 0.
  rank: Size,
  advised: State,
  chosen: State,
}

pub data Solution<State> {
  state: State,
  // The sum of the departures' weights, or with no weights, their number.
  total: Int,
  departures: List<Departure<State>>,
  // Every decision from the start, whether or not it departed.
  path: List<Choice>,
}

// Why `advance` stopped. After a pause, it can be called again to carry on.
pub type Outcome<State> = found(Solution<State>) | paused | exhausted

// What a search was asked to do, which never changes. With the score to beat, it decides which
// solutions come, and in what order.
pub type Problem<State: Owned + Copy, Score: Ordered + Owned> {
  tree: Tree<State>,
  goal: Goal<State, Score>,
  weights: List<Weight>,
  name: Text,
  max_depth: Size?,
}

// A search in progress. It only works while it's asked for solutions.
pub type Search<State: Owned + Copy, Score: Ordered + Owned = Int> {
  problem: Problem<State, Score>,
  walk: Walk,
  scoreboard: Scoreboard<Score>,
  // The options at each depth of the walk's path.
  levels: List<List<State>> = [],
  // How many times the search has visited a state. Unless it's pruned, a visit takes one call for
  // the state's options.
  pub readonly steps: Size = 0,
  // How many of those visits went no further, as the state's bound didn't beat the score to beat.
  pub readonly pruned: Size = 0,
  // What the solutions so far did at each depth. A forced move isn't counted.
  pub readonly tally: List<DepthTally> = [],
  // The last solution that was returned. With a score, it's the best so far.
  pub readonly latest: Solution<State>? = none,
  // Whether the depth limit has stopped the search at any state that had options. If it ends
  // without that, no deeper limit would give it another solution.
  pub readonly has_cut_off: Bool = false,
}
  claim @walk.weights == @problem.weights
  claim @problem.tree.has_levels(@levels, @walk.path)
  claim if @latest is some(solution) { is_true_to(solution, @problem.tree, @problem.weights) }
  claim @problem.suits(@scoreboard)
  claim @problem.is_latest_score(@scoreboard.latest_score(), @latest, @scoreboard)
  claim progress.is_consistent(@walk, @steps, @tally, @latest?.path)
  claim progress.is_within(@walk, @latest?.path, @problem.max_depth)
  claim progress.only_cuts_at_a_limit(@has_cut_off, @problem.max_depth)
  claim progress.only_prunes_visits(@pruned, @steps)
  claim progress.only_prunes_against_a_score(@pruned, @scoreboard.score_to_beat() is not none)
  claim if @pruned > 0 { @problem.goal.has_bound() }
  claim every method { @is_asked_like(old self) }
  claim every method except [set_score_to_beat, restore_with_score] {
    identical(@scoreboard.set_score, old @scoreboard.set_score)
  }
  claim every method except [restore, restore_with_score, install] {
    if (old self).has_missed_nothing() { @has_missed_nothing() }
  }
  claim every method except [restore, restore_with_score, install] {
    if (old self).is_right_about_cuts() { @is_right_about_cuts() }
  }

// How far a search has got. It holds no states or scores, so it can be saved as JSON or as bytes
// whatever those are, and its size depends only on the tree's depth, the weights and the name.
pub type Checkpoint {
  walk: Walk,
  steps: Size,
  tally: List<DepthTally>,
  latest_path: List<Choice>?,
  // Early versions didn't save this, so their checkpoints fit any kind of goal.
  goal: GoalKind?,
  name: Text = "",
  max_depth: Size?,
  has_cut_off: Bool = false,
  has_starting_score: Bool = false,
  pruned: Size = 0,
  // The search depends on a score that was set, which isn't saved here. `restore_with_score` takes
  // the saved score as that one, and `restore` refuses unless one has been set already.
  needs_set_score: Bool = false,
}
  // These are tested as a checkpoint is read, and proved of each one that a search makes.
  claim progress.parts_agree(@walk, @steps, @tally, @latest_path)
  claim progress.is_within(@walk, @latest_path, @max_depth)
  claim progress.only_cuts_at_a_limit(@has_cut_off, @max_depth)
  claim progress.only_prunes_visits(@pruned, @steps)
  claim progress.only_prunes_against_a_score(
    @pruned,
    @has_starting_score or @needs_set_score or @latest_path is not none,
  )

pub Checkpoint is Json {
  is_saved = true
  omits_defaults = true
}

pub Checkpoint is Bytes

// Why a checkpoint can't be from a search like this one.
pub type Mismatch = weights | options | goal | steps | name | max_depth | bound

pub Mismatch is Shown {
  fn text(self) -> Text {
    match self {
      :weights => "the checkpoint was made with other weights"
      :options => "the checkpoint's paths aren't in this tree"
      :goal => "the checkpoint was made with another goal, test or score"
      :steps => "the checkpoint counts more steps than a search could have taken"
      :name => "the checkpoint is from a search with another name"
      :max_depth => "the checkpoint was made with another depth limit"
      :bound => "the checkpoint has pruned by a bound, and this search has none"
    }
  }
}

// Searches for the finished states that pass a test. No other state is tested, so list no options
// for a goal.
//
// `options_of` lists the states that can follow one, from most to least trusted. `weights` says
// what a departure costs at each depth, and its last item also serves for every depth after that.
// `name` tells this problem's checkpoints from those of others, which `restore` refuses.
// `max_depth` is the most moves that a path may have, counting forced ones. A state at that depth
// that still has options is cut off, and is never tested, scored or returned.
pub fn satisfy<State: Owned + Copy>(
  take start: State,
  take options_of: fn(State) -> List<State>,
  take is_solution: fn(State) -> Bool,
  weights: [Weight] = [],
  name: Str = "",
  max_depth: Size? = none,
) -> Search<State> {
  claim result.begins(
    Problem {
      tree: Tree { start, options_of },
      goal: :satisfy(is_solution),
      weights,
      name,
      max_depth,
    },
    none,
  )

  tree = Tree { start, options_of }
  new_search(Problem { tree, goal: :satisfy(is_solution), weights, name, max_depth }, none)
}

// Like `satisfy`, but a solution is a finished state that scores lower than every one before it.
// `score_of` returns none for a dead end. The first solution has to beat any `starting_score`.
//
// `bound_of` gives a score that no finished state at or below a state beats. A state whose bound
// doesn't beat the score to beat is pruned, so a bound that isn't true may lose solutions.
// A score, a starting score or a bound that's NaN is a panic.
pub fn minimize<State: Owned + Copy, Score: Ordered + Owned>(
  take start: State,
  take options_of: fn(State) -> List<State>,
  take score_of: fn(State) -> Score?,
  weights: [Weight] = [],
  name: Str = "",
  max_depth: Size? = none,
  take starting_score: Score? = none,
  take bound_of: (fn(State) -> Score)? = none,
) -> Search<State, Score> {
  claim result.begins(
    Problem {
      tree: Tree { start, options_of },
      goal: :minimize(Scoring { score_of, bound_of }),
      weights,
      name,
      max_depth,
    },
    starting_score,
  )

  tree = Tree { start, options_of }
  scoring = Scoring { score_of, bound_of }
  new_search(Problem { tree, goal: :minimize(scoring), weights, name, max_depth }, starting_score)
}

// Like `minimize`, but each solution scores higher than the last.
pub fn maximize<State: Owned + Copy, Score: Ordered + Owned>(
  take start: State,
  take options_of: fn(State) -> List<State>,
  take score_of: fn(State) -> Score?,
  weights: [Weight] = [],
  name: Str = "",
  max_depth: Size? = none,
  take starting_score: Score? = none,
  take bound_of: (fn(State) -> Score)? = none,
) -> Search<State, Score> {
  claim result.begins(
    Problem {
      tree: Tree { start, options_of },
      goal: :maximize(Scoring { score_of, bound_of }),
      weights,
      name,
      max_depth,
    },
    starting_score,
  )

  tree = Tree { start, options_of }
  scoring = Scoring { score_of, bound_of }
  new_search(Problem { tree, goal: :maximize(scoring), weights, name, max_depth }, starting_score)
}

fn new_search<State: Owned + Copy, Score: Ordered + Owned>(
  take problem: Problem<State, Score>,
  take starting_score: Score?,
) -> Search<State, Score> {
  proved require if not problem.is_by_score() { starting_score is none }

  scoreboard = Scoreboard.new(problem.goal.kind(), starting_score)
  walk = Walk.new(problem.weights)
  Search { problem, walk, scoreboard }
}

// Returns the next solution, or none once every path has been tried.
pub fn Search.next(edit self) -> Solution<State>? {
  claim if result is some(solution) {
    (old self).may_return(solution) and identical(@mark(), @problem.mark_of(solution))
  } else {
    @is_exhausted() and identical(@mark(), (old self).mark())
  }

  claim counts(@tally, old @tally, if result is some(solution) { [solution] } else { [] })
  claim if (old self).has_missed_nothing() and result is some(solution) {
    @problem.is_next((old self).mark(), solution)
  }

  claim (old self).leads_to(self, if result is some(solution) { [solution] } else { [] })

  while not @walk.is_exhausted {
    invariant (old self).leads_to(self, [])

    if @step() is some(solution) { return solution }
  }

  none
}

// Looks for the next solution, but pauses after `max_steps` more steps, or once it has tried every
// path whose total departure is at most `max_total`.
pub fn Search.advance(
  edit self,
  max_steps: Size? = none,
  max_total: Int? = none,
) -> Outcome<State> {
  claim if result is :found(solution) {
    (old self).may_return(solution) and identical(@mark(), @problem.mark_of(solution))
  } else {
    identical(@mark(), (old self).mark())
  }

  claim counts(@tally, old @tally, if result is :found(solution) { [solution] } else { [] })
  claim (old self).leads_to(self, if result is :found(solution) { [solution] } else { [] })
  claim if (old self).has_missed_nothing() and result is :found(solution) {
    @problem.is_next((old self).mark(), solution)
  }

  // It keeps to its limits, and doesn't stop short of them.
  claim if max_steps is some(limit) { @steps - old @steps <= limit }
  claim before Walk.advance(walk, _) {
    if max_total is some(limit) { walk.allowance <= limit }
  }

  claim match result {
    :found(solution) => if max_total is some(limit) { solution.total <= limit }
    :paused => (max_steps is some(steps) and @steps - old @steps == steps)
      or (max_total is some(total) and @current_total() > total)
    :exhausted => @is_exhausted()
  }

  first_step = @steps
  while not @walk.is_exhausted {
    invariant (old self).leads_to(self, [])

    if @must_pause(@steps - first_step, max_steps, max_total) { return :paused }
    if @step() is some(solution) { return :found(solution) }
  }

  :exhausted
}

// Returns all the solutions up to the next pause or the end. The limits are those of `advance`.
pub fn Search.collect(
  edit self,
  max_steps: Size? = none,
  max_total: Int? = none,
) -> List<Solution<State>> {
  claim every solution in result { (old self).may_return(solution) }
  claim in_order(result) and @problem.accepts_in_turn((old self).mark(), result)
  claim identical(@mark(), @problem.mark_after((old self).mark(), result))
  claim counts(@tally, old @tally, result)
  claim (old self).leads_to(self, result)
  claim if (old self).has_missed_nothing() { @problem.are_next((old self).mark(), result) }

  // It keeps to its limits, and doesn't stop short of them.
  claim if max_steps is some(limit) { @steps - old @steps <= limit }
  claim before Walk.advance(walk, _) {
    if max_total is some(limit) { walk.allowance <= limit }
  }

  claim if max_total is some(limit) {
    every solution in result { solution.total <= limit }
  }

  claim @is_exhausted()
    or (max_steps is some(steps) and @steps - old @steps == steps)
    or (max_total is some(total) and @current_total() > total)

  first_step = @steps
  var solutions = List<Solution<State>>()
  while not @walk.is_exhausted {
    invariant (old self).leads_to(self, solutions)

    if @must_pause(@steps - first_step, max_steps, max_total) { break }
    if @step() is some(solution) { solutions.push(solution) }
  }

  solutions
}

// Whether every path within any depth limit has been tried or pruned.
pub fn Search.is_exhausted(self) -> Bool {
  claim if result and @has_missed_nothing() {
    every path: List<Choice> { not @problem.could_follow(@mark(), path) }
  }

  // Pruning may hide every state that the limit would have cut off.
  claim if result and @is_right_about_cuts() and (@has_cut_off or @pruned == 0) {
    @has_cut_off == @problem.is_cut_short()
  }

  @walk.is_exhausted
}

// The total departure of the paths that are being tried. Every path with less has been tried.
pub fn Search.current_total(self) -> Int {
  claim if @has_missed_nothing() {
    every path: List<Choice> {
      if @problem.could_follow(@mark(), path) { @problem.total_of(path) >= result }
    }
  }

  @walk.allowance
}

// The better of the latest solution's score and any that was set, or with neither, the starting
// score.
pub fn Search.score_to_beat(self) -> read Score? {
  spec goal = @problem.goal
  spec best = if @latest is some(solution) { goal.score_of(solution.state) } else { none }
  claim identical(
    result,
    if @scoreboard.set_score is some(score) and goal.is_better(score, best) {
      some(score)
    } else if @latest is not none {
      best
    } else {
      @scoreboard.starting_score
    },
  )

  @scoreboard.score_to_beat()
}

// Has the search carry on from where it is, and give only solutions that beat this score.
//
// After the first step, a score that's worse than the score to beat leaves that as it is, since the
// search may have gone by paths that beat it. A NaN is a panic, and so is a search by test.
pub fn Search.set_score_to_beat(edit self, take score: Score) {
  claim if old @steps == 0 or @problem.goal.is_better(old score, (old self).score_to_beat()) {
    identical(@score_to_beat(), some(old score))
  } else {
    identical(@score_to_beat(), (old self).score_to_beat())
  }

  // Nothing else changes, and none of the caller's functions is called.
  claim identical(self, Search { ..old self, scoreboard: @scoreboard })
  claim Tree.options never called and Goal.passes never called
  claim Goal.score_of never called and Goal.bound_of never called

  @scoreboard.offer_set_score(score, is_under_way: @steps > 0)
}

// The depths where the advice has failed, with the most departures first. Ties go to the depth that
// was followed less, and then to the shallower.
pub fn Search.trouble_spots(self) -> List<DepthTally> {
  claim tallies.ranks_departures(result, @tally)

  tallies.trouble_spots(@tally)
}

// Records how far the search has got, for `restore`.
pub fn Search.checkpoint(self) -> Checkpoint {
  Checkpoint {
    walk: @walk,
    steps: @steps,
    tally: @tally,
    latest_path: @latest?.path,
    goal: @problem.goal.kind(),
    name: @problem.name,
    max_depth: @problem.max_depth,
    has_cut_off: @has_cut_off,
    has_starting_score: @scoreboard.starting_score is not none,
    pruned: @pruned,
    needs_set_score: @scoreboard.needs_set_score(),
  }
}

// Puts the search where the checkpoint was made, or fails and changes nothing.
//
// The search must be of the same kind as the one that made the checkpoint, with the same name,
// start, functions, weights, depth limit and starting score. Only the current path and the latest
// solution's are replayed, so a change elsewhere in the tree isn't noticed. Nor is another starting
// score, unless the latest solution doesn't beat it. A checkpoint that has pruned nothing resumes
// with or without a bound.
//
// To resume a search by score, use `restore_with_score`. Here a score that's set on this search
// stays set, and a checkpoint that needs one fails with `:goal` if there's none.
pub fn Search.restore(edit self, take checkpoint: Checkpoint) fails Mismatch {
  claim if succeeds {
    // It only comes to need a set score if this search has one.
    needs_set_score = old checkpoint.needs_set_score
      or (@scoreboard.set_score is not none and @checkpoint().needs_set_score)
    identical(@checkpoint(), Checkpoint {
      ..old checkpoint,
      goal: @problem.goal.kind(),
      needs_set_score,
    })
  } else {
    identical(self, old self)
  }

  spec fits = (old self).fits(old checkpoint, old @scoreboard.set_score)
  claim succeeds == (fits and @problem.has_bound_for(old checkpoint))
  claim if fails mismatch { @problem.is_right_refusal(mismatch, old checkpoint, fits) }
  claim Goal.bound_of never called

  @check_settings(checkpoint)
  replay = @problem.replay(checkpoint)
  (needs_set_score, is_under_way) = (checkpoint.needs_set_score, checkpoint.steps > 0)
  if not @scoreboard.allows_restore(replay.latest_score, needs_set_score, is_under_way) {
    fail :goal
  }

  @problem.check_bound(checkpoint)
  @install(checkpoint, replay)
}

// Like `restore`, but with the checkpoint's saved score, which is what `score_to_beat()` gave when
// it was made. That becomes the score to beat, and any score that was set before is forgotten.
//
// A score that the checkpoint's search can't have had fails with `:goal`, and a NaN is a panic. If
// the checkpoint needs a set score, the saved one counts as set, and a wrong one may go unnoticed.
pub fn Search.restore_with_score(edit self, take checkpoint: Checkpoint, take saved_score: Score?)
    fails Mismatch {
  claim if succeeds {
    identical(@checkpoint(), Checkpoint { ..old checkpoint, goal: @problem.goal.kind() })
      and @score_to_beat() == old saved_score
  } else {
    identical(self, old self)
  }

  // No score from before is left to hide a solution, even after a rewind.
  spec set_score = if old checkpoint.needs_set_score { old saved_score } else { none }
  claim if succeeds { identical(@scoreboard.set_score, set_score) }

  spec fits = (old self).fits_with_score(old checkpoint, old saved_score)
  claim succeeds == (fits and @problem.has_bound_for(old checkpoint))
  claim if fails mismatch { @problem.is_right_refusal(mismatch, old checkpoint, fits) }
  claim Goal.bound_of never called

  if saved_score is some(score) and is_nan(score) {
    panic("the saved score is NaN, which no search has as its score to beat")
  }

  @check_settings(checkpoint)
  replay = @problem.replay(checkpoint)
  needs_set_score = checkpoint.needs_set_score
  if not @scoreboard.allows_restore_with_score(replay.latest_score, needs_set_score, saved_score) {
    fail :goal
  }

  @problem.check_bound(checkpoint)

  // A search can never lack a set score that it needs, so one goes in before the move, or comes out
  // after it.
  if needs_set_score { @scoreboard.replace_set_score(saved_score) }
  @install(checkpoint, replay)
  if not needs_set_score { @scoreboard.replace_set_score(none) }
}

fn Search.must_pause(self, steps_taken: Int, max_steps: Size?, max_total: Int?) -> Bool {
  (max_steps is some(steps) and steps_taken >= steps)
    or (max_total is some(total) and @walk.allowance > total)
}

// Visits one state, and returns it if it's a new solution.
fn Search.step(edit self) -> Solution<State>? {
  require not @walk.is_exhausted
  claim if result is some(solution) {
    (old self).may_return(solution) and identical(@mark(), @problem.mark_of(solution))
  } else {
    identical(@mark(), (old self).mark())
  }

  claim if result is some(solution) { solution.total == old @walk.allowance }
  claim @steps == old @steps + 1
  claim identical(
    @problem.after_step((old self).as_run([])),
    some(@as_run(if result is some(solution) { [solution.path] } else { [] })),
  )

  claim counts(@tally, old @tally, if result is some(solution) { [solution] } else { [] })
  claim if (old self).has_missed_nothing() and result is some(solution) {
    @problem.is_next((old self).mark(), solution)
  }

  // The bound is asked once if there's a score to beat, and a pruned state is asked nothing else.
  claim Goal.bound_of.calls.size
    == Int(@problem.goal.has_bound() and (old self).score_to_beat() is not none)
  claim if @pruned > old @pruned { Tree.options never called and Goal.admit never called }

  spec mark = @mark()
  state = @problem.tree.state_after(@levels, @walk.path)

  // To the walk, a state that's pruned or cut off is a dead end, which causes no later round.
  var found: Solution<State>? = none, option_count: Size = 0

  // Testing for a bound here, and not just in `prunes`, keeps a search that has none fast.
  if @problem.goal.has_bound() and @problem.goal.prunes(state, @scoreboard) {
    @pruned += 1
  } else {
    options = @problem.tree.options(state)
    if options.is_empty() {
      if @walk.is_first_visit() and @problem.goal.admit(state, edit @scoreboard) {
        found = solution_at(@problem.tree, @levels, @walk.path, @walk.spent)
      }
    } else if @problem.max_depth == @walk.path.size {
      @has_cut_off = true
    } else {
      option_count = options.size
      @levels.push(options)
    }
  }

  if found is not none {
    tallies.record(edit @tally, @walk.path)
    proof paths.total_covers_each_departure(@walk.path, @walk.weights)
    prove every row in @tally { row.followed + row.departed <= @steps + 1 }
    prove tallies.could_end_with(@tally, @walk.path, @walk.weights)
    @latest = found
  }

  @walk.advance(option_count)
  if option_count == 0 { @levels.truncate(@walk.path.size) }
  @steps += 1
  proof {
    if @pruned > old @pruned {
      @problem.pruning_misses_nothing(mark, old @walk, @walk)
    } else {
      @problem.step_misses_nothing(mark, found, old @walk, @walk)
      @problem.step_notes_cut(old @has_cut_off, @pruned, old @walk, @walk)
    }

    // These two steps keep the proof quick.
    next_mark = if found is some(solution) { @problem.mark_of(solution) } else { mark }
    prove if (old self).has_missed_nothing() { @problem.is_all_ahead(next_mark, @walk) }
    prove identical(@mark(), next_mark)
  }

  found
}

fn solution_at<State: Owned + Copy>(
  tree: Tree<State>,
  levels: [List<State>],
  path: [Choice],
  total: Int,
) -> Solution<State> {
  proved require tree.has_levels(levels, path)
  claim result.path == path and result.total == total and lists_departures(result.departures, path)
  claim has_its_states(result, tree)

  var departures = List<Departure<State>>()
  for depth, choice in path {
    invariant departures.map(place => Int(place.depth))
      == range_list(0, depth).filter(at => departs_at(path, at))

    if not choice.departs() { continue }
    options = levels[depth]
    rank = choice.rank
    departures.push(Departure { depth, rank, advised: options[0], chosen: options[rank] })
  }

  Solution { state: tree.state_after(levels, path), total, departures, path }
}
