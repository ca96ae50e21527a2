// The steps that `restore` and `restore_with_score` share. Only the last one changes the search, so
// a refusal changes nothing.

part of departures

// Half of what the step counter holds, so a restored search has as many again before it overflows.
// At 10 ns a step, they'd take 11 years.
const max_restored_steps = 1 << 55

// Refuses what can be seen to differ without calling the caller's functions.
fn Search.check_settings(self, checkpoint: Checkpoint) fails Mismatch {
  if checkpoint.name != @problem.name { fail :name }
  if checkpoint.max_depth != @problem.max_depth { fail :max_depth }
  if checkpoint.walk.weights != @problem.weights { fail :weights }
  if checkpoint.goal is some(kind) and kind != @problem.goal.kind() { fail :goal }
  if checkpoint.has_starting_score != (@scoreboard.starting_score is not none) { fail :goal }
  if checkpoint.steps > max_restored_steps { fail :steps }
}

// The parts of a search that a checkpoint can't hold, worked out again from its two paths.
data Replay<State, Score> {
  levels: List<List<State>>,
  latest: Solution<State>? = none,
  latest_score: Score? = none,
}

fn Problem.replay(self, checkpoint: Checkpoint) -> Replay<State, Score> fails Mismatch {
  levels = @tree.replay(checkpoint.walk.path) else fail :options
  path = checkpoint.latest_path else return Replay { levels }

  total = Int(paths.total_departure(path, @weights))
  latest_levels = @tree.replay(path) else fail :options
  latest = solution_at(@tree, latest_levels, path, total)
  if not @tree.options(latest.state).is_empty() { fail :options }

  var latest_score: Score? = none
  if not @goal.readmit(latest.state, edit latest_score) { fail :goal }
  Replay { levels, latest, latest_score }
}

// This is checked last, so `:bound` means that a bound is all that's missing.
fn Problem.check_bound(self, checkpoint: Checkpoint) fails Mismatch {
  if checkpoint.pruned > 0 and not @goal.has_bound() { fail :bound }
}

// Moves the search to the checkpoint, and leaves its set score as it is.
fn Search.install(edit self, take checkpoint: Checkpoint, take replay: Replay<State, Score>) {
  proved require @can_hold(checkpoint, replay)

  Checkpoint { walk, steps, pruned, tally, has_cut_off, .. } = take checkpoint
  Replay { levels, latest, latest_score } = take replay
  @walk = walk
  @levels = levels
  @steps = steps
  @pruned = pruned
  @tally = tally
  @latest = latest
  @has_cut_off = has_cut_off
  @scoreboard.replace_latest_score(latest_score)
}

// What the steps before `install` establish, so that it keeps the claims of Search true.
spec fn Search.can_hold(self, checkpoint: Checkpoint, replay: Replay<State, Score>) -> Bool {
  checkpoint.max_depth == @problem.max_depth
    and checkpoint.walk.weights == @problem.weights
    and checkpoint.has_starting_score == (@scoreboard.starting_score is not none)
    and (if checkpoint.needs_set_score { @has_set_score() })
    and @problem.has_bound_for(checkpoint)
    and @problem.tree.has_levels(replay.levels, checkpoint.walk.path)
    and replay.latest?.path == checkpoint.latest_path
    and (if replay.latest is some(latest) { is_true_to(latest, @problem.tree, @problem.weights) })
    and @problem.is_latest_score(replay.latest_score, replay.latest, @scoreboard)
}
