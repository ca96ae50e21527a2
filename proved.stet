// Laws that span several calls, under the numbers and titles of the rules in NOTES.md. What they
// share is at the end. This file is only here for its proofs, and users can't import it.

import bytes
import json
import ./departures { Checkpoint, Search, Solution, counts, in_order }
import ./search/judge { Goal }
import ./search/order { earlier_path_differs, take_same_options }
import ./search/path { Choice, Weight, total_of }
import ./search/tree { Tree }

// ---- Rule 1: Order ----

// This holds across any calls and resumptions, whatever the bound.
pub fn solutions_come_in_order(
  edit search: Search<Int>,
  spare: Search<Int>,
  calls: [CallOrResume],
) -> List<Solution<Int>> {
  claim if succeeds { rise_without_repeats(result) }

  gather(edit search, spare, calls)
}

// ---- Rule 2: Greedy first ----

// If following the advice all the way works and beats any starting score, that's the first
// solution.
pub fn greedy_path_is_first(edit search: Search<Int>) -> Solution<Int>? {
  proved require search.is_new() and search.problem().is_bound_true()
  spec start = (old search).mark()
  claim every greedy: List<Choice> {
    if greedy.all(choice => choice.rank == 0) and search.problem().could_follow(start, greedy) {
      result is some(first) and first.path == greedy
    }
  }

  first = search.next()
  prove every greedy: List<Choice> {
    if greedy.all(choice => choice.rank == 0) and search.problem().could_follow(start, greedy) {
      first is some(solution) and solution.path == greedy
    }
  } by {
    if first is some(solution) { search.problem().greedy_leads(greedy, solution.path) }
  }

  first
}

// Whatever the weights, no path that departs can tie with the greedy one, or come before it.
pub proof fn greedy_is_cheapest(greedy: [Choice], other: [Choice], weights: [Weight]) {
  require greedy.all(choice => choice.rank == 0), other.any(choice => choice.rank != 0)
  claim total_of(greedy, weights) == 0 and total_of(other, weights) > 0
}

// ---- Rule 3: Nothing missed ----

// Across any calls and resumptions, with a true bound or none, each solution is the very next one.
pub fn no_solution_is_missed(
  edit search: Search<Int>,
  spare: Search<Int>,
  calls: [CallOrResume],
) -> List<Solution<Int>> {
  proved require search.has_missed_nothing() and is_spare_for(spare, search)
  claim if succeeds { has_given(search, old search, result) }

  gather(edit search, spare, calls)
}

// A generic function is only proved for the types that it's given, and floats compare unlike Ints.
pub fn no_solution_is_missed_with_floats(
  edit search: Search<Text, F64>,
  spare: Search<Text, F64>,
  calls: [CallOrResume],
) -> List<Solution<Text>> {
  proved require search.has_missed_nothing() and is_spare_for(spare, search)
  claim if succeeds { has_given(search, old search, result) }

  gather(edit search, spare, calls)
}

// This and the next two speak of the caller's own test or score, and not of which solution is next.
// Every finished path that passes the test is returned, if it's within the limits, and no other is.
pub fn no_passing_path_is_missed(
  start: Int,
  take options_of: fn(Int) -> List<Int>,
  take is_solution: fn(Int) -> Bool,
  weights: [Weight],
  max_depth: Size?,
  max_total: Int?,
) -> List<Solution<Int>> {
  spec tree = Tree { start, options_of: old options_of }
  claim every path: List<Choice> {
    is_within = if max_total is some(limit) { total_of(path, weights) <= limit }
    is_wanted =
      is_finished_within(tree, path, max_depth) and is_solution(tree.state_at(path)) and is_within
    is_wanted == any solution in result { solution.path == path }
  }

  var search = departures.satisfy(start, options_of, is_solution, weights, max_depth: max_depth)
  spec mark = search.mark()
  found = search.collect(max_total: max_total)
  proof search.problem().leaves_out_none(mark, found)
  found
}

// When a search for the lowest score has ended, with a true bound or none, no finished path within
// its depth limit scores lower than its score to beat.
pub fn no_lower_score_is_missed(
  start: Int,
  take options_of: fn(Int) -> List<Int>,
  take score_of: fn(Int) -> Int?,
  weights: [Weight],
  max_depth: Size?,
  starting_score: Int?,
  take bound_of: (fn(Int) -> Int)?,
) -> Search<Int> {
  spec tree = Tree { start, options_of: old options_of }
  claim result.score_to_beat()
    == if result.latest is some(best) { score_of(best.state) } else { starting_score }

  spec is_true = if old bound_of is some(bound) {
    every path: List<Choice> {
      if tree.is_finished(path) and (old score_of)(tree.state_at(path)) is some(score) {
        every depth in 0..=path.size { bound(tree.state_at(path[..depth])) <= score }
      }
    }
  }

  claim if is_true {
    every path: List<Choice> {
      if is_finished_within(tree, path, max_depth)
          and score_of(tree.state_at(path)) is some(score) {
        result.score_to_beat() is some(low) and low <= score
      }
    }
  }

  var search = departures.minimize(
    start,
    options_of,
    score_of,
    weights: weights,
    max_depth: max_depth,
    starting_score: starting_score,
    bound_of: bound_of,
  )
  prove if is_true { search.problem().is_bound_true() }
  spec mark = search.mark()
  found = search.collect()
  proof if is_true { search.problem().leaves_out_no_better(mark, found) }
  search
}

// The same, for the highest.
pub fn no_higher_score_is_missed(
  start: Int,
  take options_of: fn(Int) -> List<Int>,
  take score_of: fn(Int) -> Int?,
  weights: [Weight],
  max_depth: Size?,
  starting_score: Int?,
  take bound_of: (fn(Int) -> Int)?,
) -> Search<Int> {
  spec tree = Tree { start, options_of: old options_of }
  claim result.score_to_beat()
    == if result.latest is some(best) { score_of(best.state) } else { starting_score }

  spec is_true = if old bound_of is some(bound) {
    every path: List<Choice> {
      if tree.is_finished(path) and (old score_of)(tree.state_at(path)) is some(score) {
        every depth in 0..=path.size { bound(tree.state_at(path[..depth])) >= score }
      }
    }
  }

  claim if is_true {
    every path: List<Choice> {
      if is_finished_within(tree, path, max_depth)
          and score_of(tree.state_at(path)) is some(score) {
        result.score_to_beat() is some(high) and high >= score
      }
    }
  }

  var search = departures.maximize(
    start,
    options_of,
    score_of,
    weights: weights,
    max_depth: max_depth,
    starting_score: starting_score,
    bound_of: bound_of,
  )
  prove if is_true { search.problem().is_bound_true() }
  spec mark = search.mark()
  found = search.collect()
  proof if is_true { search.problem().leaves_out_no_better(mark, found) }
  search
}

// Gathers the solutions of a new search that's set any scores, better or worse, at any times.
pub fn set_scores_hide_no_better_path(
  edit search: Search<Int>,
  stages: [Stage],
  last_calls: [CallOrResume],
) -> List<Solution<Int>> {
  proved require search.is_new() and search.problem().is_by_score()
  claim if succeeds { in_order(result) and counts(search.tally, [], result) }

  // If it has ended, with a true bound or none, no path beats its score to beat.
  spec is_true = (old search).problem().is_bound_true()
  claim if succeeds and is_true and search.is_exhausted() {
    every path: List<Choice> {
      not search.problem().improves_on(path, search.score_to_beat())
    }
  }

  var found = List<Solution<Int>>()
  for at in 0..stages.size + 1 {
    invariant search.problem().is_by_score()
    invariant in_order(found) and counts(search.tally, [], found)
    invariant identical(search.latest, found.last())
    invariant if is_true {
      search.has_missed_nothing() and search.problem().has_none_better_before(search.mark())
    }

    spare = copy search
    more = gather(edit search, spare, if at < stages.size { stages[at].calls } else { last_calls })
    proof if is_true { search.problem().leaves_out_no_better(spare.mark(), more) }
    found.append(more)
    if at < stages.size { search.set_score_to_beat(stages[at].score) }
  }

  found
}

// ---- Rule 4: True reports ----

// That each solution is true to its path is part of `may_return`, which `next`, `advance` and
// `collect` claim.
pub fn tally_counts_the_solutions_given(
  edit search: Search<Int>,
  spare: Search<Int>,
  calls: [CallOrResume],
) -> List<Solution<Int>> {
  claim if succeeds { counts(search.tally, old search.tally, result) }

  gather(edit search, spare, calls)
}

// ---- Rule 5: Resuming ----

// Runs two searches that stand in the same place through different calls, pauses and resumptions.
// They may have any bound, and may be two copies of one search.
pub fn pausing_changes_nothing(
  search: Search<Int>,
  spare: Search<Int>,
  twin: Search<Int>,
  twin_spare: Search<Int>,
  calls: [CallOrResume],
  other_calls: [CallOrResume],
) -> ProofOnly<Bool> {
  proved require identical(twin, search) or twin.stands_with(search)
  proved require is_spare_for(spare, search) and is_spare_for(twin_spare, twin)
  claim if succeeds { result } else { fails :steps }

  var one = copy search, other = copy twin
  ours = gather(edit one, spare, calls)
  theirs = gather(edit other, twin_spare, other_calls)
  proof search.runs_alike(twin, other.steps)
  proof search.runs_agree(one, ours, other, theirs)
  proof search.runs_agree(other, theirs, one, ours)

  // They give the same solutions, in the same steps and with the same pruned visits.
  proof_only(
    (every at in 0..min(ours.size, theirs.size) { identical(ours[at], theirs[at]) })
      and (if one.is_exhausted() { ours.size >= theirs.size and one.steps >= other.steps })
      and (if other.is_exhausted() { theirs.size >= ours.size and other.steps >= one.steps })
      and if one.steps == other.steps { one.pruned == other.pruned and ours.size == theirs.size }
  )
}

// Carries a search on in a copy of `spare`, by way of a checkpoint.
pub fn restore_gives_the_same_search<State: Owned + Copy, Score: Ordered + Owned + Copy>(
  search: Search<State, Score>,
  spare: Search<State, Score>,
) -> Search<State, Score> {
  // A score that's set on `spare` stays set, so its next checkpoint may come to need it.
  claim if succeeds and not spare.has_set_score() {
    identical(result.checkpoint(), search.checkpoint())
  }

  // If they have the same problem and scores, that gives exactly the same search. It's only refused
  // after more steps than one can take.
  claim if is_spare_for(spare, search) {
    if search.steps <= 1 << 55 { succeeds and identical(result, search) } else { fails :steps }
  }

  // The caller only has to get the start, the functions and any starting or set score right, since
  // those can't be saved. Any other difference is refused.
  claim if succeeds
      and spare.problem().has_same_start_and_functions(search.problem())
      and spare.is_given_scores_like(search) {
    identical(result, search)
  }

  // A bound can always be added, and can be dropped until it has pruned. A true one loses nothing.
  spec only_bound_differs = spare.is_given_scores_like(search)
    and identical(spare.problem().without_bound(), search.problem().without_bound())
  claim if only_bound_differs and search.steps <= 1 << 55 {
    if search.pruned == 0 or spare.problem().has_bound() { succeeds } else { fails :bound }
  }

  claim if succeeds and only_bound_differs and spare.problem().is_bound_true() {
    if search.has_missed_nothing() { result.has_missed_nothing() }
  }

  var restored = copy spare
  restored.restore(search.checkpoint())
  restored
}

// Carries a search on in a copy of `spare`, by way of a checkpoint and its saved score. `spare` may
// be anywhere in the same problem, and either may have been set any scores.
pub fn saved_score_gives_the_same_search(search: Search<Int>, spare: Search<Int>) -> Search<Int> {
  proved require spare.is_asked_like(search)

  // So by `pausing_changes_nothing`, it changes no solution and no count.
  claim if search.steps <= 1 << 55 { succeeds and result.stands_with(search) } else { fails :steps }

  // Nor does it leave a solution or a better path behind, or make the search wrong about its cuts.
  claim if succeeds and search.has_missed_nothing() { result.has_missed_nothing() }
  claim if succeeds and search.is_right_about_cuts() { result.is_right_about_cuts() }
  claim if succeeds and search.problem().has_none_better_before(search.mark()) {
    result.problem().has_none_better_before(result.mark())
  }

  var restored = copy spare
  restored.restore_with_score(search.checkpoint(), search.score_to_beat())
  restored
}

// Resumes a search that may have been set scores in a new one, and runs both through different
// calls.
pub fn setting_the_score_again_changes_nothing(
  search: Search<Int>,
  spare: Search<Int>,
  is_set_again: Bool,
  calls: [CallOrResume],
  other_calls: [CallOrResume],
) -> ProofOnly<Bool> {
  proved require spare.is_new() and spare.is_asked_like(search) and not spare.has_set_score()
  claim if succeeds { result }

  // Only a caller who forgets to set the score again is refused, short of the limit on steps.
  claim if fails { fails :steps or (fails :goal and not is_set_again) }

  var restored = copy spare
  if is_set_again and search.score_to_beat() is some(score) { restored.set_score_to_beat(score) }
  restored.restore(search.checkpoint())

  // If it's accepted, even without the score, it changes no solution and no count.
  pausing_changes_nothing(search, search, restored, restored, calls, other_calls)
}

// ---- Rule 6: Readable checkpoints ----

// The reader refuses no checkpoint that a search has made, and changes none.
pub proof fn checkpoint_reads_back(checkpoint: Checkpoint) {
  claim identical(json.try_decode<Checkpoint>(json.encode(checkpoint)), some(checkpoint))
  claim identical(bytes.try_decode<Checkpoint>(bytes.encode(checkpoint)), some(checkpoint))
}

// ---- Rule 7: Refusals ----

// This is about one call, so it's claimed by `restore` and `restore_with_score` themselves.

// ---- Rule 8: Depth limit ----

// That a search never goes deeper than its limit is a claim of the type Search.

// Runs a new search, and one that only differs in having no depth limit, through different calls,
// pauses and resumptions.
pub fn uncut_search_matches_unlimited(
  limited: Search<Int>,
  unlimited: Search<Int>,
  calls: [CallOrResume],
  other_calls: [CallOrResume],
) -> ProofOnly<Bool> {
  proved require limited.is_new() and limited.is_given_scores_like(unlimited)
  proved require unlimited.is_new()
    and identical(unlimited.problem(), limited.problem().without_limit())
  claim if succeeds { result }

  var one = copy limited, other = copy unlimited
  ours = gather(edit one, limited, calls)
  theirs = gather(edit other, unlimited, other_calls)
  if not one.is_exhausted() or one.has_cut_off { return proof_only(true) }

  proof limited.uncut_is_unlimited(unlimited, one.steps)
  proof unlimited.runs_agree(one, ours, other, theirs)
  proof unlimited.runs_agree(other, theirs, one, ours)

  // The first has ended and cut nothing off, so it has given just what the other gives by its end.
  proof_only(
    theirs.size <= ours.size
      and (every at in 0..theirs.size { identical(ours[at], theirs[at]) })
      and if other.is_exhausted() { theirs.size == ours.size }
  )
}

// ---- Rule 9: True bound ----

// Runs a new search with a true bound, and one that only differs in having none, through different
// calls, pauses and resumptions.
pub fn true_bound_changes_no_solution(
  bounded: Search<Int>,
  plain: Search<Int>,
  calls: [CallOrResume],
  other_calls: [CallOrResume],
) -> ProofOnly<Bool> {
  proved require bounded.is_new() and bounded.problem().is_bound_true()
  proved require plain.is_new() and identical(plain.problem(), bounded.problem().without_bound())
  proved require plain.is_given_scores_like(bounded)
  claim if succeeds { result }

  var one = copy bounded, other = copy plain
  ours = gather(edit one, bounded, calls)
  theirs = gather(edit other, plain, other_calls)
  proof bounded.problem().bound_changes_no_next()
  proof plain.problem().has_one_sequence(plain.mark(), ours, theirs)
  proof bounded.keeps_up(one, ours, plain, other, theirs)
  prove if ours.size < theirs.size { one.problem().is_next(one.mark(), theirs[ours.size]) }
  prove if theirs.size < ours.size { other.problem().is_next(other.mark(), ours[theirs.size]) }

  // The bounded one's next solution can't be one that the other has given in no more steps.
  prove if ours.size < theirs.size - 1 { theirs[ours.size].comes_before(theirs[theirs.size - 1]) }

  // They give the same solutions and tally, and the bounded one has given as many in as many steps.
  proof_only(
    (every at in 0..min(ours.size, theirs.size) { identical(ours[at], theirs[at]) })
      and (if other.is_exhausted() { theirs.size >= ours.size })
      and (if one.is_exhausted() or one.steps >= other.steps { ours.size >= theirs.size })
      and if ours.size == theirs.size {
        counts(one.tally, [], theirs) and counts(other.tally, [], theirs)
      }
  )
}

// ---- Rule 10: Set score ----

// That setting a score changes nothing else is claimed by `set_score_to_beat` itself.

// Once a score is set, every solution beats it, whatever the bound, whatever checkpoint is restored
// alone, and whatever other score is set, unless that's before the first step.
pub fn every_solution_beats_a_set_score(
  edit search: Search<Int>,
  score: Int,
  changes: [Change],
) -> List<Solution<Int>> {
  claim every solution in result { (old search).problem().scores_better(solution.state, score) }

  search.set_score_to_beat(score)
  var found = List<Solution<Int>>()
  for change in changes {
    invariant search.is_held_to(score) and search.is_asked_like(old search)
    invariant every solution in found {
      (old search).problem().scores_better(solution.state, score)
    }

    match change {
      :call(call) => found.append(make_call(edit search, call))
      :set(other) => if search.steps > 0 { search.set_score_to_beat(other) }
      :restore(checkpoint) => search.restore(checkpoint) catch _ {}
    }
  }

  found
}

// ---- Every rule is about the caller's own functions ----

// The claims and the code both get a state's options this way, and they're just the caller's.
pub fn options_are_the_callers(tree: Tree<Int>, state: Int) -> List<Int> {
  claim result == tree.options_of(state)

  tree.options(state)
}

// The same goes for a state's bound.
pub fn bound_is_the_callers(goal: Goal<Int, Int>, state: Int) -> Int? {
  claim goal.has_bound() == (result is not none)
  claim if goal is :minimize(scoring) | :maximize(scoring) and scoring.bound_of is some(bound_of) {
    result == bound_of(state)
  } else {
    result is none
  }

  goal.bound_of(state)
}

// ---- Helpers ----

pub data Limits { max_steps: Size?, max_total: Int? }
pub type Call = next | advance(Limits) | collect(Limits)

pub type CallOrResume = call(Call) | resume

pub type Change = call(Call) | set(Int) | restore(Checkpoint)

// Some calls, and then a score to set.
pub data Stage { calls: List<CallOrResume>, score: Int }

// Makes one call, and returns the solutions that it gives.
fn make_call<State: Owned + Copy, Score: Ordered + Owned>(
  edit search: Search<State, Score>,
  call: Call,
) -> List<Solution<State>> {
  match call {
    :next => if search.next() is some(solution) { [solution] } else { [] }
    :advance(Limits { max_steps, max_total }) => {
      if search.advance(max_steps, max_total) is :found(solution) { [solution] } else { [] }
    }
    :collect(Limits { max_steps, max_total }) => search.collect(max_steps, max_total)
  }
}

// Gathers the solutions from any series of calls and resumptions. Most of the laws rest on this.
pub fn gather<State: Owned + Copy, Score: Ordered + Owned + Copy>(
  edit search: Search<State, Score>,
  spare: Search<State, Score>,
  calls: [CallOrResume],
) -> List<Solution<State>> {
  claim if succeeds { rise_without_repeats(result) and in_order(result) }

  // They carry on from the solutions before them.
  spec is_resumable = is_spare_for(spare, old search)
  claim if succeeds and is_resumable {
    is_spare_for(spare, search)
      and identical(search.mark(), search.problem().mark_after((old search).mark(), result))
      and if old search.latest is some(latest) {
        every solution in result { latest.comes_before(solution) }
      }
  }

  // The tally counts each of them, and nothing else.
  claim if succeeds { counts(search.tally, old search.tally, result) }

  // Whatever the bound, they and the search are just what as many steps give with no pause.
  claim if succeeds and is_resumable { (old search).leads_to(search, result) }

  // They're the problem's next solutions, with none left out, wherever the search paused.
  spec misses_nothing = is_resumable and (old search).has_missed_nothing()
  claim if succeeds and misses_nothing { has_given(search, old search, result) }

  // Nor does a pause or a checkpoint make it wrong about having cut off a state.
  spec tracks_cuts = is_resumable and (old search).is_right_about_cuts()
  claim if succeeds and tracks_cuts { search.is_right_about_cuts() }

  // Resuming is only refused after more steps than a search can take.
  claim if fails and is_resumable { fails :steps }

  var found = List<Solution<State>>()
  for call in calls {
    invariant in_order(found)
    invariant if is_resumable {
      is_spare_for(spare, search) and (old search).leads_to(search, found)
    }

    invariant if is_resumable {
      identical(search.mark(), search.problem().mark_after((old search).mark(), found))
        and if old search.latest is some(latest) {
          every solution in found { latest.comes_before(solution) }
        }
    }

    invariant if misses_nothing { has_given(search, old search, found) }
    invariant counts(search.tally, old search.tally, found)
    invariant every solution in found {
      solution.total == total_of(solution.path, search.weights())
    }

    invariant if found.last() is some(last) {
      search.latest is some(latest) and latest.path == last.path and latest.total == last.total
    }

    spec (before, early) = (search, found)
    match call {
      :call(plain) => found.append(make_call(edit search, plain))
      :resume => {
        carried_on = restore_gives_the_same_search(search, spare)
        search = carried_on
      }
    }

    proof if is_resumable {
      (old search).runs_join(before, early, search, found[early.size..])
    }
  }

  // The order is strict, so no path can be in it twice.
  prove every later in 0..found.size {
    every earlier in 0..later {
      not take_same_options(found[earlier].path, found[later].path)
    }
  } by {
    earlier_path_differs(found[earlier].path, found[later].path, search.weights())
  }

  found
}

// `spare` has the same problem, starting score and set score, though it may be anywhere.
spec fn is_spare_for<State: Owned + Copy, Score: Ordered + Owned>(
  spare: Search<State, Score>,
  search: Search<State, Score>,
) -> Bool {
  identical(spare.problem(), search.problem()) and spare.is_given_scores_like(search)
}

// These are the solutions that came next for `before`, and the search has missed none since.
spec fn has_given<State: Owned + Copy, Score: Ordered + Owned>(
  search: Search<State, Score>,
  before: Search<State, Score>,
  solutions: [Solution<State>],
) -> Bool {
  is_spare_for(before, search)
    and search.problem().are_next(before.mark(), solutions)
    and search.has_missed_nothing()
    and identical(search.mark(), search.problem().mark_after(before.mark(), solutions))
}

spec fn is_finished_within(tree: Tree<Int>, path: [Choice], max_depth: Size?) -> Bool {
  tree.is_finished(path) and if max_depth is some(limit) { path.size <= limit }
}

// A solution never has less total departure than an earlier one, and never takes the same options.
spec fn rise_without_repeats<State>(solutions: [Solution<State>]) -> Bool {
  every later in 0..solutions.size {
    every earlier in 0..later {
      solutions[earlier].total <= solutions[later].total
        and not take_same_options(solutions[earlier].path, solutions[later].path)
    }
  }
}
