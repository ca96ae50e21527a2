// The order in which a tree's states are visited. A walk never sees a state, and is only told how
// many options each one has.
//
// It goes in rounds. A round is a depth-first pass over the paths whose total departure is within
// its allowance, and those that spend all of it are the new ones. Going over the cheaper paths
// again is the price of remembering just one path, and not a frontier that grows with the work.
//
// At each state the departures come first, and the advice last. So among paths with the same total,
// the one that departs earliest is tried first, where a greedy rule had the least to go on.

import ./order { agree_to, comes_before, forks_first, is_tried_before, precedes }
import ./path { Choice, Weight, heaviest, total_departure, total_of, weight_at, weight_of }

pub type Walk {
  pub readonly weights: List<Weight>,
  // The way to the state that's visited next.
  pub readonly path: List<Choice> = [],
  // The path's total departure.
  pub readonly spent: Int = 0,
  pub readonly allowance: Int = 0,
  // The least total that this round couldn't afford. Totals that no path has get no round.
  next_allowance: Int? = none,
  pub readonly is_exhausted: Bool = false,
}
  claim @spent == total_of(@path, @weights)
  claim @spent <= @allowance
  claim if @next_allowance is some(total) { @allowance < total <= @allowance + heaviest(@weights) }
  claim notes_forks(@path, @weights, @allowance, @next_allowance)
  // A round starts at the root with nothing noted, and the last one ends there.
  claim if @path.is_empty() { @next_allowance is none } else { not @is_exhausted }

// Each departure from the path that the allowance can't afford has a later round noted, which won't
// be too late for it.
spec fn notes_forks(path: [Choice], weights: [Weight], allowance: Int, next: Int?) -> Bool {
  every depth, choice in path {
    fork = total_of(path[..depth], weights) + weight_of(weights, depth)
    if choice.option_count > 1 and fork > allowance { next is some(total) and total <= fork }
  }
}

fn forks_are_noted(path: [Choice], weights: [Weight], allowance: Int, next: Int?) -> Bool {
  claim result == notes_forks(path, weights, allowance, next)

  var spent: i128 = 0
  for depth, choice in path {
    invariant spent == total_of(path[..depth], weights)

    fork = spent + weight_at(weights, depth)
    is_noted = next is some(total) and total <= fork
    if choice.option_count > 1 and fork > allowance and not is_noted { return false }
    if choice.departs() { spent = fork }
  }

  true
}

pub fn Walk.new(take weights: List<Weight>) -> Walk {
  claim every target: List<Choice> { result.has_ahead(target) }

  Walk { weights }
}

// Whether no earlier round came this way.
pub fn Walk.is_first_visit(self) -> Bool {
  claim result == (total_of(@path, @weights) == @allowance)
  claim if @has_ahead(@path) { result }

  @spent == @allowance
}

// Whether the walk could have stood on this path, and left it behind for good.
pub fn Walk.fits_visit(self, path: [Choice]) -> Bool {
  claim result == @could_have_visited(path)

  total = total_departure(path, @weights)
  if total != @allowance { return total < @allowance }
  (@is_exhausted or is_tried_before(path, @path))
    and forks_are_noted(path, @weights, @allowance, @next_allowance)
}

pub spec fn Walk.could_have_visited(self, path: [Choice]) -> Bool {
  total = total_of(path, @weights)
  total <= @allowance
    and @has_passed(total, path)
    and if total == @allowance { notes_forks(path, @weights, @allowance, @next_allowance) }
}

// The first round goes straight down, and later ones come after at least one step.
pub fn Walk.fits_steps(self, steps: Size) -> Bool {
  claim result == @could_have_taken(steps)

  if @allowance == 0 and not @is_exhausted { steps == @path.size } else { steps > @path.size }
}

pub spec fn Walk.could_have_taken(self, steps: Int) -> Bool {
  if @allowance == 0 and not @is_exhausted { steps == @path.size } else { steps > @path.size }
}

pub spec fn Walk.has_passed(self, total: Int, path: [Choice]) -> Bool {
  @is_exhausted or comes_before(total, path, @allowance, @path)
}

pub spec fn Walk.has_yet_to_visit(self, round: Int, path: [Choice]) -> Bool {
  not @is_exhausted
    and ((@allowance == round and @path == path) or comes_before(@allowance, @path, round, path))
}

// The total is this round's, or the next one's so far.
pub spec fn Walk.has_round(self, total: Int) -> Bool {
  total == @allowance or (@next_allowance is some(next) and total == next)
}

// The walk hasn't moved past the target's total. Either this round has yet to go by the target, or
// it has noted a later round that won't be too late for it.
pub spec fn Walk.has_ahead(self, target: [Choice]) -> Bool {
  total = total_of(target, @weights)
  not @is_exhausted
    and @allowance <= total
    and (agree_to(@path, target, @path.size)
      or precedes(@path, target)
      or (@next_allowance is some(next) and next <= total))
}

// Whether the target can be a finished path of a tree that has this many options at the end of
// `path`.
pub spec fn can_share_tree(target: [Choice], path: [Choice], option_count: Int) -> Bool {
  if not agree_to(path, target, path.size) { return true }
  option_count == if path.size < target.size { target[path.size].option_count } else { 0 }
}

// No path is skipped: it stays ahead until the walk has stood on it.
pub spec fn Walk.skips_nothing_from(self, before: Walk, option_count: Int) -> Bool {
  every target: List<Choice> {
    if before.has_ahead(target) and can_share_tree(target, before.path, option_count) {
      target == before.path or @has_ahead(target)
    }
  }
}

// Moves on from the current state, which has this many options.
pub fn Walk.advance(edit self, option_count: Size) {
  require not @is_exhausted
  claim @has_passed(old @allowance, old @path)
  claim @weights == old @weights
  claim every steps: Size {
    if (old self).could_have_taken(steps) { @could_have_taken(steps + 1) }
  }

  claim if old @spent == old @allowance { @could_have_visited(old @path) }
  claim every path: List<Choice> {
    if (old self).could_have_visited(path) { @could_have_visited(path) }
  }

  claim @skips_nothing_from(old self, option_count)

  // A round starts at the root, and goes by no path that it can afford, even one that isn't new.
  claim @allowance == old @allowance or (@path.is_empty() and not @is_exhausted)
  claim every target: List<Choice> {
    if precedes(old @path, target)
        and can_share_tree(target, old @path, option_count)
        and total_of(target, @weights) <= old @allowance {
      @has_yet_to_visit(old @allowance, target)
    }
  }

  // Only a departure from this state can add a round.
  claim every total: Int {
    if @has_round(total) and not (old self).has_round(total) {
      option_count > 1 and total == old @spent + weight_of(@weights, old @path.size)
    }
  }

  if option_count > 0 {
    @descend(option_count)
  } else if @path.find_last_where(choice => choice.departs()) is some(depth) {
    @take_next_option(depth)
  } else {
    @end_round()
  }
}

// This is for claims, which can't edit a walk. It's none once the walk has ended.
pub fn Walk.advanced(self, option_count: Size) -> Walk? {
  if @is_exhausted { return none }
  var walk = copy self
  walk.advance(option_count)
  walk
}

fn Walk.descend(edit self, option_count: Size) {
  proved require not @is_exhausted

  total = @spent + weight_at(@weights, @path.size)
  if option_count > 1 and total <= @allowance {
    @path.push(Choice { rank: 1, option_count })
    @spent = total
  } else {
    @path.push(Choice { rank: 0, option_count })
    if option_count > 1 { @next_allowance = min(total, @next_allowance else total) }
  }
}

// Backs up to the departure at this depth, and takes the option after it, or at last the advice.
fn Walk.take_next_option(edit self, depth: Size) {
  proved require depth < @path.size and @path[depth].departs()
  proved require every below in depth + 1..@path.size { not @path[below].departs() }
  claim forks_first(old @path, @path, depth)

  Choice { rank, option_count } = @path[depth]
  @path.truncate(depth)
  if rank + 1 < option_count {
    @path.push(Choice { rank: rank + 1, option_count })
  } else {
    @path.push(Choice { rank: 0, option_count })
    @spent -= weight_at(@weights, depth)
  }
}

fn Walk.end_round(edit self) {
  proved require every choice in @path { not choice.departs() }

  @path.clear()
  if @next_allowance.take() is some(total) { @allowance = total } else { @is_exhausted = true }
}

// A walk as it's saved. What it has spent is worked out again, so that can't disagree with its
// path.
pub data SavedWalk {
  weights: List<Weight>,
  path: List<Choice>,
  allowance: Int,
  next_allowance: Int?,
  is_exhausted: Bool,
}

pub Walk is StandIn {
  rejection = "isn't a place that a search could reach"

  fn stand_in(self) -> SavedWalk {
    Walk { weights, path, allowance, next_allowance, is_exhausted, .. } = self
    SavedWalk { weights, path, allowance, next_allowance, is_exhausted }
  }

  fn from_stand_in(take saved: SavedWalk) -> Walk? {
    SavedWalk { weights, path, allowance, next_allowance, is_exhausted } = take saved
    spent = try Int.of(total_departure(path, weights))
    if spent > allowance or (is_exhausted and not path.is_empty()) { return none }
    if next_allowance is some(total) {
      if path.is_empty() or total <= allowance or total - allowance > heaviest(weights) {
        return none
      }
    }

    if not forks_are_noted(path, weights, allowance, next_allowance) { return none }
    Walk { weights, path, spent, allowance, next_allowance, is_exhausted }
  }
}
