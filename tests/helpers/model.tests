// Irregular trees to search, and a slow model of the search, which lists every path and sorts them.
// It's written from the spec, and calls nothing in the package.
import departures { Choice, Departure, DepthTally, Solution, Weight }
import random

// A state is the ranks that led to it.
pub type Ranks = List<Size>

// Small weights make different paths tie.
pub type SmallWeight = Int where 1 <= it <= 4

// The greatest of these is deeper than any tree.
pub type DepthLimit = Int where 0 <= it <= 6

// These go just beyond the scores at each end.
pub type StartingScore = Int where -11 <= it <= 10

// A loose bound is true, but may be tighter at a state than below it. A wild one is anything.
pub type Bound = exact | loose | wild
pub type TrueBound = Bound where it != :wild

pub data Tree {
  seed: u32,
  small_weights: List<SmallWeight>,
  max_depth: DepthLimit?,
  // A search by test ignores the rest.
  starting_score: StartingScore?,
}

pub fn Tree.weights(self) -> List<Weight> { @small_weights.map(weight => Weight(weight)) }

// A number that depends only on the tree and the state.
fn noise(state: Ranks, seed: u32) -> Int {
  var code = Int(seed) + 1
  for rank in state { code = code * 5 + rank + 1 }
  var rng = random.new(code)
  rng.below(1_000_000)
}

// The trees have dead ends, forced moves and wide choices, and are up to five deep.
pub fn options_of(state: Ranks, seed: u32) -> List<Ranks> {
  count = if state.size == 5 { 0 } else { [0, 1, 2, 2, 2, 3, 4][noise(state, seed) % 7] }
  List.filled_by(count, rank => state + [Size(rank)])
}

pub fn passes(state: Ranks, seed: u32) -> Bool { noise(state, seed) % 3 > 0 }

fn Tree.is_finished(self, state: Ranks) -> Bool { options_of(state, @seed).is_empty() }

pub fn Tree.solutions(self) -> List<Solution<Ranks>> {
  @every_path().filter(path => @is_finished(path.state) and passes(path.state, @seed))
}

pub fn Tree.is_cut_short(self) -> Bool { @every_path().any(path => not @is_finished(path.state)) }

// There are few scores, so that they often tie.
pub fn score_of(state: Ranks, seed: u32) -> Int? {
  if passes(state, seed) { noise(state, seed) % 20 - 10 } else { none }
}

// The paths that score better than all those before them, and than any starting score.
pub fn Tree.record_breakers(self, beats: fn(Int, Int) -> Bool) -> List<Solution<Ranks>> {
  scored = @solutions()
  scores = scored.filter_map(solution => score_of(solution.state, @seed))
  var breakers = List<Solution<Ranks>>()
  for at, score in scores {
    if @starting_score is some(starting) and not beats(score, starting) { continue }
    if scores[..at].all(earlier => beats(score, earlier)) { breakers.push(scored[at]) }
  }

  breakers
}

pub type Kind = passing | lowest | highest
pub type ScoredKind = Kind where it != :passing

pub fn Tree.solutions_for(self, kind: Kind) -> List<Solution<Ranks>> {
  match kind {
    :passing => @solutions()
    :lowest => @record_breakers((a, b) => a < b)
    :highest => @record_breakers((a, b) => a > b)
  }
}

pub fn Kind.beats(self, score: Int, other: Int) -> Bool {
  if self == :highest { score > other } else { score < other }
}

fn scores_below(state: Ranks, seed: u32) -> List<Int> {
  options = options_of(state, seed)
  if options.is_empty() and score_of(state, seed) is some(score) { return [score] }
  options.flat_map(option => scores_below(option, seed))
}

pub fn bound_of(state: Ranks, seed: u32, kind: Kind, bound: Bound) -> Int {
  if bound == :wild { return noise(state, seed) / 7 % 24 - 12 }
  slack = if bound == :loose { noise(state, seed) / 7 % 6 } else { 0 }
  scores = scores_below(state, seed)
  if kind == :highest { (scores.max() else -11) + slack } else { (scores.min() else 10) - slack }
}

pub type Outcome = pruned | cut_off | solution | other
pub data Visit { state: Ranks, outcome: Outcome, to_beat: Int? }

// A score that's set after this many steps, or in some tests, solutions.
pub data Setting { after: Count, score: StartingScore }
pub type Count = Int where 0 <= it <= 20

// Every visit that a search by score makes. A round goes through the states that it can afford, and
// the next is for the least total that it saw and couldn't.
pub fn Tree.visits(self, kind: Kind, bound: Bound?, settings: [Setting] = []) -> List<Visit> {
  var visits = List<Visit>(), to_beat = @score_to_beat(kind, []), round: Int? = 0
  while round is some(allowance) {
    var waiting: List<(Ranks, Int)> = [([], 0)], too_dear = List<Int>()
    while waiting.pop() is some((state, total)) {
      for Setting { after, score } in settings {
        is_worse = to_beat is some(other) and kind.beats(other, score)
        if after == visits.size and (after == 0 or not is_worse) { to_beat = score }
      }

      var visit = Visit { state, outcome: :other, to_beat }
      options = options_of(state, @seed)
      if to_beat is some(score)
          and bound is some(given)
          and not kind.beats(bound_of(state, @seed, kind, given), score) {
        visit.outcome = :pruned
      } else if options.is_empty() {
        if total == allowance and score_of(state, @seed) is some(score) {
          if to_beat.map(other => kind.beats(score, other)) else true {
            visit.outcome = :solution
            to_beat = score
          }
        }
      } else if @max_depth == state.size {
        visit.outcome = :cut_off
      } else {
        waiting.push((options[0], total))
        departed = total + (@small_weights.get(state.size) else @small_weights.last() else 1)
        for option in reverse options[1..] {
          if departed <= allowance {
            waiting.push((option, departed))
          } else {
            too_dear.push(departed)
          }
        }
      }

      visits.push(visit)
    }

    round = too_dear.min()
  }

  visits
}

pub fn Tree.score_to_beat(self, kind: Kind, given: [Solution<Ranks>]) -> Int? {
  if kind == :passing { return none }
  if given.last() is some(latest) {
    score_of(latest.state, @seed)
  } else {
    Int(try @starting_score)
  }
}

// Each of these ends at a state that's finished or cut off.
pub fn Tree.every_path(self) -> List<Solution<Ranks>> {
  var paths = @paths_from(Solution { state: [], total: 0, departures: [], path: [] })
  paths.sort_by(path => (path.total, path.departures.map(place => (place.depth, place.rank))))
  paths
}

fn Tree.paths_from(self, so_far: Solution<Ranks>) -> List<Solution<Ranks>> {
  options = options_of(so_far.state, @seed)
  depth = so_far.path.size
  if options.is_empty() or (@max_depth is some(limit) and depth >= limit) { return [so_far] }

  var paths = List<Solution<Ranks>>()
  for rank, chosen in options {
    var longer = Solution { ..so_far, state: chosen }
    longer.path.push(Choice { rank, option_count: options.size })
    if rank != 0 {
      longer.departures.push(Departure { depth, rank, advised: options[0], chosen })
      longer.total += @small_weights.get(depth) else @small_weights.last() else 1
    }

    paths.append(@paths_from(longer))
  }

  paths
}

pub fn tally_of(solutions: [Solution<Ranks>]) -> List<DepthTally> {
  deepest = solutions.map(solution => solution.path.size).max() else 0
  List.filled_by(deepest, depth => {
    decided = solutions.count(it => depth < it.path.size and it.path[depth].option_count >= 2)
    departed = solutions.count(it => it.departures.any(place => place.depth == depth))
    DepthTally { depth, followed: decided - departed, departed }
  })
}
