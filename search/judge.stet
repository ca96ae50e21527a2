// Decides which finished states are solutions, and which states can't lead to one.

import ./goal_kind { GoalKind, is_nan }
import ./scoreboard { Scoreboard }

pub type Goal<State, Score> =
  | satisfy(fn(State) -> Bool)
  | minimize(Scoring<State, Score>)
  | maximize(Scoring<State, Score>)

pub data Scoring<State, Score> { score_of: fn(State) -> Score?, bound_of: (fn(State) -> Score)? }

pub fn Goal.kind<State, Score>(self) -> GoalKind {
  match self {
    :satisfy(_) => :satisfy
    :minimize(_) => :minimize
    :maximize(_) => :maximize
  }
}

pub fn Goal.has_bound<State, Score>(self) -> Bool {
  match self {
    :satisfy(_) => false
    :minimize(scoring) | :maximize(scoring) => scoring.bound_of is not none
  }
}

// Whether a finished state is a solution. If it's scored, the next one will have to beat it.
pub fn Goal.admit<State, Score: Ordered + Owned>(
  self,
  state: State,
  edit scoreboard: Scoreboard<Score>,
) -> Bool {
  proved require scoreboard.kind == @kind()
  claim result == @accepts(state, (old scoreboard).score_to_beat())
  claim if result and self is not :satisfy(_) {
    identical(scoreboard.latest_score(), @score_of(state))
      and identical(scoreboard.score_to_beat(), @score_of(state))
  } else {
    identical(scoreboard, old scoreboard)
  }

  if self is :satisfy(_) { return @passes(state) == true }
  scoreboard.offer(@checked_score(state) else return false)
}

// Like `admit`, for a checkpoint's latest solution, which has no score to beat.
pub fn Goal.readmit<State, Score: Ordered + Owned>(self, state: State, edit score: Score?) -> Bool {
  if self is :satisfy(_) { return @passes(state) == true }
  score = @checked_score(state)
  score is not none
}

fn Goal.checked_score<State, Score: Ordered + Owned>(self, state: State) -> Score? {
  score = try @score_of(state)
  if is_nan(score) {
    panic("a score is NaN: return none for a state that has no score")
  }

  score
}

// Whether a state's bound fails to beat the score to beat. With no such score, it isn't asked for.
pub fn Goal.prunes<State, Score: Ordered + Owned>(
  self,
  state: State,
  scoreboard: Scoreboard<Score>,
) -> Bool {
  proved require scoreboard.kind == @kind()
  claim result == @rules_out(state, scoreboard.score_to_beat())

  to_beat = scoreboard.score_to_beat() else return false
  bound = @bound_of(state) else return false
  if is_nan(bound) {
    if self is :maximize(_) {
      panic("a bound is NaN: return plus infinity for a state that has no bound")
    } else {
      panic("a bound is NaN: return minus infinity for a state that has no bound")
    }
  }

  not scoreboard.kind.beats(bound, to_beat)
}

// The claims reach the caller's functions only through these three. To a proof, an optional result
// is none if the call panics, so the claims can be proved again for a function that might.
pub fn Goal.passes<State, Score: Ordered + Owned>(self, state: State) -> Bool? {
  if self is :satisfy(is_solution) { is_solution(state) } else { none }
}

pub fn Goal.score_of<State, Score: Ordered + Owned>(self, state: State) -> Score? {
  match self {
    :satisfy(_) => none
    :minimize(scoring) | :maximize(scoring) => scoring.score_of(state)
  }
}

pub fn Goal.bound_of<State, Score: Ordered + Owned>(self, state: State) -> Score? {
  match self {
    :satisfy(_) => none
    :minimize(scoring) | :maximize(scoring) => if scoring.bound_of is some(bound_of) {
      bound_of(state)
    } else {
      none
    }
  }
}

pub spec fn Goal.without_bound<State, Score>(self) -> Goal<State, Score> {
  match self {
    :satisfy(_) => self
    :minimize(scoring) => :minimize(Scoring { ..scoring, bound_of: none })
    :maximize(scoring) => :maximize(Scoring { ..scoring, bound_of: none })
  }
}

// A finished state is a solution if it passes the test, or has a score that beats the one to beat.
pub spec fn Goal.accepts<State, Score: Ordered + Owned>(
  self,
  state: State,
  to_beat: Score?,
) -> Bool {
  if self is :satisfy(_) { return @passes(state) == true }
  @score_of(state) is some(score) and @is_better(score, to_beat)
}

// The score is strictly better than the other, if there is one.
pub spec fn Goal.is_better<State, Score: Ordered + Owned>(
  self,
  score: Score,
  other: Score?,
) -> Bool {
  if other is some(rival) {
    if self is :minimize(_) { score < rival } else { score > rival }
  }
}

// The state has a bound, and it doesn't beat the score to beat.
pub spec fn Goal.rules_out<State, Score: Ordered + Owned>(
  self,
  state: State,
  to_beat: Score?,
) -> Bool {
  @bound_of(state) is some(bound) and not @is_better(bound, to_beat)
}

// The finished state scores no better than the bound of the one above it, if there's a bound.
pub spec fn Goal.bounds<State, Score: Ordered + Owned>(
  self,
  above: State,
  finished: State,
) -> Bool {
  if @bound_of(above) is some(bound) and @score_of(finished) is some(score) {
    if self is :minimize(_) { bound <= score } else { bound >= score }
  }
}
