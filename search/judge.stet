// Decides which finished states are solutions.

pub type Goal<State, Score> =
  | satisfy(fn(State) -> Bool)
  | minimize(fn(State) -> Score?)
  | maximize(fn(State) -> Score?)

// A goal without its function, which is as much of it as can be saved.
pub type GoalKind = satisfy | minimize | maximize

pub fn Goal.kind<State, Score>(self) -> GoalKind {
  match self {
    :satisfy(_) => :satisfy
    :minimize(_) => :minimize
    :maximize(_) => :maximize
  }
}

// Whether a finished state is a solution. If it's scored, the next one will have to beat it.
pub fn Goal.admit<State, Score: Ordered + Owned>(self, state: State, edit best: Score?) -> Bool {
  claim result == @accepts(state, old best)
  claim identical(
    best,
    if result and self is not :satisfy(_) { @score_of(state) } else { old best },
  )

  match self {
    :satisfy(_) => @passes(state) == true
    :minimize(_) => keep_if_better(edit best, @score_of(state), (a, b) => a < b)
    :maximize(_) => keep_if_better(edit best, @score_of(state), (a, b) => a > b)
  }
}

// The claims reach the caller's function only through these two. To a proof, an optional result is
// none if the call panics, so the claims can be proved again for a function that might.
fn Goal.passes<State, Score: Ordered + Owned>(self, state: State) -> Bool? {
  if self is :satisfy(is_solution) { is_solution(state) } else { none }
}

pub fn Goal.score_of<State, Score: Ordered + Owned>(self, state: State) -> Score? {
  match self {
    :satisfy(_) => none
    :minimize(score_of) | :maximize(score_of) => score_of(state)
  }
}

fn keep_if_better<Score: Ordered + Owned>(
  edit best: Score?,
  take candidate: Score?,
  beats: fn(Score, Score) -> Bool,
) -> Bool {
  score = take candidate else return false

  // Nothing beats a NaN, so one that came first would silently hide every later solution.
  if score != score {
    panic("a score is NaN: return none for a state that has no score")
  }

  if best is some(to_beat) and not beats(score, to_beat) { return false }
  best = score
  true
}

// A finished state is a solution if it passes the test, or has a score that beats the best so far.
pub spec fn Goal.accepts<State, Score: Ordered + Owned>(self, state: State, best: Score?) -> Bool {
  match self {
    :satisfy(_) => @passes(state) == true
    :minimize(_) => @score_of(state) is some(score) and if best is some(low) { score < low }
    :maximize(_) => @score_of(state) is some(score) and if best is some(high) { score > high }
  }
}
