// Decides which finished states are solutions.

pub type Goal<State, Score> =
  | satisfy(fn(State) -> Bool)
  | minimize(fn(State) -> Score?)
  | maximize(fn(State) -> Score?)

pub data Judge<State, Score: Ordered + Owned> {
  goal: Goal<State, Score>,
  best_score: Score? = none,
}

// Whether a finished state is a solution. If it's scored, the next one will have to beat it.
pub fn Judge.admit(edit self, state: State) -> Bool {
  claim result == (old @goal).accepts(state, old @best_score)
  claim identical(
    @best_score,
    if result and @goal is not :satisfy(_) { @goal.score_of(state) } else { old @best_score },
  )
  claim identical(@goal, old @goal)

  match @goal {
    :satisfy(is_solution) => is_solution(state)
    :minimize(score_of) => keep_if_better(edit @best_score, score_of(state), (a, b) => a < b)
    :maximize(score_of) => keep_if_better(edit @best_score, score_of(state), (a, b) => a > b)
  }
}

fn keep_if_better<Score: Ordered + Owned>(
  edit best: Score?,
  take candidate: Score?,
  beats: fn(Score, Score) -> Bool,
) -> Bool {
  score = take candidate else return false

  // Nothing beats a NaN, so one that came first would silently hide every later solution.
  if score != score {
    panic("a score is NaN: return none for a state that has no score")
  }

  if best is some(to_beat) and not beats(score, to_beat) { return false }
  best = score
  true
}

pub spec fn Goal.score_of<State, Score: Ordered + Owned>(self, state: State) -> Score? {
  match self {
    :satisfy(_) => none
    :minimize(score_of) | :maximize(score_of) => score_of(state)
  }
}

// A finished state is a solution if it passes the test, or has a score that beats the best so far.
pub spec fn Goal.accepts<State, Score: Ordered + Owned>(self, state: State, best: Score?) -> Bool {
  match self {
    :satisfy(is_solution) => is_solution(state)
    :minimize(score_of) => score_of(state) is some(score) and if best is some(low) { score < low }
    :maximize(score_of) => score_of(state) is some(score) and if best is some(high) { score > high }
  }
}
