// Decides which finished states are solutions, and which states can't lead to one.

pub type Goal<State, Score> =
  | satisfy(fn(State) -> Bool)
  | minimize(Scoring<State, Score>)
  | maximize(Scoring<State, Score>)

pub data Scoring<State, Score> {
  score_of: fn(State) -> Score?,
  starting_score: Score?,
  bound_of: (fn(State) -> Score)?,
  // What the caller has set, in place of the starting score. It's kept after a solution beats it,
  // in case the search is rewound.
  set_score: Score? = none,
}

// A goal without its functions or scores, which can't be saved.
pub type GoalKind = satisfy | minimize | maximize

pub fn Goal.kind<State, Score>(self) -> GoalKind {
  match self {
    :satisfy(_) => :satisfy
    :minimize(_) => :minimize
    :maximize(_) => :maximize
  }
}

pub fn Goal.starting_score<State, Score>(self) -> read Score? {
  match self {
    :satisfy(_) => none
    :minimize(scoring) | :maximize(scoring) => try scoring.starting_score
  }
}

pub fn Goal.set_score<State, Score>(self) -> read Score? {
  match self {
    :satisfy(_) => none
    :minimize(scoring) | :maximize(scoring) => try scoring.set_score
  }
}

// A search that's under way can't go back for the paths that beat a worse score, so it keeps the
// better one.
pub fn Goal.set<State, Score: Ordered + Owned>(edit self, take score: Score, is_under_way: Bool) {
  if is_nan(score) { panic("the score to beat can't be set to NaN") }
  if is_under_way and not @beats(score, @score_to_beat(none)) { return }
  @replace_set_score(score)
}

pub fn Goal.replace_set_score<State, Score: Ordered + Owned>(edit self, take score: Score?) {
  match edit self {
    :satisfy(_) => if score is not none { panic("a search by test has no score to beat") }
    :minimize(scoring) | :maximize(scoring) => scoring.set_score = score
  }
}

pub fn Goal.has_bound<State, Score>(self) -> Bool {
  match self {
    :satisfy(_) => false
    :minimize(scoring) | :maximize(scoring) => scoring.bound_of is not none
  }
}

// Here and below, `best` is the latest solution's score, unless a score that was set beats it.
pub fn Goal.score_to_beat<State, Score>(self, best: Score?) -> read Score? {
  if best is some(score) { score } else { @set_score() else @starting_score() }
}

// Comparing the two scores once, here, saves doing it at every step.
pub fn Goal.drop_if_beaten<State, Score: Ordered + Owned>(self, edit best: Score?) {
  if @set_score() is some(score) and @beats(score, best) { best = none }
}

// Whether a finished state is a solution. If it's scored, the next one will have to beat it.
pub fn Goal.admit<State, Score: Ordered + Owned>(self, state: State, edit best: Score?) -> Bool {
  claim result == @accepts(state, old best)
  claim identical(
    best,
    if result and self is not :satisfy(_) { @score_of(state) } else { old best },
  )

  if self is :satisfy(_) { return @passes(state) == true }
  score = @checked_score(state) else return false
  if not @beats(score, @score_to_beat(best)) { return false }
  best = score
  true
}

// Like `admit`, for a checkpoint's latest solution, which needn't beat a score that was set later.
pub fn Goal.readmit<State, Score: Ordered + Owned>(self, state: State, edit best: Score?) -> Bool {
  if self is :satisfy(_) { return @passes(state) == true }
  best = @checked_score(state)
  best is not none
}

fn Goal.checked_score<State, Score: Ordered + Owned>(self, state: State) -> Score? {
  score = try @score_of(state)
  if is_nan(score) {
    panic("a score is NaN: return none for a state that has no score")
  }

  score
}

// Whether the search can't be resumed without the score that was set: no solution has reached that
// score, or the latest solution was only one because it replaced the starting score.
pub fn Goal.needs_set_score<State, Score: Ordered + Owned>(self, best: Score?) -> Bool {
  if @set_score() is none { return false }
  score = best else return true
  not @beats(score, @starting_score())
}

// Whether a checkpoint's search could have had these scores, or worse ones.
pub fn Goal.can_resume<State, Score: Ordered + Owned>(
  self,
  latest_score: Score?,
  needs_set_score: Bool,
  is_under_way: Bool,
) -> Bool {
  if needs_set_score {
    set_score = @set_score() else return false
    return @beats(set_score, latest_score) or @needs_set_score(latest_score)
  }

  if latest_score is some(score) { return @beats(score, @starting_score()) }

  // The steps so far were taken with the starting score, so it's too late for a worse one.
  starting_score = @starting_score() else return true
  set_score = @set_score() else return true
  not (is_under_way and @prefers(starting_score, set_score))
}

// Whether this could have been the score to beat of a checkpoint's search. Any score that's set on
// this one has no bearing on that.
pub fn Goal.could_have_saved<State, Score: Ordered + Owned>(
  self,
  saved_score: Score?,
  latest_score: Score?,
  needs_set_score: Bool,
) -> Bool {
  if not needs_set_score {
    latest = latest_score else return saved_score == @starting_score()
    return saved_score == latest_score and @beats(latest, @starting_score())
  }

  if self is :satisfy(_) { return false }
  score = saved_score else return false

  // Once a solution has reached a set score, that's only needed in place of a better starting
  // score.
  @beats(score, latest_score)
    or (saved_score == latest_score and not @beats(score, @starting_score()))
}

// Whether a state's bound fails to beat the score to beat. With no such score, it isn't asked for.
pub fn Goal.prunes<State, Score: Ordered + Owned>(self, state: State, best: Score?) -> Bool {
  claim result == @rules_out(state, best)

  to_beat = @score_to_beat(best) else return false
  bound = @bound_of(state) else return false
  if is_nan(bound) {
    if self is :maximize(_) {
      panic("a bound is NaN: return plus infinity for a state that has no bound")
    } else {
      panic("a bound is NaN: return minus infinity for a state that has no bound")
    }
  }

  not @prefers(bound, to_beat)
}

fn Goal.prefers<State, Score: Ordered + Owned>(self, score: Score, other: Score) -> Bool {
  if self is :maximize(_) { score > other } else { score < other }
}

// Any score beats none.
fn Goal.beats<State, Score: Ordered + Owned>(self, score: Score, other: read Score?) -> Bool {
  if other is some(to_beat) { @prefers(score, to_beat) } else { true }
}

// A NaN beats nothing and nothing beats it, so it would silently hide solutions.
pub fn is_nan<Score: Ordered>(score: Score) -> Bool { score != score }

// The claims reach the caller's functions only through these three. To a proof, an optional result
// is none if the call panics, so the claims can be proved again for a function that might.
pub fn Goal.passes<State, Score: Ordered + Owned>(self, state: State) -> Bool? {
  if self is :satisfy(is_solution) { is_solution(state) } else { none }
}

pub fn Goal.score_of<State, Score: Ordered + Owned>(self, state: State) -> Score? {
  match self {
    :satisfy(_) => none
    :minimize(scoring) | :maximize(scoring) => scoring.score_of(state)
  }
}

pub fn Goal.bound_of<State, Score: Ordered + Owned>(self, state: State) -> Score? {
  match self {
    :satisfy(_) => none
    :minimize(scoring) | :maximize(scoring) => if scoring.bound_of is some(bound_of) {
      bound_of(state)
    } else {
      none
    }
  }
}

pub spec fn Goal.without_bound<State, Score>(self) -> Goal<State, Score> {
  match self {
    :satisfy(_) => self
    :minimize(scoring) => :minimize(Scoring { ..scoring, bound_of: none })
    :maximize(scoring) => :maximize(Scoring { ..scoring, bound_of: none })
  }
}

pub spec fn Goal.with_set_score<State, Score>(self, set_score: Score?) -> Goal<State, Score> {
  match self {
    :satisfy(_) => self
    :minimize(scoring) => :minimize(Scoring { ..scoring, set_score })
    :maximize(scoring) => :maximize(Scoring { ..scoring, set_score })
  }
}

pub spec fn Goal.without_set_score<State, Score>(self) -> Goal<State, Score> {
  @with_set_score(none)
}

// A finished state is a solution if it passes the test, or has a score that's good enough.
pub spec fn Goal.accepts<State, Score: Ordered + Owned>(self, state: State, best: Score?) -> Bool {
  if self is :satisfy(_) { return @passes(state) == true }
  @score_of(state) is some(score) and @is_good_enough(score, best)
}

// A score that's set doesn't hold the solutions before it to anything.
pub spec fn Goal.could_have_accepted<State, Score: Ordered + Owned>(self, state: State) -> Bool {
  if @set_score() is none { @accepts(state, none) } else { @score_of(state) is not none }
}

// What `restore` asks of a checkpoint's latest solution.
pub spec fn Goal.fits_latest<State, Score: Ordered + Owned>(
  self,
  state: State,
  needs_set_score: Bool,
) -> Bool {
  if not needs_set_score { return @without_set_score().accepts(state, none) }
  @set_score() is some(set_score)
    and @score_of(state) is some(score)
    and (@is_better(set_score, score) or not @is_better(score, @starting_score()))
}

// And what it asks if there's none.
pub spec fn Goal.fits_no_latest<State, Score: Ordered + Owned>(
  self,
  needs_set_score: Bool,
  steps: Int,
) -> Bool {
  if needs_set_score { return @set_score() is not none }
  if steps > 0 and @set_score() is some(set_score) and @starting_score() is some(starting_score) {
    not @is_better(starting_score, set_score)
  }
}

// The score is strictly better than the other, if there is one.
pub spec fn Goal.is_better<State, Score: Ordered + Owned>(
  self,
  score: Score,
  other: Score?,
) -> Bool {
  if other is some(rival) {
    if self is :minimize(_) { score < rival } else { score > rival }
  }
}

// The state has a bound, and it isn't good enough.
pub spec fn Goal.rules_out<State, Score: Ordered + Owned>(
  self,
  state: State,
  best: Score?,
) -> Bool {
  @bound_of(state) is some(bound) and not @is_good_enough(bound, best)
}

// The score beats the best so far, or without one, any that was set, or else any starting score.
pub spec fn Goal.is_good_enough<State, Score: Ordered + Owned>(
  self,
  score: Score,
  best: Score?,
) -> Bool {
  match self {
    :satisfy(_) => true
    :minimize(scoring) => if (best else scoring.set_score else scoring.starting_score)
        is some(low) {
      score < low
    }
    :maximize(scoring) => if (best else scoring.set_score else scoring.starting_score)
        is some(high) {
      score > high
    }
  }
}

// The finished state scores no better than the bound of the one above it, if there's a bound.
pub spec fn Goal.bounds<State, Score: Ordered + Owned>(
  self,
  above: State,
  finished: State,
) -> Bool {
  if @bound_of(above) is some(bound) and @score_of(finished) is some(score) {
    if self is :minimize(_) { bound <= score } else { bound >= score }
  }
}
