// The three kinds of search, and how each compares scores.

// A goal without its functions, which can't be saved.
pub type GoalKind = satisfy | minimize | maximize

// Any score beats none.
pub fn GoalKind.beats<Score: Ordered>(self, score: Score, other: read Score?) -> Bool {
  rival = other else return true
  if self == :maximize { score > rival } else { score < rival }
}

// A NaN beats nothing and nothing beats it, so it would silently hide solutions.
pub fn is_nan<Score: Ordered>(score: Score) -> Bool { score != score }
