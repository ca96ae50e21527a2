// Keeps the score to beat, and the three scores that it comes from.

import ./goal_kind { GoalKind, is_nan }

pub type Scoreboard<Score: Ordered + Owned> {
  pub readonly kind: GoalKind,
  pub readonly starting_score: Score?,
  // What the caller has set, in place of the starting score. It's kept after a solution beats it,
  // in case the search is rewound.
  pub readonly set_score: Score? = none,
  latest: Latest<Score> = :no_score,
}
  claim match @latest {
    :no_score => true
    :leading(score) => not is_beaten(@kind, score, @set_score)
    :beaten(score) => is_beaten(@kind, score, @set_score)
  }

// The latest solution's score, and whether the set score beats it. Comparing the two whenever one
// changes saves doing it at every step.
type Latest<Score> = no_score | leading(Score) | beaten(Score)

fn is_beaten<Score: Ordered>(kind: GoalKind, latest: Score, set_score: Score?) -> Bool {
  set_score is some(score) and kind.beats(score, latest)
}

pub fn Scoreboard.new(kind: GoalKind, take starting_score: Score?) -> Scoreboard<Score> {
  if starting_score is some(score) and is_nan(score) {
    panic("the starting score is NaN: pass none for a search that has none")
  }

  Scoreboard { kind, starting_score }
}

// The better of the latest score and the set one, or with neither, the starting score.
pub fn Scoreboard.score_to_beat(self) -> read Score? {
  if @latest is :leading(score) { score } else { @asked_score() }
}

pub fn Scoreboard.latest_score(self) -> read Score? {
  match @latest {
    :no_score => none
    :leading(score) | :beaten(score) => score
  }
}

// What the caller has asked solutions to beat, whatever has been found since.
fn Scoreboard.asked_score(self) -> read Score? { @set_score else try @starting_score }

// Takes a finished state's score as the latest, if it beats the score to beat.
pub fn Scoreboard.offer(edit self, take score: Score) -> Bool {
  if not @kind.beats(score, @score_to_beat()) { return false }
  @replace_latest_score(score)
  true
}

// A search that's under way can't go back for the paths that beat a worse score, so it keeps the
// better one.
pub fn Scoreboard.offer_set_score(edit self, take score: Score, is_under_way: Bool) {
  if @kind == :satisfy { panic("a search by test has no score to beat") }
  if is_nan(score) { panic("the score to beat can't be set to NaN") }
  if is_under_way and not @kind.beats(score, @asked_score()) { return }
  @replace_set_score(score)
}

pub fn Scoreboard.replace_set_score(edit self, take score: Score?) {
  latest_score: Score? = match replace(edit @latest, :no_score) {
    :no_score => none
    :leading(latest) | :beaten(latest) => latest
  }

  @set_score = score
  @replace_latest_score(latest_score)
}

pub fn Scoreboard.replace_latest_score(edit self, take score: Score?) {
  @latest = match take score {
    none => :no_score
    some(latest) if is_beaten(@kind, latest, @set_score) => :beaten(latest)
    some(latest) => :leading(latest)
  }
}

// Whether the search can't be resumed without the score that was set: no solution has reached that
// score, or the latest solution was only one because it replaced the starting score.
pub fn Scoreboard.needs_set_score(self) -> Bool { @would_need(@set_score, @latest_score()) }

fn Scoreboard.would_need(self, set_score: Score?, latest_score: read Score?) -> Bool {
  score = set_score else return false
  @kind.beats(score, latest_score) or not @beats_starting_score(latest_score)
}

fn Scoreboard.beats_starting_score(self, latest_score: read Score?) -> Bool {
  if latest_score is some(score) { @kind.beats(score, @starting_score) } else { true }
}

// The next two take a checkpoint's latest score, and whether it says that it needs a set score.

// Whether the checkpoint's search could have had the scores that are here, or worse ones.
pub fn Scoreboard.allows_restore(
  self,
  latest_score: Score?,
  needs_set_score: Bool,
  is_under_way: Bool,
) -> Bool {
  if needs_set_score { return @would_need(@set_score, latest_score) }
  if latest_score is not none { return @beats_starting_score(latest_score) }

  // The steps so far were taken with the starting score, so it's too late for a worse one.
  not (is_under_way and @is_set_score_worse_than_starting())
}

// Whether the saved score could have been that search's score to beat, whatever is set here.
pub fn Scoreboard.allows_restore_with_score(
  self,
  latest_score: Score?,
  needs_set_score: Bool,
  saved_score: Score?,
) -> Bool {
  if needs_set_score {
    return @would_need(saved_score, latest_score) and @would_be_to_beat(saved_score, latest_score)
  }

  if latest_score is not none {
    return @beats_starting_score(latest_score) and saved_score == latest_score
  }

  saved_score == @starting_score
}

fn Scoreboard.is_set_score_worse_than_starting(self) -> Bool {
  @set_score is some(set_score) and @starting_score is some(score) and @kind.beats(score, set_score)
}

// Whether this would be the score to beat if it were set. A search by test can't be set one.
fn Scoreboard.would_be_to_beat(self, set_score: Score?, latest_score: Score?) -> Bool {
  score = set_score else return false
  @kind != :satisfy and (@kind.beats(score, latest_score) or set_score == latest_score)
}
