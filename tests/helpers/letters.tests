// A small tree to search by score. A has options B and C, B has D and E, and C has F and G.
import departures { Checkpoint, Search, Solution, Weight }
import ./searches

pub table Letter | score: Int? | bound: Int {
  a              | none        | 3
  b              | none        | 4
  c              | none        | 7
  d              | 7           | 7
  e              | 4           | 4
  f              | 9           | 9
  g              | 8           | 8
}

pub fn options_of(letter: Letter) -> List<Letter> {
  match letter {
    :a => [:b, :c]
    :b => [:d, :e]
    :c => [:f, :g]
    :d | :e | :f | :g => []
  }
}

pub fn score_of(letter: Letter) -> Int? { letter.score }

pub fn as_float(letter: Letter) -> F64? { F64(try letter.score) }

pub fn bound_of(letter: Letter) -> Int { letter.bound }

pub fn lowest(
  start: Letter = :a,
  weights: [Weight] = [],
  name: Str = "",
  max_depth: Size? = none,
  starting_score: Int? = none,
  take bound: (fn(Letter) -> Int)? = none,
) -> Search<Letter> {
  departures.minimize(start, options_of, score_of, weights, name, max_depth, starting_score, bound)
}

// Like `lowest`, with the table's true bound.
pub fn bounded(max_depth: Size? = none, starting_score: Int? = none) -> Search<Letter> {
  lowest(max_depth: max_depth, starting_score: starting_score, bound: bound_of)
}

fn negated_score(letter: Letter) -> Int? { -(try letter.score) }
fn negated_bound(letter: Letter) -> Int { -letter.bound }

// Like `bounded`, but for the highest score, with every score and bound negated.
pub fn negated() -> Search<Letter> {
  departures.maximize(Letter.a, options_of, negated_score, bound_of: negated_bound)
}

// Runs a search to its end, and lists its visits, with those that are pruned in parentheses.
pub fn visits(edit search: Search<Letter>) -> Text {
  var visited = List<Text>()
  while not search.is_exhausted() {
    var letter = Letter.a
    for rank in searches.next_visit(search.checkpoint()) { letter = options_of(letter)[rank] }
    pruned = search.pruned
    _ = search.advance(max_steps: 1)
    visited.push(if search.pruned > pruned { "({letter.name})" } else { "{letter.name}" })
  }

  visited.join(" ")
}

pub fn with_totals(solutions: [Solution<Letter>]) -> List<(Letter, Int)> {
  solutions.map(solution => (solution.state, solution.total))
}

pub fn remaining(edit search: Search<Letter>) -> List<Letter> {
  search.collect().map(solution => solution.state)
}

pub fn saved_after(take search: Search<Letter>, letter: Letter) -> Checkpoint {
  while search.next() is some(solution) {
    if solution.state == letter { return search.checkpoint() }
  }

  panic("that letter is never given")
}

pub fn saved_at_end(take search: Search<Letter>) -> Checkpoint {
  _ = search.collect()
  search.checkpoint()
}
