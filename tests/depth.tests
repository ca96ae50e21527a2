// What a depth limit cuts off, and what the search says about that.
import departures
import sim
import tasks
import ./helpers/letters { Letter }
import ./helpers/model { Bound, ScoredKind, Setting, Tree }
import ./helpers/searches { maze, set_those_due, stamps }

test "a depth limit frees a search from advice that goes in circles" {
  (limit, depths) = each<(Size, List<Size>)>((5, [0, 2, 4]), (4, [0, 2]), (0, []))
  var search = maze(limit)
  for depth in depths {
    way = try search.next()
    expect way.total == 1 and way.departures.map(place => place.depth) == [depth]
  }

  expect search.advance() == :exhausted and search.has_cut_off
}

test "a start that's finished is within a limit of 0" {
  var search = maze(max_depth: 0, start: 2)
  expect search.collect() is [only] and only.total == 0 and only.path.is_empty()
  expect not search.has_cut_off
}

test "a path may have as many moves as the limit, counting forced ones" {
  var enough = stamps(11, max_depth: 3), unlimited = stamps(11)
  expect enough.collect() == unlimited.collect() and not enough.has_cut_off

  var short = stamps(11, max_depth: 2)
  expect short.collect(max_total: 0).is_empty() and not short.has_cut_off
  expect short.advance() == :exhausted and short.has_cut_off
}

fn add_or_double(number: Int) -> List<Int> { [number + 1, number * 2] }

fn is_three(number: Int) -> Bool { number == 3 }

fn stop_at_three(number: Int) -> List<Int> {
  if is_three(number) { [] } else { add_or_double(number) }
}

test "a goal is only found if it has no options" {
  var passing = departures.satisfy(1, add_or_double, is_three, max_depth: 4)
  expect passing.collect().is_empty() and passing.has_cut_off

  var stopping = departures.satisfy(1, stop_at_three, is_three, max_depth: 4)
  expect stopping.collect().map(solution => (solution.state, solution.total)) == [(3, 0), (3, 1)]
}

// C is finished after one move, and D after two.
fn lopsided(letter: Letter) -> List<Letter> {
  match letter {
    :a => [:b, :c]
    :b => [:d]
    else => []
  }
}

// A and B would be the best, if a state that has options were scored.
fn score_letter(letter: Letter) -> Int? { [0, 1, 5, 3][Int(letter)] }

fn score_only_c(letter: Letter) -> Int? {
  if letter != :c { panic("only C should be scored") }
  score_letter(letter)
}

test "neither a state that's cut off nor one beyond it is scored" {
  var unlimited = departures.minimize(Letter.a, lopsided, score_letter)
  expect unlimited.collect().map(solution => (solution.state, solution.total)) == [(:d, 0)]

  var limited = departures.minimize(Letter.a, lopsided, score_only_c, max_depth: 1)
  expect limited.collect().map(solution => (solution.state, solution.total)) == [(:c, 1)]
}

test "a negative limit is a panic, as a negative max_steps is" {
  sim.allow_panics(1)
  limit = each(-1, Int.min_value())
  expect tasks.isolated(() => maze(limit).steps) fails tasks.StopReport { reason: :panic, .. }
}

test "whatever the bound, a search that cuts nothing off gives what it would with no limit" (
  tree: Tree,
  kind: ScoredKind,
  bound: Bound,
) {
  var limited = searches.new(tree, kind, bound: bound)
  var unlimited = searches.new(Tree { ..tree, max_depth: none }, kind, bound: bound)
  found = limited.collect()
  if not limited.has_cut_off { expect found == unlimited.collect() }
}

test "a search that's set scores and cuts nothing off gives what it would with no limit" (
  tree: Tree,
  kind: ScoredKind,
  bound: Bound?,
  settings: List<Setting>,
) {
  var limited = searches.new(tree, kind, bound: bound)
  var unlimited = searches.new(Tree { ..tree, max_depth: none }, kind, bound: bound)
  while not limited.is_exhausted() {
    set_those_due(edit limited, settings, limited.steps)
    set_those_due(edit unlimited, settings, unlimited.steps)
    found = limited.collect(max_steps: 1)
    if limited.has_cut_off { return }
    expect unlimited.collect(max_steps: 1) == found
  }

  expect unlimited.is_exhausted()
}
