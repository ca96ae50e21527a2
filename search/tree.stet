// The caller's tree, and the states that its paths lead to.

import ./path { Choice }

pub data Tree<State: Owned + Copy> { start: State, options_of: fn(State) -> List<State> }

// The states that can follow this one.
pub fn Tree.options(self, state: State) -> List<State> {
  claim identical(result, @listed(state))

  @ask(state) else never
}

// The claims reach the caller's function only through this. To a proof, an optional result is none
// if the call panics, so the claims can be proved again for a function that might.
fn Tree.ask(self, state: State) -> List<State>? { @options_of(state) }

spec fn Tree.listed(self, state: State) -> [State] {
  if @ask(state) is some(options) { options } else { [] }
}

// Follows a path from the start, and returns the options at each depth, or none if it doesn't fit.
pub fn Tree.replay(self, path: [Choice]) -> List<List<State>>? {
  claim if result is some(levels) { @has_levels(levels, path) } else { not @has_path(path) }

  var levels = List<List<State>>()
  for depth, choice in path {
    invariant @has_levels(levels, path[..depth])

    options = @options(@state_after(levels, path[..depth]))
    if options.size != choice.option_count { return none }
    levels.push(options)
  }

  levels
}

// Looks up the state at the end of a path, among the options at each depth.
pub fn Tree.state_after(self, levels: [List<State>], path: [Choice]) -> read State {
  claim if @has_levels(levels, path) { identical(result, @state_at(path)) }

  if path.last() is some(choice) { levels[path.size - 1][choice.rank] } else { @start }
}

// The state that a path leads to, if the tree has that path.
pub spec fn Tree.state_at(self, path: [Choice]) -> State {
  opaque
  last = path.last() else return @start
  @listed(@state_at(path[..path.size - 1])).get(last.rank) else @start
}

pub spec fn Tree.options_at(self, path: [Choice]) -> [State] {
  opaque
  @listed(@state_at(path))
}

pub spec fn Tree.has_path(self, path: [Choice]) -> Bool {
  every depth, choice in path { @options_at(path[..depth]).size == choice.option_count }
}

// The path goes all the way to a state that has no options.
pub spec fn Tree.is_finished(self, path: [Choice]) -> Bool {
  @has_path(path) and @options_at(path).is_empty()
}

// These are the options at each depth of a path that the tree has.
pub spec fn Tree.has_levels(self, levels: [List<State>], path: [Choice]) -> Bool {
  @has_path(path)
    and levels.size == path.size
    and every depth, options in levels { identical(options, @options_at(path[..depth])) }
}
