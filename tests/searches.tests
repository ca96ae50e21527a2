// Real searches of the model's trees and of the README's, and the ways to keep their checkpoints.
import bytes
import departures { Checkpoint, Choice, Search, Weight }
import json
import ./model { Bound, Kind, Ranks, Tree, bound_of, options_of, passes, score_of }

pub fn for_passing(tree: Tree, name: Str = "") -> Search<Ranks> {
  departures.satisfy(
    Ranks(),
    options_of(_, tree.seed),
    passes(_, tree.seed),
    tree.weights(),
    name,
    tree.max_depth,
  )
}

fn bound_for(tree: Tree, kind: Kind, bound: Bound?) -> (fn(Ranks) -> Int)? {
  bound_of(_, tree.seed, kind, try bound)
}

pub fn for_lowest(tree: Tree, name: Str = "", bound: Bound? = none) -> Search<Ranks> {
  departures.minimize(
    Ranks(),
    options_of(_, tree.seed),
    score_of(_, tree.seed),
    tree.weights(),
    name,
    tree.max_depth,
    tree.starting_score,
    bound_for(tree, :lowest, bound),
  )
}

pub fn for_highest(tree: Tree, name: Str = "", bound: Bound? = none) -> Search<Ranks> {
  departures.maximize(
    Ranks(),
    options_of(_, tree.seed),
    score_of(_, tree.seed),
    tree.weights(),
    name,
    tree.max_depth,
    tree.starting_score,
    bound_for(tree, :highest, bound),
  )
}

pub fn new(tree: Tree, kind: Kind, name: Str = "", bound: Bound? = none) -> Search<Ranks> {
  match kind {
    :passing => for_passing(tree, name)
    :lowest => for_lowest(tree, name, bound)
    :highest => for_highest(tree, name, bound)
  }
}

pub fn after_a_stamp(owed: Int) -> List<Int> { [owed - 5, owed - 3].filter(rest => rest >= 0) }

pub fn is_paid(owed: Int) -> Bool { owed == 0 }

pub fn stamps(
  owed: Int,
  weights: [Weight] = [],
  name: Str = "",
  max_depth: Size? = none,
) -> Search<Int> {
  departures.satisfy(owed, after_a_stamp, is_paid, weights, name, max_depth)
}

pub type Storage = memory | as_json | as_bytes

pub fn stored(take checkpoint: Checkpoint, storage: Storage) -> Checkpoint {
  match storage {
    :memory => checkpoint
    :as_json => json.decode<Checkpoint>(json.encode(checkpoint))
    :as_bytes => bytes.try_decode<Checkpoint>(bytes.encode(checkpoint)) else panic("unreadable")
  }
}

data SavedPlace { walk: SavedPath }
data SavedPath { path: List<Choice> }

SavedPlace is json.Json

// The ranks that lead to the state that's visited next, which only a saved checkpoint shows.
pub fn next_visit(checkpoint: Checkpoint) -> Ranks {
  json.decode<SavedPlace>(json.encode(checkpoint)).walk.path.map(choice => choice.rank)
}
