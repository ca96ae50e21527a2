// Real searches of the model's trees, of stamps, of words and of a maze, and the ways to keep their
// checkpoints.
import bytes
import departures { Checkpoint, Choice, Search, Weight }
import json
import ./model {
  Bound, Kind, Ranks, ScoredKind, Setting, Tree, bound_of, options_of, passes, score_of,
}

pub fn new(tree: Tree, kind: Kind, name: Str = "", bound: Bound? = none) -> Search<Ranks> {
  if kind == :passing {
    return departures.satisfy(
      Ranks(),
      options_of(_, tree.seed),
      passes(_, tree.seed),
      weights: tree.weights(),
      name: name,
      max_depth: tree.max_depth,
    )
  }

  by_score(
    tree,
    kind,
    score_of(_, tree.seed),
    name: name,
    starting_score: tree.starting_score.map(score => Int(score)),
    bound: bound_for(tree, kind, bound),
  )
}

fn bound_for(tree: Tree, kind: Kind, bound: Bound?) -> (fn(Ranks) -> Int)? {
  bound_of(_, tree.seed, kind, try bound)
}

// Searches one of the model's trees by any type of score.
pub fn by_score<Score: Ordered + Owned>(
  tree: Tree,
  kind: ScoredKind,
  take score: fn(Ranks) -> Score?,
  name: Str = "",
  take starting_score: Score? = none,
  take bound: (fn(Ranks) -> Score)? = none,
) -> Search<Ranks, Score> {
  (options, weights, max_depth) = (options_of(_, tree.seed), tree.weights(), tree.max_depth)
  if kind == :lowest {
    departures.minimize(Ranks(), options, score, weights, name, max_depth, starting_score, bound)
  } else {
    departures.maximize(Ranks(), options, score, weights, name, max_depth, starting_score, bound)
  }
}

pub fn set_those_due(edit search: Search<Ranks>, settings: [Setting], count: Int) {
  for setting in settings {
    if setting.after == count { search.set_score_to_beat(setting.score) }
  }
}

// The advice is to use the largest stamp that fits.
pub fn after_a_stamp(owed: Int) -> List<Int> { [owed - 5, owed - 3].filter(rest => rest >= 0) }

pub fn is_paid(owed: Int) -> Bool { owed == 0 }

pub fn stamps(
  owed: Int,
  weights: [Weight] = [],
  name: Str = "",
  max_depth: Size? = none,
) -> Search<Int> {
  departures.satisfy(owed, after_a_stamp, is_paid, weights, name, max_depth)
}

pub fn spell(word: Text, letters: Str, size: Int) -> List<Text> {
  if word.size == size { [] } else { letters.chars.map(letter => "{word}{letter}") }
}

fn is_not(word: Text, banned: Str) -> Bool { word != banned }

// Searches for every word of this size but one.
pub fn spelling(
  letters: Str = "ab",
  size: Int = 2,
  banned: Str = "bb",
  weights: [Weight] = [],
) -> Search<Text> {
  departures.satisfy(Text(), spell(_, letters, size), is_not(_, banned), weights)
}

// This has found "aa", and is about to visit "b".
pub fn spelling_under_way() -> Search<Text> {
  var search = spelling()
  _ = search.collect(max_steps: 4)
  search
}

// The advice goes back and forth between rooms 0 and 1, and room 2 is the way out.
fn doors(room: Int) -> List<Int> {
  match room {
    0 => [1, 2]
    1 => [0]
    else => []
  }
}

fn is_out(room: Int) -> Bool {
  if room != 2 {
    panic("a room that has doors shouldn't be tested, even at the limit")
  }

  true
}

pub fn maze(max_depth: Size?, start: Int = 0) -> Search<Int> {
  departures.satisfy(start, doors, is_out, max_depth: max_depth)
}

pub type Storage = memory | as_json | as_bytes

pub fn stored(take checkpoint: Checkpoint, storage: Storage) -> Checkpoint {
  match storage {
    :memory => checkpoint
    :as_json => json.decode<Checkpoint>(json.encode(checkpoint))
    :as_bytes => bytes.try_decode<Checkpoint>(bytes.encode(checkpoint)) else panic("unreadable")
  }
}

data SavedPlace { walk: SavedPath }
data SavedPath { path: List<Choice> }

SavedPlace is json.Json

// The ranks that lead to the state that's visited next, which only a saved checkpoint shows.
pub fn next_visit(checkpoint: Checkpoint) -> Ranks {
  json.decode<SavedPlace>(json.encode(checkpoint)).walk.path.map(choice => choice.rank)
}
