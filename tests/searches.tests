// Real searches of the model's trees.
import departures { Search }
import ./model { Kind, Ranks, Tree, options_of, passes, score_of }

pub fn for_passing(tree: Tree) -> Search<Ranks> {
  departures.satisfy(Ranks(), options_of(_, tree.seed), passes(_, tree.seed), tree.weights())
}

pub fn for_lowest(tree: Tree) -> Search<Ranks> {
  departures.minimize(Ranks(), options_of(_, tree.seed), score_of(_, tree.seed), tree.weights())
}

pub fn for_highest(tree: Tree) -> Search<Ranks> {
  departures.maximize(Ranks(), options_of(_, tree.seed), score_of(_, tree.seed), tree.weights())
}

pub fn new(tree: Tree, kind: Kind) -> Search<Ranks> {
  match kind {
    :passing => for_passing(tree)
    :lowest => for_lowest(tree)
    :highest => for_highest(tree)
  }
}
