// Real searches of the model's trees.
import departures { Search }
import ./model { Ranks, Tree, options_of, passes }

pub fn for_passing(tree: Tree) -> Search<Ranks> {
  departures.satisfy(Ranks(), options_of(_, tree.seed), passes(_, tree.seed), tree.weights())
}
