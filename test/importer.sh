#!/bin/sh
# A program that relies on the package's claims proves them again, for its own functions. That can
# fail even though the package's own proofs pass, so this tries it from a separate project.
set -eu

package=$PWD
project=$(mktemp -d)
trap 'rm -rf "$project"' EXIT
cd "$project"
stet new . tool empty
stet add "$package" local/departures

cat > src/main.stet <<'END'
import local/departures

fn after_a_stamp(owed: Int) -> List<Int> { [owed - 5, owed - 3].filter(rest => rest >= 0) }

fn is_paid(owed: Int) -> Bool { owed == 0 }

fn ways_after_a_pause() -> List<departures.Solution<Int>> {
  claim if succeeds { departures.in_order(result) }

  var search = departures.satisfy(11, after_a_stamp, is_paid, name: "pay 11", max_depth: 3)
  var resumed = copy search
  _ = search.collect(max_steps: 7)
  resumed.restore(search.checkpoint())
  resumed.collect()
}

fn spell(word: Text, letters: Str) -> List<Text> {
  if word.size == 2 { [] } else { letters.chars.map(letter => "{word}{letter}") }
}

fn as_float(word: Text) -> F64? { word.to_float() }

fn ever_lower() -> List<departures.Solution<Text>> {
  claim departures.in_order(result)

  var search = departures.minimize(Text(), spell(_, "91"), as_float)
  search.collect()
}

// No letter is lower than 1.
fn lowest_below(word: Text) -> F64 { word.pad_end(2, '1').to_float() else panic("not a number") }

fn ever_lower_than(starting_score: F64) -> List<departures.Solution<Text>> {
  claim departures.in_order(result)

  var search = departures.minimize(
    Text(),
    spell(_, "91"),
    as_float,
    starting_score: starting_score,
    bound_of: lowest_below,
  )
  search.collect()
}

fn after_setting(known: F64) -> List<departures.Solution<Text>> {
  claim departures.in_order(result)

  var search = departures.minimize(Text(), spell(_, "91"), as_float)
  _ = search.next()
  search.set_score_to_beat(known)
  search.collect()
}

fn after_taking_back(mistaken: F64) -> List<departures.Solution<Text>> {
  claim if succeeds { departures.in_order(result) }

  var search = departures.minimize(Text(), spell(_, "91"), as_float)
  _ = search.next()
  (checkpoint, saved_score) = (search.checkpoint(), search.score_to_beat())
  search.set_score_to_beat(mistaken)
  search.restore_with_score(checkpoint, saved_score)
  search.collect()
}

fn main() {
  Console.print("{after_taking_back(15.0).map(it => it.total)}")
  Console.print("{after_setting(15.0).map(it => it.total)}")
  Console.print("{ever_lower_than(50.0).map(it => it.total)}")
  Console.print("{ways_after_a_pause().map(way => way.total)} {ever_lower().map(it => it.total)}")
}
END

stet prove --thorough
test "$(stet run src/main.stet)" = "[1, 2]
[2]
[1, 2]
[1, 2] [0, 1, 2]"
