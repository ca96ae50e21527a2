// Saved checkpoints that no search could have made.
import departures { Checkpoint, Search }
import json

fn after_a_stamp(owed: Int) -> List<Int> { [owed - 5, owed - 3].filter(rest => rest >= 0) }

fn is_paid(owed: Int) -> Bool { owed == 0 }

// The search in the README.
fn paying_postage() -> Search<Int> { departures.satisfy(11, after_a_stamp, is_paid) }

fn saved_after(steps: Size) -> Text {
  var search = paying_postage()
  _ = search.collect(max_steps: steps)
  json.encode(search.checkpoint())
}

// Whether a checkpoint can be read as it was saved, and can't be after this edit.
fn edit_is_refused(saved: Str, good: Str, bad: Str) -> Bool {
  json.try_decode<Checkpoint>(saved) is not none
    and json.try_decode<Checkpoint>(saved.replace(good, bad)) is none
}

test "a position that would lose solutions can't be read" {
  (steps, good, bad) = each<(Size, Str, Str)>(
    // It has ended in the middle of a round.
    (7, `"is_exhausted":false`, `"is_exhausted":true`),
    (4, `"is_exhausted":false`, `"is_exhausted":true`),
    // Its path has gone by a departure that no later round would try.
    (1, `"next_allowance":1,`, ""),
    (5, `"next_allowance":2,`, ""),
    // No departure costs enough to skip a total.
    (7, `"next_allowance":2`, `"next_allowance":3`),
    // The round hasn't begun, so it can't have noted anything.
    (3, `"allowance":1`, `"allowance":1,"next_allowance":2`),
  )

  expect edit_is_refused(saved_after(steps), good, bad)
}
