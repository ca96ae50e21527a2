// Saved checkpoints that no search could have made, because they were edited or damaged.
import departures { Checkpoint }
import json
import ./helpers/letters
import ./helpers/model { Bound, Kind, Tree }
import ./helpers/searches { spelling_under_way, stamps }

fn saved_after(steps: Size, max_depth: Size? = none) -> Text {
  var search = stamps(11, max_depth: max_depth)
  _ = search.collect(max_steps: steps)
  json.encode(search.checkpoint())
}

// Whether a checkpoint can be read as it was saved, and can't be after this edit.
fn edit_is_refused(saved: Str, good: Str, bad: Str) -> Bool {
  json.try_decode<Checkpoint>(saved) is not none
    and json.try_decode<Checkpoint>(saved.replace(good, bad)) is none
}

test "a checkpoint that contradicts itself can't be read" {
  (good, bad) = each(
    (`"rank":1`, `"rank":2`),
    (`"allowance":1`, `"allowance":0`),
    (`"allowance":1`, `"allowance":1,"next_allowance":1`),
    (`"weights":[]`, `"weights":[1,0]`),
    (`"depth":1`, `"depth":0`),
    (`"latest_path":[{"rank":0`, `"latest_path":[{"rank":1`),
  )

  expect edit_is_refused(json.encode(spelling_under_way().checkpoint()), good, bad)
}

test "a position that would lose solutions can't be read" {
  (steps, good, bad) = each<(Size, Str, Str)>(
    // It has ended in the middle of a round.
    (7, `"is_exhausted":false`, `"is_exhausted":true`),
    (4, `"is_exhausted":false`, `"is_exhausted":true`),
    // It has ended, or reached a later round, without taking a step.
    (0, `"is_exhausted":false`, `"is_exhausted":true`),
    (0, `"allowance":0`, `"allowance":1`),
    // Its path has gone by a departure that no later round would try.
    (1, `"next_allowance":1,`, ""),
    (5, `"next_allowance":2,`, ""),
    // So has its latest solution's.
    (7, `"next_allowance":2,`, ""),
    // No departure costs enough to skip a total.
    (7, `"next_allowance":2`, `"next_allowance":3`),
    // The round hasn't begun, so it can't have noted anything.
    (3, `"allowance":1`, `"allowance":1,"next_allowance":2`),
  )

  expect edit_is_refused(saved_after(steps), good, bad)
}

test "a tally that disagrees with the rest can't be read" {
  (steps, good, bad) = each<(Size, Str, Str)>(
    // It leaves out the latest solution.
    (7, `"departed":1`, `"departed":0`),
    (7, `"followed":1`, `"followed":0`),
    (7, `,{"depth":2,"followed":0,"departed":0}`, ""),
    // It counts a solution when there has been none.
    (6, `"tally":[]`, `"tally":[{"depth":0,"followed":1,"departed":0}]`),
    // It counts more solutions than there have been steps.
    (7, `"departed":1`, `"departed":8`),
    (7, `"followed":1`, `"followed":72057594037927936`),
  )

  expect edit_is_refused(saved_after(steps), good, bad)
}

test "a tally can't count a departure before the greedy solution" {
  var search = stamps(8)
  expect search.next()?.total == 0
  saved = json.encode(search.checkpoint())
  expect edit_is_refused(saved, `"followed":1,"departed":0`, `"followed":1,"departed":1`)
}

test "a count of steps that disagrees with the position can't be read" {
  (steps, claimed) = each<(Size, Size)>((7, 1), (3, 0), (2, 3))
  expect edit_is_refused(saved_after(steps), `"steps":` + "{steps}", `"steps":` + "{claimed}")
}

test "a path or a latest solution that's deeper than the limit can't be read" {
  expect edit_is_refused(saved_after(2, max_depth: 3), `"max_depth":3`, `"max_depth":1`)
  expect edit_is_refused(saved_after(7, max_depth: 3), `"max_depth":3`, `"max_depth":2`)
}

test "a state can't have been cut off with no limit" {
  expect edit_is_refused(saved_after(2, max_depth: 1), `"max_depth":1,`, "")
}

test "a count of pruned visits that disagrees with the rest can't be read" {
  var search = letters.bounded(starting_score: 3)
  _ = search.collect()
  (good, bad) = each((`"pruned":1`, `"pruned":2`), (`"has_starting_score":true,`, ""))
  expect edit_is_refused(json.encode(search.checkpoint()), good, bad)
}

test "nor can one that was pruned against a set score, and doesn't say so" {
  var search = letters.bounded()
  search.set_score_to_beat(3)
  _ = search.collect()
  expect edit_is_refused(json.encode(search.checkpoint()), `,"needs_set_score":true`, "")
}

fn claiming_steps(steps: Size) -> Checkpoint {
  json.decode<Checkpoint>(saved_after(7).replace(`"steps":7`, `"steps":` + "{steps}"))
}

test "a count of steps that would overflow isn't restored" {
  var search = stamps(11)
  expect search.restore(claiming_steps(each(1 << 56, (1 << 55) + 1))) fails :steps
  expect search.collect().size == 3
}

test "a search with the most steps that can be restored runs on" {
  var search = stamps(11)
  search.restore(claiming_steps(1 << 55))
  expect search.collect().size == 2 and search.steps > 1 << 55
}

test "a latest solution can't be from a round that never came" {
  saved = saved_after(1000)
  expect edit_is_refused(saved, `"allowance":3`, `"allowance":1`)
}

// Each text that has `number` in place of one of this text's numbers.
fn with_one_number_changed(text: Str, number: Int) -> List<Text> {
  runs = text.bytes.chunks_by(byte => byte.is_digit())
  var changed = List<Text>(), at = 0
  for run in runs {
    if run[0].is_digit() { changed.push("{text[..at]}{number}{text[at + run.size..]}") }
    at += run.size
  }

  changed
}

// Some edits give a checkpoint that a search of another tree could have made, so not all are
// refused. Those may lose solutions, but mustn't do worse.
test "no edit to a number makes a search panic, or give a false or repeated solution" (
  tree: Tree,
  kind: Kind,
  bound: Bound?,
  steps: u8,
) {
  var original = searches.new(tree, kind, bound: bound)
  _ = original.collect(max_steps: steps)
  solutions = tree.solutions()

  for number in [0, 1, 3, 1 << 55, 1 << 56, Int.max_value()] {
    for damaged in with_one_number_changed(json.encode(original.checkpoint()), number) {
      checkpoint = json.try_decode<Checkpoint>(damaged) else continue
      var search = searches.new(tree, kind, bound: bound)
      search.restore(checkpoint) catch _ { continue }

      var last_place = if search.latest is some(latest) { try solutions.find(latest) } else { -1 }
      for solution in search.collect(max_steps: 40) {
        place = try solutions.find(solution)
        expect place > last_place
        last_place = place
      }

      expect json.try_decode<Checkpoint>(json.encode(search.checkpoint())) is not none
    }
  }
}
