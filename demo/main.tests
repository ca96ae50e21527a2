import system { FakeStdout }

test "the demo starts with the greedy round, and improves on it" {
  var stdout = FakeStdout.new()
  with Console = edit stdout { main() }
  printed = stdout.out.utf8_lossy()
  expect printed.starts_with("120 blocks, with 0 departures\n108 blocks, with 1 departure\n")
  expect printed.contains("86 blocks, with 3 departures\n  stop 2: Harbor, not Chapel\n")
  expect printed.contains("is the shortest. The search took 442,702 steps, and pruned 350,586.\n")
  expect printed.contains("passed over:\n  stop 1, in 5 of 11 rounds\n")
}

test "the bound loses no round, and lets the search end" {
  var search = search_for_shortest()
  expect search.collect().map(solution => round_trip_blocks(solution.state))
    == [120, 108, 106, 102, 100, 98, 94, 92, 90, 88, 86]
  expect search.steps == 442_702 and search.pruned == 350_586
}

test "a round from elsewhere spares the search those that are no better" {
  (known, rounds, steps, pruned) =
    each<(Int, List<Int>, Int, Int)>((88, [86], 438_801, 349_987), (86, [], 436_755, 349_370))
  var search = search_for_shortest()
  expect round_trip_blocks((try search.next()).state) == 120
  search.set_score_to_beat(known)
  (checkpoint, to_beat) = (search.checkpoint(), search.score_to_beat())

  var resumed = search_for_shortest()
  if each(true, false) {
    resumed.restore_with_score(checkpoint, to_beat)
  } else {
    resumed.set_score_to_beat(try to_beat)
    resumed.restore(checkpoint)
  }

  var either = each(search, resumed)
  expect either.collect().map(solution => round_trip_blocks(solution.state)) == rounds
  expect either.steps == steps and either.pruned == pruned
}
