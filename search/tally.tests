test "a forced move counts neither for the advice nor against it" {
  var tally = List<DepthTally>()
  record(edit tally, [Choice { rank: 0, option_count: 1 }, Choice { rank: 2, option_count: 3 }])
  record(edit tally, [Choice { rank: 0, option_count: 1 }, Choice { rank: 0, option_count: 3 }])
  expect tally == [DepthTally { depth: 0 }, DepthTally { depth: 1, followed: 1, departed: 1 }]
}

test "trouble spots go by most departed, then least followed, then depth" {
  tally = [
    DepthTally { depth: 0, followed: 4, departed: 1 },
    DepthTally { depth: 1, followed: 5, departed: 0 },
    DepthTally { depth: 2, followed: 2, departed: 3 },
    DepthTally { depth: 3, followed: 4, departed: 1 },
    DepthTally { depth: 4, followed: 0, departed: 1 },
  ]

  expect trouble_spots(tally).map(row => row.depth) == [2, 4, 0, 3]
}
