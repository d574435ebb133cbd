import ./helpers { date, redirect }

fn forest_of(hops: [(Str, Str)]) -> Forest {
  all = hops.map(((from, to)) => redirect(from, "2001-01-01", to))
  of(fates.on_day(all, date("2001-01-01")))
}

test "each end has a tree, which counts what's upstream" {
  expect forest_of([("/1", "/0"), ("/2", "/1"), ("/3", "/1"), ("/4", "/5")]) == Forest {
    outlets: [[0], [5]],
    feeders: [[1], [2, 3], [], [], [], [4]],
    upstream: [3, 2, 0, 0, 0, 1],
  }
}

test "a loop is listed in the order that it forwards, from its first address" {
  expect forest_of([("/0", "/2"), ("/1", "/3"), ("/2", "/1"), ("/3", "/2"), ("/4", "/4")])
    == Forest {
      outlets: [[1, 3, 2], [4]],
      feeders: [[], [], [0], [], []],
      upstream: [0, 0, 1, 0, 0],
    }
}
