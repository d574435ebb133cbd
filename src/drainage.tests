test "a chain drains into its last address" {
  expect routes([2, none, 1])
    == [Route { end: 1, hops: 2 }, Route { end: 1, hops: 0 }, Route { end: 1, hops: 1 }]
  expect routes([]).is_empty()
}

test "a loop and all that feed it share one end" {
  expect routes([1, 2, 3, 1, 2, 5]).map(route => route.end) == [1, 1, 1, 1, 1, 5]
}

test "a very long chain is followed to its end" {
  next: List<Size?> =
    List.filled_by(100_000, at => if at < 99_999 { Size.of(at + 1) } else { none })
  expect routes(next)[0] == Route { end: 99_999, hops: 99_999 }
}
