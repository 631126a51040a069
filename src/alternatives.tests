test "the user's continuations come first, then every short one, then each input held" {
  chosen = choose<Int>([[1, 1]], [[2, 2, 1]], Options { breadth: 4, depth: 3 })
  expect chosen[..9] == [[2, 2, 1], [1], [2], [1, 1], [1, 2], [2, 1], [2, 2], [1, 1, 1], [2, 2, 2]]
  expect chosen[9..].size <= 4 and chosen[9..].all(mixed => mixed.size == 3)
}

test "many different inputs don't make more continuations than the breadth allows" {
  script = List.filled_by(1000, n => n)
  expect choose<Int>([script], [], Options { breadth: 10 }).size == 30
}

test "with no breadth, only the user's continuations are left" {
  expect choose<Int>([[1, 2]], [[3]], Options { breadth: 0 }) == [[3]]
}

test "the seed decides the random ones" {
  with_seeds = [1, 1, 2].map(seed => choose<Int>([[1, 2, 3]], [], Options { seed }))
  expect with_seeds[0] == with_seeds[1] and with_seeds[0] != with_seeds[2]
}

expect choose<Int>([[]], [], Options {}).is_empty()
