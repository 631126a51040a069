test "the user's continuations come first, then every short one, then each input held" {
  chosen = choose<Int>([[1, 1]], [[2, 2, 1]], Options { breadth: 4, depth: 3 })
  expect chosen[..9] == [[2, 2, 1], [1], [2], [1, 1], [1, 2], [2, 1], [2, 2], [1, 1, 1], [2, 2, 2]]
  expect chosen[9..].size <= 4 and chosen[9..].all(mixed => mixed.size == 3)
}

test "many different inputs don't make more continuations than the breadth allows" {
  script = List.filled_by(1000, n => n)
  expect choose<Int>([script], [], Options { breadth: 10 }).size == 30
}

test "with no breadth, only the user's continuations are left" {
  expect choose<Int>([[1, 2]], [[3]], Options { breadth: 0 }) == [[3]]
}

test "the seed decides the random continuations" {
  with_seeds = [1, 1, 2].map(seed => choose<Int>([[1, 2, 3]], [], Options { seed }))
  expect with_seeds[0] == with_seeds[1] and with_seeds[0] != with_seeds[2]
}

expect choose<Int>([[]], [], Options {}).is_empty()

test "by default, continuations are as many and as long as the README says" {
  chosen = choose<Int>([[1], [2]], [], Options {})
  expect List.filled_by(6, n => chosen.count(each => each.size == n + 1)) == [2, 4, 8, 16, 32, 64]
  expect chosen[126..128] == [List.filled(16, 1), List.filled(16, 2)]
  expect chosen[128..].size == 64 and chosen[128..].all(mixed => mixed.size == 16)
}

test "no short sequence is longer than the depth" {
  expect choose<Int>([[1]], [], Options { depth: 3 }) == [[1], [1, 1], [1, 1, 1]]
}

test "when there are too many inputs to hold each one, the later ones still get a turn" {
  chosen = choose<Int>([List.filled_by(1000, n => n)], [], Options { breadth: 10 })
  held = chosen[10..20].map(continuation => continuation[0])
  expect held.any(input => input >= 500)
  expect chosen[20..].flat_map(mixed => mixed).any(input => input >= 500 and not held.has(input))
}

test "a single input isn't held for every length up to the depth" {
  chosen = choose<Int>([[1]], [], Options { depth: 1000 })
  expect chosen.size <= 65 and chosen.has(List.filled(1000, 1))
}

test "the inputs that are made up are in proportion to the breadth and the depth" {
  script = List.filled_by(each(1, 2, 3, 100), n => n)
  options = Options { breadth: each(0, 1, 2, 64), depth: each(1, 16, 1000) }
  made_up = choose<Int>([script], [], options).sum(continuation => continuation.size)
  expect made_up <= 4 * options.breadth * options.depth
}

type Digit = Int where 0 <= it <= 5

test "beyond the breadth, a script gets all that it would alone, and nothing twice" (
  scripts: List<List<Digit>>,
  given: List<List<Digit>>,
  seed: Int,
) {
  options = Options { breadth: 3, depth: 3, seed }
  is_crowded = Set.of((scripts + given).flat_map(each => each)).size > 3
  shared = choose(scripts, given, options)
  own = choose_own(scripts, given, options, shared)
  for position, script in scripts {
    missing = choose([script], given, options).filter(each => not shared.has(each))
    expect own[position] == if is_crowded { missing } else { [] }
  }
}
