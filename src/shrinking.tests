type Digit = Int where 0 <= it <= 3

test "what shrinking leaves still fails, and needs each of its items" (items: List<Digit>) {
  remainder = items.sum() % 7
  left = shrink(items, candidate => candidate.sum() % 7 == remainder)
  expect left.sum() % 7 == remainder
  for at in 0..left.size { expect (left[..at] + left[at + 1..]).sum() % 7 != remainder }
}

test "an item can become needless once another has gone" {
  failing: List<List<Int>> = [[2, 3], [2]]
  expect shrink<Int>([1, 2, 3], candidate => failing.any(each => each == candidate)) == [2]
}

test "a long run of one item takes few tries" {
  var tries = 0
  left = shrink(List.filled(1000, 7), candidate => {
    tries += 1
    candidate.size == 1000
  })

  expect left.size == 1000 and tries <= 10
}
