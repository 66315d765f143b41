test "each hole that's covered gives its drops to the others" {
  var main = Main(3)
  expect main.shares(0) == [10, 10, 10] and main.head() == 950
  main.cover(1)
  expect main.shares(0) == [15, 0, 15] and main.head() == 1200
  main.cover(0)
  expect main.shares(0) == [0, 0, 30] and main.head() == 1500
  main.uncover(1)
  expect main.shares(0) == [0, 15, 15]
}

test "four holes take turns to have the odd drops" {
  main = Main(4)
  for hole in 0..4 {
    expect [0, 1, 2, 3].sum(tick => main.shares(tick)[hole]) == supply
  }
}

test "covering the last hole blows every lid off, but covering one twice doesn't" {
  var main = Main(2)
  main.cover(0)
  main.cover(0)
  expect main.is_open == [false, true]
  main.cover(1)
  expect main.is_open == [true, true]
}
