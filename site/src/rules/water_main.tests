test "each hole that's covered gives its drops to the others" {
  var main = Main(3)
  expect main.shares(0) == [10, 10, 10] and main.head() == 950
  main.cover(1)
  expect main.shares(0) == [15, 0, 15] and main.head() == 1200
  main.cover(0)
  expect main.shares(0) == [0, 0, 30] and main.head() == 1500
  main.uncover(1)
  expect main.shares(0) == [0, 15, 15]
}

test "four holes take turns to have the odd drops" {
  main = Main(4)
  for hole in 0..4 {
    expect [0, 1, 2, 3].sum(tick => main.shares(tick)[hole]) == supply
  }
}

test "covering the last hole blows every lid off, but covering one twice doesn't" {
  var main = Main(2)
  main.cover(0)
  main.cover(0)
  expect main.is_open == [false, true]
  main.cover(1)
  expect main.is_open == [true, true]
}

test "however the lids are set, the open holes have equal shares over a second" {
  holes = each(1..=most_holes)
  lids = each(0..(1 << holes) - 1)
  var main = Main(holes), open = holes
  for hole in 0..holes {
    if ((lids >> hole) & 1) == 0 { continue }
    main.cover(hole)
    open -= 1
  }

  for hole, is_open in main.is_open {
    expected = if is_open { 30 / F64(open) } else { 0 }
    expect main.mean_share(hole) == expected
    expect F64(List.filled_by(60, tick => main.shares(1001 + tick)[hole]).sum()) == expected * 60
  }
}
