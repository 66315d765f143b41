// A main with its valves at these settings, and with lids on these holes.
fn main_with(settings: [Int], lids: [Int] = []) -> Main {
  var main = Main(settings.size)
  for hole, setting in settings { main.turn(hole, setting - 4) }
  for hole in lids { main.cover(hole) }
  main
}

// The same outlets as `main_with(settings)`, but by a lid over a fully open valve wherever that has
// a shut one.
fn lidded_instead(settings: [Int]) -> Main {
  lids = List.filled_by(settings.size, hole => hole).filter(hole => settings[hole] == shut)
  main_with(settings.map(setting => if setting == shut { 4 } else { setting }), lids: lids)
}

// Every way to set some valves that leaves one open.
fn all_ways(holes: Int) -> List<List<Int>> {
  List.filled_by(5.pow(holes) - 1, way => List.filled_by(holes, k => (way + 1) / 5.pow(k) % 5))
}

fn drops_in(main: Main, first_tick: Int, ticks: Int) -> List<Int> {
  var drops = List.filled(main.has_lid.size, 0)
  for tick in first_tick..first_tick + ticks {
    for hole, share in main.shares(tick) { drops[hole] += share }
  }

  drops
}

test "each hole that's covered gives its drops to the others" {
  var main = Main(3)
  expect main.shares(0) == [10, 10, 10] and main.head() == 9500
  main.cover(1)
  expect main.shares(0) == [15, 0, 15] and main.head() == 12_000
  main.cover(0)
  expect main.shares(0) == [0, 0, 30] and main.head() == 15_000
  main.uncover(1)
  expect main.shares(0) == [0, 15, 15]
}

test "four holes take turns to have the odd drops" {
  main = Main(4)
  for hole in 0..4 {
    expect [0, 1, 2, 3].sum(tick => main.shares(tick)[hole]) == supply
  }
}

test "covering the last jet blows every lid off, but covering one twice doesn't" {
  var main = Main(2)
  main.cover(0)
  main.cover(0)
  expect main.has_lid == [true, false]
  main.cover(1)
  expect main.has_lid == [false, false]
}

test "however the lids are set, the uncovered holes have equal shares over a second" {
  holes = each(1..=most_holes)
  lids = each(0..(1 << holes) - 1)
  var main = Main(holes), uncovered = holes
  for hole in 0..holes {
    if ((lids >> hole) & 1) == 0 { continue }
    main.cover(hole)
    uncovered -= 1
  }

  for hole, has_lid in main.has_lid {
    expected = if has_lid { 0 } else { 30 / F64(uncovered) }
    expect F64(main.mean_tenths()[hole]) == expected * 10
    expect F64(List.filled_by(60, tick => main.shares(1001 + tick)[hole]).sum()) == expected * 60
  }
}

test "a valve stops at either end, and no lid turns it" {
  var main = Main(2)
  main.turn(1, 1)
  for _ in 0..5 { main.turn(0, -1) }
  expect main.settings == [0, 4] and main.shares(0) == [0, 30]
  main.turn(0, 1)
  expect main.settings == [1, 4] and main.shares(0) == [6, 24]
  main.cover(0)
  main.turn(0, 1)
  expect main.settings == [2, 4] and main.shares(0) == [0, 30]
  main.cover(1)
  expect main.settings == [2, 4] and main.shares(0) == [10, 20]
}

test "in any 18 ticks in a row, a half-open hole gives 60 drops and four whole ones 120 each" {
  expect drops_in(main_with([4, 2, 4, 4, 4]), each(0..40), 18) == [120, 60, 120, 120, 120]
}

test "however the valves and lids are set, the averages are exact" {
  set_time_limit(120s)
  for way in all_ways(each(1..=most_holes)) {
    expect drops_in(lidded_instead(way), 1001, way.sum()) == way.map(outlet => 30 * outlet)
  }
}

test "the jets fall by even steps between whole holes, and are no higher below one" {
  heights = List.filled_by(24, k => {
    lidded_instead(List.filled_by(6, hole => (k + 1 - hole * 4).clamp(0, 4))).head()
  })

  expect heights == [
    15_000, 15_000, 15_000, 15_000, 14_250, 13_500, 12_750, 12_000, 11_375, 10_750, 10_125, 9500,
    9000, 8500, 8000, 7500, 7125, 6750, 6375, 6000, 5700, 5400, 5100, 4800,
  ]
}

test "the missing tenths go to the holes that lost most, and in a tie to the leftmost" {
  expect main_with([3, 4, 4]).mean_tenths() == [82, 109, 109]
  expect main_with([4, 4, 3]).mean_tenths() == [109, 109, 82]
  expect main_with([1, 4, 4]).mean_tenths() == [34, 133, 133]
  expect main_with([4, 4, 1, 4], lids: [0]).mean_tenths() == [0, 134, 33, 133]
  expect main_with([4, 2, 4, 4, 4]).mean_tenths() == [67, 33, 67, 67, 66]
}

test "however the valves and lids are set, no hole is rounded up ahead of one that lost more" {
  set_time_limit(120s)
  for way in all_ways(each(1..=most_holes)) {
    (total, tenths) = (way.sum(), lidded_instead(way).mean_tenths())
    lost = way.map(outlet => 300 * outlet % total)
    gained = List.filled_by(way.size, k => tenths[k] - 300 * way[k] / total)
    expect tenths.sum() == 300
    for k in 0..way.size {
      expect gained[k] == 0 or (gained[k] == 1 and lost[k] > 0)
      for j in 0..way.size {
        if gained[k] > gained[j] { expect lost[k] > lost[j] or (lost[k] == lost[j] and k < j) }
      }
    }
  }
}

test "in any 14 ticks in a row, a shut hole gives no drops, a half-open one 60 and the others 120" {
  expect drops_in(main_with([4, 0, 4, 2, 4]), each(0..40), 14) == [120, 0, 120, 60, 120]
}

test "however the others are set, a shut valve counts for as little as a lid, with one or without" {
  set_time_limit(120s)
  for tick, way in all_ways(each(1..=most_holes)) {
    var main = main_with(way)
    lidded = lidded_instead(way)
    for hole in 0..way.size {
      if way[hole] == shut and (tick >> hole) % 2 == 1 { main.cover(hole) }
    }

    expect main.settings == way and main.head() == lidded.head()
    expect main.shares(tick) == lidded.shares(tick) and main.mean_tenths() == lidded.mean_tenths()
  }
}

test "covering the last jet blows every lid off, and leaves a shut valve shut" {
  var main = main_with([0, 0, 4, 2], lids: [0, 2])
  expect main.has_lid == [true, false, true, false]
  main.cover(3)
  expect main.has_lid == [false, false, false, false] and main.settings == [0, 0, 4, 2]
  expect main.shares(0) == [0, 0, 20, 10]
}

test "the last jet's valve stops at a quarter, and moves no lid, until there's another jet" {
  var main = each(main_with([0, 4, 0]), main_with([4, 4, 4], lids: [0, 2]))
  lids = copy main.has_lid
  main.turn(1, -4)
  main.turn(1, -1)
  expect main.settings[1] == 1 and main.has_lid == lids and main.shares(0) == [0, 30, 0]

  main.uncover(2)
  main.turn(2, 1)
  main.turn(1, -1)
  expect main.settings[1] == 0 and main.shares(0) == [0, 0, 30]
}
