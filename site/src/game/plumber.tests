import ./streets

// Leaves a street alone for a while, and returns how many seconds the plumber then needs.
fn seconds_to_finish(street: streets.Street, idle_ticks: Int) -> Int? {
  var world = World(street), plumber = Plumber()
  for _ in 0..idle_ticks { world.step() }
  for tick in 0..90 * 60 {
    if world.is_finished() { return tick / 60 }
    plumber.work(edit world)
    world.step()
  }

  none
}

test "every street can be finished with just the lids and the aims" {
  set_time_limit(120s)
  expect seconds_to_finish(streets.all[each(0..7)], each(0, 400)) is some(seconds) and seconds > 10
}
