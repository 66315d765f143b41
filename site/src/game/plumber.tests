import random
import ./streets { no_parking, streets_to_finish }

// Leaves a street alone for a while, and returns how many seconds the plumber then needs.
fn seconds_to_finish(take world: World, idle_ticks: Int) -> Int? {
  var plumber = Plumber()
  for _ in 0..idle_ticks { world.step() }
  for tick in 0..90 * 60 {
    if world.is_finished() { return tick / 60 }
    plumber.work(edit world)
    world.step()
  }

  none
}

test "every street can be finished with just the player's controls" {
  set_time_limit(120s)
  expect seconds_to_finish(World(streets.all[each(streets_to_finish)]), each(0, 400))
      is some(seconds)
    and seconds > 10
}

// The first muddle has every valve at a quarter, and the others have them at random.
fn muddled(street: Size, muddle: Int) -> World {
  var world = World(streets.all[street]), dice = random.new(u64(muddle))
  for hole in 0..world.street.holes.size {
    world.fountains.turn(hole, if muddle == 0 { -3 } else { -dice.below(4) })
  }

  world
}

test "the plumber finishes every street, however its valves have been left" {
  set_time_limit(5m)
  expect seconds_to_finish(muddled(each(streets_to_finish), each(0..3)), each(0, 400)) is not none
}

test "the plumber doesn't rock the car on the edge of its roof for ever" {
  set_time_limit(120s)
  (muddle, idle_ticks) = each((8, 296), (21, 777))
  expect seconds_to_finish(muddled(no_parking, muddle), idle_ticks) is not none
}

test "the plumber finishes every street that's been left with all but one valve shut" {
  set_time_limit(5m)
  var world = World(streets.all[each(streets_to_finish)])
  last_jet = each(0..world.street.holes.size)
  for hole in 0..world.street.holes.size {
    if hole != last_jet { world.fountains.turn(hole, -4) }
  }

  expect seconds_to_finish(world, each(0, 400)) is not none
}
