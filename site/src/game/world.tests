import random
import ./streets { every_street, playground, puddle_lane }

fn run_for(edit world: World, seconds: Int) {
  for _ in 0..seconds * 60 { world.step() }
}

test "left alone, the balls ride their jets and nothing is delivered" {
  var world = World(streets.all[puddle_lane])
  run_for(edit world, 30)
  expect world.bodies.all(body => body.at.y > 6) and not world.toys.any(toy => toy.delivery.is_done)
  expect world.drops.size <= water_main.supply * drop.lifetime
}

test "leaning the outer jets is enough to finish the first street" {
  var world = World(streets.all[puddle_lane])
  run_for(edit world, each(4, 7))
  lean: F32 = each(0.25, 0.5)
  world.fountains.aim(0, -lean)
  world.fountains.aim(2, lean)
  run_for(edit world, 9)
  for hole in [0, 2] { world.fountains.toggle(hole) }
  run_for(edit world, 8)
  expect world.is_finished()
}

test "the gutter washes any fallen toy back to a hole, along the road" {
  kind = each(Kind.all)
  var world =
    World(Street { ..streets.all[puddle_lane], errands: [Errand { kind, x: 2, roof: 1 }] })
  world.fountains.toggle(1)
  start = world.bodies[0].at.y
  for _ in 0..240 {
    world.step()
    expect world.bodies[0].at.y < start + 0.2
  }

  expect abs(world.bodies[0].at.x) < 0.3
}

test "in each tick that no drop touches a ball in the air, it falls freely" {
  var world = World(streets.all[puddle_lane]), dry_ticks = 0
  run_for(edit world, 3)
  world.fountains.toggle(2)
  while world.bodies[0].at.y > 2 {
    before = world.bodies[0].velocity.y
    world.step()
    if world.toys[0].drops_touching > 0 { continue }
    dry_ticks += 1
    expect abs(world.bodies[0].velocity.y - (before - 0.15)) < 0.0001
  }

  expect dry_ticks > 0
}

test "however the holes are worked, the toys stay in the street and out of the houses" {
  set_time_limit(120s)
  (number, turns_valves) = (each(every_street), each(false, true))
  var world = World(streets.all[number]), dice = random.new(u64(number))
  for _ in 0..40 {
    hole = dice.below(world.street.holes.size)
    if dice.below(2) == 0 { world.fountains.toggle(hole) }
    if turns_valves { world.fountains.turn(hole, dice.below(7) - 3) }
    world.fountains.aim(hole, F32(dice.float()) - 0.5)
    run_for(edit world, 1 + dice.below(2))
    for body in world.bodies {
      expect abs(body.at.x) < 18 and 0 < body.at.y < 19
      expect world.scenery.all(part => part.gap_to(body.at).distance > 0.3)
    }
  }
}

test "in every tick, 30 drops rise into the street, each from a hole whose share it is" {
  var world = World(Street { ..streets.all[playground], errands: [], covered: [] })
  for hole, by in each([0, 0, 0, 0, 0, 0], [-3, 0, -1, -2, -3, 0], [0, -4, -4, -1, -3, -4]) {
    world.fountains.turn(hole, by)
  }

  // The lid on the last jet blows them all off.
  for lid in [1, 4, 0, 3, 5, 2, 3] {
    for _ in 0..150 {
      world.step()
      fresh = world.drops.filter(it => it.ticks_left == drop.lifetime - 1)
      expect fresh.size == 30 and fresh.all(it => it.phase == :jet and it.velocity.y > 8)
      for hole, share in world.fountains.main.shares(world.tick) {
        expect fresh.count(it => abs(it.at.x - world.street.holes[hole]) < 0.5) == share
      }
    }

    world.fountains.toggle(lid)
  }
}

test "each lid that goes on throws the water from an uncovered hole higher" {
  var world = World(Street { ..streets.all[playground], errands: [], covered: [] })
  var last_top: F32 = 0
  for lid in 0..6 {
    run_for(edit world, 4)
    top = world.drops.filter(it => it.at.x > 9).map(it => it.at.y).max() else 0
    expect top > last_top + 1
    last_top = top
    world.fountains.toggle(lid)
  }
}

test "a toy in the air gains the momentum that the street's water loses, and no more" {
  kind = each(Kind.all)
  errand = Errand { kind, x: 2.2, roof: none }
  var world =
    World(Street { ..streets.all[playground], errands: [errand], covered: [0, 1, 2, 4, 5] })
  var wet_ticks = 0, dry_ticks = 0
  for tick in 0..450 {
    if tick == 240 {
      for hole in [0, 3] { world.fountains.toggle(hole) }
    }

    before = world.bodies[0].velocity
    var untouched = copy world.drops
    world.step()
    if world.bodies[0].at.y < 3 { continue }

    // This is the water as it would be with no toy in it.
    untouched.append(world.fountains.spout(world.tick))
    fly(edit untouched, world.scenery[1..])
    var lost = vec2(0, 0)
    for k, it in world.drops { lost += untouched[k].velocity - it.velocity }

    // Then the air drags on it sideways, and gravity pulls it down.
    expected = (before + lost / kind.mass) * vec2(0.96378, 1) - vec2(0, 0.15)
    expect (world.bodies[0].velocity - expected).length() < 0.0001
    expect (world.toys[0].drops_touching == 0) == (untouched == world.drops)
    if lost == vec2(0, 0) { dry_ticks += 1 } else { wet_ticks += 1 }
  }

  expect wet_ticks > 100 and dry_ticks > 0
}
