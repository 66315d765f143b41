import random
import shading { direction }
import ./streets { every_street, lantern_square, no_parking, puddle_lane, streets_to_finish }

// Puddle Lane, with the beach ball moved to somewhere else.
fn with_ball_at(x: F32, y: F32) -> World {
  var world = World(streets.all[puddle_lane])
  world.bodies[0].at = vec2(x, y)
  world
}

fn standing_at(kind: Kind, x: F32, height: F32) -> Body {
  body = Body.on_road(kind, x)
  Body { ..body, at: body.at + vec2(0, height) }
}

// A toy on the wide roof in No Parking, which just reaches the middle of it from one side, and is
// tipped toward that by an angle.
fn tipped(kind: Kind, side: F32, angle: F32) -> Body {
  body = Body { ..Body(kind, vec2(0, 0)), facing: direction(angle * side) }
  var out: F32 = 0, down: F32 = 0
  for part in body.placed_blocks() {
    out = max(out, part.extent().x - part.center.x * side)
    down = max(down, part.extent().y - part.center.y)
  }

  Body { ..body, at: vec2(8.3 + side * out, 2.8 + down) }
}

// No Parking, with just these toys in it and the water far from the roof, which is meant for one of
// them.
fn on_the_wide_roof(bodies: [Body], wanted: Size) -> World {
  var errands = bodies.map(body => Errand { kind: body.kind, x: 0, roof: none })
  errands[wanted].roof = 1
  var world = World(Street { ..streets.all[no_parking], errands, covered: [1, 2] })
  for k, body in bodies { world.bodies[k] = body }
  world
}

// A street with just one of its toys in it, which starts as this body.
fn with_only(street: Street, errand: Errand, body: Body) -> World {
  var world = World(Street { ..street, errands: [errand] })
  world.bodies[0] = body
  world
}

// No water gets as high as a roof.
fn step_dry(edit world: World) {
  world.drops.clear()
  world.step()
}

// Lays some drops on the first toy, too gently to stir it.
fn dampen(edit world: World, drops: Int) {
  body = world.bodies[0]
  above = body.at + vec2(0, 3)
  gap = body.gap_to(above)
  at = above - gap.normal * (gap.distance - 0.15)
  for _ in 0..drops {
    world.drops.push(Drop {
      at,
      velocity: vec2(0, 0),
      luck: 0,
      hole: 0,
      phase: :spray,
      ticks_left: 2,
    })
  }
}

// Deliveries.

test "a ball that's set on its own roof is delivered once it has rested" {
  var world = with_ball_at(11, 4.2)
  run_for(edit world, 1)
  expect not world.toys[0].delivery.is_done
  run_for(edit world, 1)
  expect world.toys[0].delivery.is_done and not world.is_finished()
}

test "a ball isn't delivered while a jet plays on it" {
  var world = with_ball_at(0, 1)
  world.fountains.aim(2, 0.17)
  run_for(edit world, 4)
  world.bodies[0] = Body(:beach_ball, vec2(12.2, 4.15))
  for _ in 0..300 {
    world.step()
    if world.toys[0].drops_touching > 0 { expect world.toys[0].delivery.rested_ticks == 0 }
  }

  expect not world.toys[0].delivery.is_done
  world.fountains.toggle(2)
  run_for(edit world, 7)
  expect world.toys[0].delivery.is_done
}

test "a ball that sits on another toy isn't delivered" {
  var world = with_ball_at(10, 5.6)
  world.add(
    Errand { kind: :green_bin, x: 0, roof: none },
    Body { ..Body(:green_bin, vec2(10, 3.9)), facing: vec2(0, 1) },
  )
  run_for(edit world, 3)
  expect world.bodies[0].is_still() and not world.toys[0].delivery.is_done
}

test "a car with one wheel on its roof and the other on a bin isn't delivered" {
  var world = World(streets.all[no_parking])
  for hole in [1, 2] { world.fountains.toggle(hole) }
  world.bodies[0] = Body { ..Body(:car, vec2(8.7, 4.2)), facing: vec2(0.8, 0.6) }
  bin = Body { ..Body(:green_bin, vec2(10, 3.5)), facing: vec2(0, 1) }
  world.add(Errand { kind: :green_bin, x: 0, roof: none }, bin)
  run_for(edit world, 3)
  expect world.bodies[0].top_speed() < 0.1
  expect world.toys[0].is_in_place and world.toys[0].dry_ticks > 90
  expect world.sighting(0, 0, contacts.find(world.bodies, world.scenery)).is_propped
  expect not world.toys[0].delivery.is_done
}

test "a ball that's rolling along its roof hasn't begun to rest" {
  var world = with_ball_at(9, 4.15)
  (world.bodies[0].velocity, world.bodies[0].spin) = (vec2(3, 0), -3)
  for _ in 0..20 { world.step() }
  expect world.toys[0].is_in_place and world.toys[0].delivery.rested_ticks == 0
}

test "a toy isn't delivered until it would stay as it is without the others" {
  set_time_limit(120s)
  angle: F32 = each(1, 1.2)
  leaner = tipped(each(Kind.green_bin, Kind.piano), 1, angle)
  prop = tipped(each(Kind.bowling_ball, Kind.orange_bin, Kind.piano), -1, angle * each(0, 1))
  k = each(0, 1)
  var world = on_the_wide_roof(if k == 0 { [leaner, prop] } else { [prop, leaner] }, k)
  while world.tick < 480 and not world.toys[k].delivery.is_done { world.step() }
  expect world.toys[k].delivery.is_done

  var alone = on_the_wide_roof([world.bodies[k]], 0)
  run_for(edit alone, 1)
  expect (alone.bodies[0].at - world.bodies[k].at).length() < 0.02
}

test "a toy with a stray one against its side stays on its roof, and counts once that has gone" {
  var world = on_the_wide_roof([tipped(:piano, 1, 0), tipped(:green_bin, -1, 0)], 0)
  run_for(edit world, 3)
  expect world.toys[0].delivery.rested_ticks == 0 and world.toys[0].stuck_ticks == 0
  run_for(edit world, 3)
  expect world.toys[0].delivery.is_done and world.bodies[1].at.y < 1
}

test "every kind of toy counts on its 90th tick of rest, and not before" {
  var world = on_the_wide_roof([standing_at(each(Kind.all), 8.3, 2.8)], 0)
  for tick in 1..=90 {
    expect not world.is_finished()
    world.step()
    expect world.toys[0].delivery.rested_ticks == tick
  }

  expect world.is_finished()
}

test "even one drop starts any toy's wait again, but doesn't undo its delivery" {
  var world = on_the_wide_roof([standing_at(each(Kind.all), 8.3, 2.8)], 0)
  drops = each(1..=4)
  for _ in 0..89 { world.step() }
  dampen(edit world, drops)
  world.step()
  expect world.toys[0].drops_touching == drops and world.bodies[0].is_still()
  expect world.toys[0].delivery.rested_ticks == 0 and not world.is_finished()

  for _ in 0..90 { world.step() }
  dampen(edit world, drops)
  world.step()
  expect world.toys[0].drops_touching == drops and world.is_finished()
}

test "a toy that's still, just over its roof, doesn't count if something else is bearing it" {
  var world = on_the_wide_roof([standing_at(each(Kind.all), 8.3, 3)], 0)
  world.scenery.push(Block.box(8.3, 2, 6, 2, 0))
  world.surfaces.push(each(Surface.end_wall, Surface.house(2)))
  run_for(edit world, 2)
  expect world.toys[0].is_in_place and world.bodies[0].is_still()
  expect world.toys[0].delivery.rested_ticks == 0
}

test "in every street, a toy counts on its own roof and on no other" {
  street = streets.all[each(every_street)]
  k = each(0..street.errands.size)
  for number, house in street.houses {
    var world = World(street)
    top = if house.roof == :flat { house.height } else { house.height + house.width / 2 }
    world.bodies[k] = standing_at(street.errands[k].kind, house.x, top)
    for _ in 0..100 {
      world.drops.clear()
      world.step()
    }

    expect world.toys[k].delivery.is_done == (street.errands[k].roof == number)
  }
}

test "a delivered toy stops counting once it's knocked off its roof" {
  var world = on_the_wide_roof([standing_at(each(Kind.all), 6.5, 2.8)], 0)
  run_for(edit world, 2)
  expect world.is_finished()
  world.bodies[0].velocity = vec2(-12, 6)
  run_for(edit world, 1)
  expect not world.is_finished()
}

test "a toy that's teetering on a rim isn't counted, only to fall off by itself" {
  street = streets.all[lantern_square]
  errand = street.errands[each(0, 2)]
  body = if errand.kind == :duck {
    Body { ..Body(:duck, vec2(-11.428, 5.795)), facing: direction(-1.216) }
  } else {
    Body(:bowling_ball, vec2(-2.249, 4.128))
  }

  var world = with_only(street, errand, body), was_counted = false
  for _ in 0..20 * 60 {
    step_dry(edit world)
    if world.is_finished() { was_counted = true }
  }

  expect was_counted == (world.bodies[0].at.y > 3)
}

// Toys that have been thrown at an errand's roof, anywhere along it and any way up. Each has a
// street to itself, and has either been counted or is back on the road.
fn landings(street: Street, errand: Errand, throws: Int) -> List<World> {
  house = street.houses[errand.roof else panic("the errand has a roof")]
  var dice = random.new(u64(Int(errand.kind))), landed = List<World>()
  while landed.size < throws {
    luck = List.filled_by(5, _ => F32(dice.float()) * 2 - 1)
    body = Body {
      ..Body(errand.kind, vec2(house.x + luck[0] * house.width / 2, house.height + 4 + luck[1])),
      facing: direction(luck[2] * 3.2),
      velocity: vec2(luck[3] * 4, 0),
      spin: luck[4] * 3,
    }

    var world = with_only(street, errand, body)
    if not contacts.find(world.bodies, world.scenery).is_empty() { continue }
    while not world.is_finished() and world.bodies[0].at.y > 2.5 {
      expect world.tick < 20 * 60
      step_dry(edit world)
    }

    landed.push(world)
  }

  landed
}

test "however a toy lands, it's not left waiting, and once it counts it stays just where it is" {
  set_time_limit(120s)
  street = streets.all[each(streets_to_finish)]
  var counted = landings(street, each(street.errands), 30).filter(world => world.is_finished())
  expect counted.size >= 20
  for edit world in counted {
    place = copy world.bodies[0].at
    for _ in 0..120 { step_dry(edit world) }
    expect world.bodies[0].at == place
  }
}

test "however a toy lands, once it counts it needs nothing but its own house" {
  set_time_limit(120s)
  street = streets.all[each(streets_to_finish)]
  errand = each(street.errands)
  house = street.houses[errand.roof else panic("the errand has a roof")]
  for world in landings(street, errand, 30).filter(world => world.is_finished()) {
    var alone = copy world.bodies
    for _ in 0..120 { _ = solids.step(edit alone, house.blocks()) }

    // A toy may still settle across the 3 cm that count as touching.
    expect (alone[0].at - world.bodies[0].at).length() < 0.05
  }
}

test "a car that's standing on its bumper against the next house isn't delivered" {
  street = streets.all[no_parking]
  car = Body { ..Body(:car, vec2(11.539, 4.578)), facing: direction(1.068) }
  var world = with_only(street, street.errands[0], car)
  for _ in 0..3 * 60 { step_dry(edit world) }
  expect world.bodies[0].is_still() and not world.is_finished()

  // Without the next house, it falls off its roof.
  var alone = copy world.bodies
  for _ in 0..3 * 60 { _ = solids.step(edit alone, street.houses[1].blocks()) }
  expect alone[0].at.y < 2.8

  for _ in 0..3 * 60 { step_dry(edit world) }
  expect world.bodies[0].at.y < 1
}

test "a car that's parked on its wheels is delivered, even with its bumper on the next house" {
  street = streets.all[no_parking]
  var world = with_only(street, street.errands[0], standing_at(:car, 10.8, 2.8))
  met = contacts.find(world.bodies, world.scenery)
  expect met.any(it => it.partner is :scenery(part) and world.surfaces[part] == :house(2))
  for _ in 0..2 * 60 { step_dry(edit world) }
  expect world.is_finished()
}

// Stuck toys.

test "a toy that's stuck is put back after just four seconds, and a delivered one never is" {
  kind = each(Kind.all)
  var world = on_the_wide_roof([standing_at(kind, 6.2, 2.8), standing_at(kind, 10.4, 2.8)], 0)
  for _ in 0..239 { world.step() }
  expect world.bodies[1].at.y > 3
  world.step()
  expect world.bodies[1] == Body.on_road(kind, 1)
  run_for(edit world, 5)
  expect world.toys[0].delivery.is_done and abs(world.bodies[0].at.x - 6.2) < 0.1
}

test "a ball on the wrong roof isn't delivered, and is put back on the road" {
  var world = with_ball_at(-11, 5.6)
  world.fountains.toggle(2)
  for _ in 0..300 {
    world.step()
    expect not world.toys[0].delivery.is_done
  }

  expect abs(world.bodies[0].at.x - 5) < 0.1 and world.bodies[0].at.y < 1
}

// Lantern Square with only its duck, which has just landed by the books at this angle. The one jet
// arches onto it.
fn with_duck_by_the_books(angle: F32) -> World {
  street = Street { ..streets.all[lantern_square], covered: [0, 2, 3] }
  var world = with_only(street, street.errands[2], Body.on_road(:duck, 9))
  world.fountains.aim(1, -0.2)
  run_for(edit world, 5)
  world.bodies[0] = Body { ..Body(:duck, vec2(-16.9, 5.7)), facing: direction(angle) }
  world
}

test "a duck that spray pins against the books isn't stuck for as long as that lasts" {
  var world = with_duck_by_the_books(each(1.5, 4, 5.5)), ticks_pinned = 0
  for _ in 0..10 * 60 {
    world.step()
    met = contacts.find(world.bodies, world.scenery)
    if world.toys[0].is_wet() and world.leans_on_wall(0, met) { ticks_pinned += 1 }
    expect world.toys[0].is_in_place
    expect not world.toys[0].is_wet() or world.toys[0].stuck_ticks == 0
  }

  expect ticks_pinned > 4 * 60
}

test "a dry duck that needs the books to lean on is put back after four seconds" {
  var wet = with_duck_by_the_books(4)
  run_for(edit wet, 3)
  var world =
    with_only(streets.all[lantern_square], streets.all[lantern_square].errands[2], wet.bodies[0])
  for _ in 0..239 { step_dry(edit world) }
  expect world.toys[0].is_in_place
  step_dry(edit world)
  expect world.bodies[0] == Body.on_road(:duck, -9)
}

test "a ball that lies still on the wrong roof is put back, even under spray" {
  var world = with_duck_by_the_books(0)
  world.toys[0].errand = streets.all[lantern_square].errands[0]
  world.bodies[0] = standing_at(:bowling_ball, -17, 4.4)
  for _ in 0..239 { world.step() }
  expect world.bodies[0].at.y > 4.4 and world.toys[0].is_wet()
  world.step()
  expect world.bodies[0] == Body.on_road(:bowling_ball, 9)
}

test "water spares no toy that's lying on the wrong roof, or on another toy" {
  kind = each(Kind.all)
  var world = World(Street { ..streets.all[no_parking], errands: [], covered: [1, 2] })
  if each(false, true) {
    world.add(Errand { kind, x: 1, roof: 0 }, standing_at(kind, 8.3, 2.8))
  } else {
    world.add(Errand { kind, x: 1, roof: 1 }, standing_at(kind, 1, 1.9))
    world.add(Errand { kind: :piano, x: 1, roof: none }, Body.on_road(:piano, 1))
  }

  while world.toys[0].stuck_ticks < 240 {
    expect world.tick < 300
    dampen(edit world, 1)
    world.step()
  }

  expect world.toys[0].is_wet() and world.bodies[0] == Body.on_road(kind, world.bodies[0].at.x)
}
