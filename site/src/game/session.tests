import random
import shading { Vec2, vec2 }
import ./streets {
  bin_day, duck_crossing, every_street, lantern_square, moving_day, no_parking, playground,
  puddle_lane, relay_road, rush_hour,
}

// A street with its valves at these settings, and with lids put on these holes.
pub fn set_to(street: Size, settings: [Int], lids: [Size] = []) -> Session {
  var session = Session(street)
  for hole, setting in settings { session.obey(:move(:turn(hole, setting - 4))) }
  for hole in lids { session.obey(:move(:toggle(hole))) }
  session
}

fn shut(edit session: Session, hole: Size) {
  for _ in 0..4 { session.obey(:move(:turn(hole, -1))) }
}

pub fn run_for(edit session: Session, seconds: Int) {
  for _ in 0..seconds * 60 { session.step() }
}

// Each hole's average share, in tenths of a drop.
pub fn shares(session: Session) -> List<Int> {
  session.status().holes.map(hole => hole.mean_tenths)
}

test "the clock waits for the first move, and a restart clears it" {
  var session = Session(relay_road)
  session.obey(:move(:point(1, vec2(0, 0))))
  run_for(edit session, 2)
  session.obey(:move(:toggle(0)))
  run_for(edit session, 3)
  expect session.status().seconds == 3
  session.obey(:restart)
  expect session.status() == Session(relay_road).status()
}

test "a toy goes through each stage, and then the plumber goes on to the next street" {
  var session = Session(puddle_lane), stages = List<Stage>()
  session.obey(:toggle_plumber)
  for _ in 0..23 * 60 {
    session.step()
    stage = session.status().parcels[0].stage
    if stages.last() != stage { stages.push(stage) }
  }

  expect stages[0] == :waiting and stages[stages.size - 2..] == [:settling, :delivered]
  expect session.status().is_finished and session.status().seconds < 22
  run_for(edit session, 5)
  expect session.status().street == relay_road and session.status().is_watching
}

test "a move takes over from the plumber, but the help isn't forgotten" {
  var session = Session(puddle_lane)
  session.obey(:toggle_plumber)
  session.obey(:move(:lean(1)))
  expect not session.status().is_watching and session.status().was_helped
}

test "a turn starts the clock and takes over from the plumber, even past a valve's end" {
  turn: Move = each(:turn(2, -1), :turn(2, 1), :turn_chosen(-1), :turn_chosen(1))
  var session = Session(puddle_lane)
  session.obey(:move(turn))
  run_for(edit session, 1)
  expect session.status().seconds == 1

  session.obey(:toggle_plumber)
  session.obey(:move(turn))
  expect not session.status().is_watching
}

fn settles_at(take session: Session, meters: F32) -> Bool {
  run_for(edit session, 5)
  (session.world.fountains.head - meters).abs() < 0.001
}

test "the jets settle at the height that the uncovered settings add up to" {
  expect settles_at(set_to(relay_road, [4, 2, 4, 4, 4]), 6.75)
    and settles_at(set_to(puddle_lane, [2, 4, 4], lids: [1, 2]), 15)
  expect settles_at(set_to(puddle_lane, [2, 2, 2]), 13.5)
    and settles_at(set_to(puddle_lane, [4, 4, 4]), 9.5)
  expect settles_at(set_to(no_parking, [4, 4, 1], lids: [0]), 14.25)
}

test "a shut valve counts as nothing in the pressure" {
  expect settles_at(set_to(puddle_lane, [0, 4, 4]), 12)
  expect settles_at(set_to(relay_road, [4, 0, 4, 2, 4]), 8.5)
}

test "the car rides high with a narrow jet waiting beside it" {
  var session = Session(no_parking)
  run_for(edit session, 3)
  for move in [Move.toggle(0), :turn(2, -3)] { session.obey(:move(move)) }
  run_for(edit session, 4)
  for _ in 0..10 * 60 {
    session.step()
    expect session.world.bodies[0].at.y > 5
  }
}

test "the car can be passed to the narrow jet, as No Parking's hint says" {
  var session = set_to(no_parking, [4, 4, 1], lids: [0])
  run_for(edit session, each(4, 5, 6))
  session.world.fountains.aim(1, 0.3)
  while session.world.bodies[0].at.x < 0 {
    session.step()
    expect session.world.bodies[0].at.y > 4
  }

  session.obey(:move(:toggle(1)))
  run_for(edit session, 5)
  expect session.world.bodies[0].at.y > 5 and (session.world.bodies[0].at.x - 1).abs() < 1.5
}

test "in Rush Hour the plumber flies both toys at once, on unequal jets, and delivers them" {
  var session = Session(rush_hour), together = 0, longest = 0
  run_for(edit session, each(0, 3, 10))
  session.obey(:toggle_plumber)
  while not session.status().is_finished {
    expect session.status().seconds < 45
    session.step()
    are_flying = session.world.bodies.all(body => body.at.y > 5)
      and session.world.toys.all(toy => toy.drops_touching > 0)
    is_shared = shares(session) == [60, 0, 240]
    together = if are_flying and is_shared { together + 1 } else { 0 }
    longest = max(longest, together)
  }

  expect longest >= 3 * 60
}

test "Rush Hour's hint does put both toys in the air, higher than their roofs" {
  var session = set_to(rush_hour, [1, 4, 4], lids: [1])
  run_for(edit session, 4)
  for _ in 0..10 * 60 {
    session.step()
    expect session.world.bodies.all(body => body.at.y > 5.5)
  }
}

fn first_stage(session: Session) -> Stage { session.status().parcels[0].stage }

test "a toy needs more water after two seconds in a jet, until it lifts or is out of the jet" {
  var session = Session(no_parking)
  for _ in 0..119 { session.step() }
  expect first_stage(session) == :waiting
  for _ in 0..3 { session.step() }
  expect first_stage(session) == :unlifted

  var lifted = copy session
  for hole in [0, 2] { lifted.obey(:move(:toggle(hole))) }
  while lifted.world.bodies[0].at.y < 1.5 { lifted.step() }
  expect first_stage(lifted) == :waiting

  // The wait starts again once it's back in the jet.
  for _ in 0..2 {
    session.obey(:move(:toggle(1)))
    for _ in 0..100 {
      session.step()
      expect first_stage(session) == :waiting
    }
  }

  run_for(edit session, 1)
  expect first_stage(session) == :unlifted
}

test "a ball that only hops in a narrow jet goes on needing more water, and one that rides doesn't" {
  var session = set_to(puddle_lane, [1, 4, 4])
  run_for(edit session, 3)
  for _ in 0..10 * 60 {
    session.step()
    expect session.status().parcels.map(parcel => parcel.stage) == [:waiting, :unlifted]
  }
}

test "a toy on a lid or a shut hole doesn't need more water, even with another jet raining on it" {
  var session = Session(no_parking)
  if each(false, true) { shut(edit session, 1) } else { session.obey(:move(:toggle(1))) }
  session.world.fountains.aim(0, 0.1)
  for _ in 0..8 * 60 {
    session.step()
    expect first_stage(session) == :waiting
  }

  expect session.world.toys[0].is_wet()
}

test "toys can be dropped only into the playground, which holds ten and is never finished" {
  var street = Session(puddle_lane), session = Session(playground)
  street.obey(:drop_in(:car))
  expect street.world.bodies.size == 2

  for kind in Kind.all[..] + Kind.all { session.obey(:drop_in(kind)) }
  run_for(edit session, 20)
  expect session.world.bodies.size == 10 and not session.status().is_finished
  expect session.world.bodies.all(body => body.at.x.abs() < 18 and 0.4 < body.at.y < 12)

  session.obey(:toggle_plumber)
  expect session.status().street == puddle_lane and session.status().is_watching
}

test "once the playground is full, each new toy takes the oldest away" {
  var session = Session(playground)
  for count in 1..=8 {
    session.obey(:drop_in(:football))
    run_for(edit session, 1)
    first_toys: List<Kind> = match count {
      1..=6 => [:duck, :car, :beach_ball, :green_bin]
      7 => [:car, :beach_ball, :green_bin]
      else => [:beach_ball, :green_bin]
    }

    kinds = first_toys + List.filled(count, Kind.football)
    expect session.world.bodies.map(body => body.kind) == kinds
    expect session.world.toys.map(toy => toy.errand.kind) == kinds
  }
}

test "the toy box drops nothing over a shut hole, whenever it's asked" {
  var session = Session(playground)
  for hole in [0, 2] { shut(edit session, hole) }
  expect shares(session) == [0, 0, 0, 0, 300, 0]
  for _ in 0..each(0..6) { session.step() }
  for count in 5..=7 {
    session.obey(:drop_in(:football))
    expect session.world.bodies.size == count and session.world.bodies[count - 1].at.x == 6.6
    run_for(edit session, 1)
  }
}

test "a duck that a jet holds against a wall isn't called stuck, and comes off it with no jump" {
  set_time_limit(120s)
  var session = Session(duck_crossing), ticks_on_wall = 0
  for _ in 0..each(480, 479, 660, 720) { session.step() }
  for _ in 0..13 { session.obey(:move(:lean(-1))) }
  for tick in 0..65 * 60 {
    if tick == 60 * 60 { session.obey(:move(:straighten)) }
    before = copy session.world.bodies[0].at
    session.step()
    at = session.world.bodies[0].at
    expect first_stage(session) != :stuck and (at - before).length() < 0.5
    if at.x < -10.5 and at.y > 2.5 { ticks_on_wall += 1 }
  }

  expect ticks_on_wall > 10 * 60 and session.world.bodies[0].at.x > -10
}

test "a plumber who gets nowhere starts the street again" {
  set_time_limit(120s)
  var session = Session(puddle_lane)
  session.obey(:toggle_plumber)
  for _ in 0..102 {
    session.world = World(streets.all[puddle_lane])
    run_for(edit session, 1)
  }

  expect session.status().seconds == 1 and session.status().is_watching
}

test "a street stays finished, with its clock stopped, even once a toy no longer counts" {
  var session = Session(puddle_lane)
  session.obey(:toggle_plumber)
  while not session.status().is_finished {
    expect not session.world.is_finished()
    session.step()
  }

  finished = session.status()
  expect finished.parcels.all(parcel => parcel.stage == :delivered)
  session.obey(:toggle_plumber)
  session.world = World(streets.all[puddle_lane])
  run_for(edit session, 6)
  expect session.status().parcels.all(parcel => parcel.stage == :waiting)
  expect session.status().is_finished and session.status().seconds == finished.seconds
}

test "letting go of a pointer that held no jet doesn't start the clock, or stop the plumber" {
  stray: Move = each(:release(1), :cancel(1))
  var session = Session(puddle_lane)
  session.obey(:move(:press(1, vec2(0, 3))))
  session.obey(:restart)
  session.obey(:move(stray))
  run_for(edit session, 1)
  expect session.status().seconds == 0

  session.obey(:toggle_plumber)
  session.obey(:move(stray))
  expect session.status().is_watching
}

// Anything that the page can send, including a key that was meant for a street with more holes.
// `fingerprint_with_valves`, in recordings.tests, was recorded with just these throws of the dice,
// so any edit here spoils it. To try a new order at random, write another function that calls this.
pub fn any_order(edit dice: random.Rng) -> Order {
  (id, way) = (dice.below(3), dice.below(2) * 2 - 1)
  at = vec2(F32(dice.float()) * 120 - 60, F32(dice.float()) * 80 - 20)
  match dice.below(76) {
    0 => :open(dice.below(streets.all.size))
    1 => :restart
    2..=4 => :toggle_plumber
    5..=14 => :drop_in(Kind.all[dice.below(Kind.all.size)])
    15..=22 => :move(:press(id, at))
    23..=30 => :move(:point(id, at))
    31..=36 => :move(:release(id))
    37..=38 => :move(:cancel(id))
    39..=48 => :move(:toggle(dice.below(6)))
    49..=52 => :move(:choose(way))
    53..=58 => :move(:lean(way))
    59..=68 => :move(:turn(dice.below(6), way))
    69..=74 => :move(:turn_chosen(way))
    else => :move(:straighten)
  }
}

test "whatever the page sends, the session goes on, with its toys in the street" {
  set_time_limit(120s)
  street = each(every_street)
  var session = Session(street), dice = random.new(u64(street))
  for _ in 0..300 {
    session.obey(any_order(edit dice))
    for _ in 0..dice.below(12) { session.step() }
    status = session.status()
    expect status.holes.sum(hole => hole.mean_tenths) == 300
    expect status.holes.all(
      hole => (hole.mean_tenths > 0) == (not hole.has_lid and hole.setting > 0)
    )
    expect session.world.bodies.all(body => body.at.x.abs() < 18 and 0 < body.at.y < 100)
    if status.is_watching and not status.is_finished { expect status.was_helped }
  }
}

// A street whose holes have been worked at random, and whose last jet to be leaned may still be
// swinging. `fingerprint_of_dry_taps`, in recordings.tests, was recorded on just these streets, so
// any edit here spoils it.
pub fn worked_at_random(street: Size, seed: Int) -> Session {
  var session = Session(street), dice = random.new(u64(seed * 10 + street))
  for ticks in [240, dice.below(120)] {
    for hole in 0..session.world.street.holes.size {
      if ticks == 240 and dice.below(3) == 0 { session.obey(:move(:toggle(hole))) }
      if ticks == 240 { session.obey(:move(:turn(hole, dice.below(9) - 4))) }
      if dice.below(3) > 0 { session.world.fountains.aim(hole, F32(dice.float()) - 0.5) }
    }

    for _ in 0..ticks { session.step() }
  }

  session
}
