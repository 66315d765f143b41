import random
import shading { Vec2, vec2 }
import ../physics/drop { Drop, lifetime }
import ./streets {
  bin_day, duck_crossing, every_street, lantern_square, moving_day, no_parking, playground,
  puddle_lane, relay_road, rush_hour,
}

fn run_for(edit session: Session, seconds: Int) {
  for _ in 0..seconds * 60 { session.step() }
}

test "the clock waits for the first move, and a restart clears it" {
  var session = Session(relay_road)
  session.obey(:move(:point(1, vec2(0, 0))))
  run_for(edit session, 2)
  session.obey(:move(:toggle(0)))
  run_for(edit session, 3)
  expect session.status().seconds == 3
  session.obey(:restart)
  expect session.status() == Session(relay_road).status()
}

test "a toy goes through each stage, and then the plumber goes on to the next street" {
  var session = Session(puddle_lane), stages = List<Stage>()
  session.obey(:toggle_plumber)
  for _ in 0..23 * 60 {
    session.step()
    stage = session.status().parcels[0].stage
    if stages.last() != stage { stages.push(stage) }
  }

  expect stages[0] == :waiting and stages[stages.size - 2..] == [:settling, :delivered]
  expect session.status().is_finished and session.status().seconds < 22
  run_for(edit session, 5)
  expect session.status().street == relay_road and session.status().is_watching
}

test "a move takes over from the plumber, but the help isn't forgotten" {
  var session = Session(puddle_lane)
  session.obey(:toggle_plumber)
  session.obey(:move(:lean(1)))
  expect not session.status().is_watching and session.status().was_helped
}

test "a turn starts the clock and takes over from the plumber, even past a valve's end" {
  turn: Move = each(:turn(2, -1), :turn(2, 1), :turn_chosen(-1), :turn_chosen(1))
  var session = Session(puddle_lane)
  session.obey(:move(turn))
  run_for(edit session, 1)
  expect session.status().seconds == 1

  session.obey(:toggle_plumber)
  session.obey(:move(turn))
  expect not session.status().is_watching
}

// Opens a street and turns its valves to these settings, where 0 stands for a lid.
fn set_to(street: Size, outlets: [Int]) -> Session {
  var session = Session(street)
  for hole, outlet in outlets {
    session.obey(:move(if outlet == 0 { :toggle(hole) } else { :turn(hole, outlet - 4) }))
  }

  session
}

fn settles_at(take session: Session, meters: F32) -> Bool {
  run_for(edit session, 5)
  (session.world.fountains.head - meters).abs() < 0.001
}

test "the jets settle at the height that the uncovered settings add up to" {
  expect settles_at(set_to(relay_road, [4, 2, 4, 4, 4]), 6.75)
    and settles_at(set_to(puddle_lane, [2, 0, 0]), 15)
  expect settles_at(set_to(puddle_lane, [2, 2, 2]), 13.5)
    and settles_at(set_to(puddle_lane, [4, 4, 4]), 9.5)
  expect settles_at(set_to(no_parking, [0, 4, 1]), 14.25)
}

fn shut(edit session: Session, hole: Size) {
  for _ in 0..4 { session.obey(:move(:turn(hole, -1))) }
}

test "a shut valve counts as nothing in the pressure" {
  var three_holes = Session(puddle_lane), five_holes = set_to(relay_road, [4, 4, 4, 2, 4])
  shut(edit three_holes, 0)
  shut(edit five_holes, 1)
  expect settles_at(three_holes, 12) and settles_at(five_holes, 8.5)
}

test "the car rides high with a narrow jet waiting beside it" {
  var session = Session(no_parking)
  run_for(edit session, 3)
  for move in [Move.toggle(0), :turn(2, -3)] { session.obey(:move(move)) }
  run_for(edit session, 4)
  for _ in 0..10 * 60 {
    session.step()
    expect session.world.bodies[0].at.y > 5
  }
}

test "the car can be passed to the narrow jet, as No Parking's hint says" {
  var session = set_to(no_parking, [0, 4, 1])
  run_for(edit session, each(4, 5, 6))
  session.world.fountains.aim(1, 0.3)
  while session.world.bodies[0].at.x < 0 {
    session.step()
    expect session.world.bodies[0].at.y > 4
  }

  session.obey(:move(:toggle(1)))
  run_for(edit session, 5)
  expect session.world.bodies[0].at.y > 5 and (session.world.bodies[0].at.x - 1).abs() < 1.5
}

test "in Rush Hour the plumber flies both toys at once, on unequal jets, and delivers them" {
  var session = Session(rush_hour), together = 0, longest = 0
  run_for(edit session, each(0, 3, 10))
  session.obey(:toggle_plumber)
  while not session.status().is_finished {
    expect session.status().seconds < 45
    session.step()
    are_flying = session.world.bodies.all(body => body.at.y > 5)
      and session.world.toys.all(toy => toy.drops_touching > 0)
    is_shared = session.status().holes.map(hole => hole.mean_tenths) == [60, 0, 240]
    together = if are_flying and is_shared { together + 1 } else { 0 }
    longest = max(longest, together)
  }

  expect longest >= 3 * 60
}

test "Rush Hour's hint does put both toys in the air, higher than their roofs" {
  var session = set_to(rush_hour, [1, 0, 4])
  run_for(edit session, 4)
  for _ in 0..10 * 60 {
    session.step()
    expect session.world.bodies.all(body => body.at.y > 5.5)
  }
}

fn first_stage(session: Session) -> Stage { session.status().parcels[0].stage }

test "a toy needs more water after two seconds in a jet, until it lifts or is out of the jet" {
  var session = Session(no_parking)
  for _ in 0..119 { session.step() }
  expect first_stage(session) == :waiting
  for _ in 0..3 { session.step() }
  expect first_stage(session) == :unlifted

  var lifted = copy session
  for hole in [0, 2] { lifted.obey(:move(:toggle(hole))) }
  while lifted.world.bodies[0].at.y < 1.5 { lifted.step() }
  expect first_stage(lifted) == :waiting

  // The wait starts again once it's back in the jet.
  for _ in 0..2 {
    session.obey(:move(:toggle(1)))
    for _ in 0..100 {
      session.step()
      expect first_stage(session) == :waiting
    }
  }

  run_for(edit session, 1)
  expect first_stage(session) == :unlifted
}

test "a ball that only hops in a narrow jet goes on needing more water, and one that rides doesn't" {
  var session = set_to(puddle_lane, [1, 4, 4])
  run_for(edit session, 3)
  for _ in 0..10 * 60 {
    session.step()
    expect session.status().parcels.map(parcel => parcel.stage) == [:waiting, :unlifted]
  }
}

test "a toy on a lid or a shut hole doesn't need more water, even with another jet raining on it" {
  var session = Session(no_parking)
  if each(false, true) { shut(edit session, 1) } else { session.obey(:move(:toggle(1))) }
  session.world.fountains.aim(0, 0.1)
  for _ in 0..8 * 60 {
    session.step()
    expect first_stage(session) == :waiting
  }

  expect session.world.toys[0].is_wet()
}

test "toys can be dropped only into the playground, which holds ten and is never finished" {
  var street = Session(puddle_lane), session = Session(playground)
  street.obey(:drop_in(:car))
  expect street.world.bodies.size == 2

  for kind in Kind.all[..] + Kind.all { session.obey(:drop_in(kind)) }
  run_for(edit session, 20)
  expect session.world.bodies.size == 10 and not session.status().is_finished
  expect session.world.bodies.all(body => body.at.x.abs() < 18 and 0.4 < body.at.y < 12)

  session.obey(:toggle_plumber)
  expect session.status().street == puddle_lane and session.status().is_watching
}

test "the toy box drops nothing over a shut hole, whenever it's asked" {
  var session = Session(playground)
  for hole in [0, 2] { shut(edit session, hole) }
  expect session.status().holes.map(hole => hole.mean_tenths) == [0, 0, 0, 0, 300, 0]
  for _ in 0..each(0..6) { session.step() }
  for count in 5..=7 {
    session.obey(:drop_in(:football))
    expect session.world.bodies.size == count and session.world.bodies[count - 1].at.x == 6.6
    run_for(edit session, 1)
  }
}

test "the player is told why a toy on a roof doesn't count yet" {
  toy = Session(puddle_lane).world.toys[0]
  expect stage_of(Toy { ..toy, stranded_ticks: 100 }) == :stranded
  expect stage_of(Toy { ..toy, is_in_place: true, dry_ticks: 5 }) == :splashed
}

test "a plumber who gets nowhere starts the street again" {
  set_time_limit(120s)
  var session = Session(puddle_lane)
  session.obey(:toggle_plumber)
  for _ in 0..102 {
    session.world = World(streets.all[puddle_lane])
    run_for(edit session, 1)
  }

  expect session.status().seconds == 1 and session.status().is_watching
}

test "a street stays finished, with its clock stopped, even once a toy no longer counts" {
  var session = Session(puddle_lane)
  session.obey(:toggle_plumber)
  while not session.status().is_finished {
    expect not session.world.is_finished()
    session.step()
  }

  finished = session.status()
  expect finished.parcels.all(parcel => parcel.stage == :delivered)
  session.obey(:toggle_plumber)
  session.world = World(streets.all[puddle_lane])
  run_for(edit session, 6)
  expect session.status().parcels.all(parcel => parcel.stage == :waiting)
  expect session.status().is_finished and session.status().seconds == finished.seconds
}

test "letting go of a pointer that held no jet doesn't start the clock, or stop the plumber" {
  stray: Move = each(:release(1), :cancel(1))
  var session = Session(puddle_lane)
  session.obey(:move(:press(1, vec2(0, 3))))
  session.obey(:restart)
  session.obey(:move(stray))
  run_for(edit session, 1)
  expect session.status().seconds == 0

  session.obey(:toggle_plumber)
  session.obey(:move(stray))
  expect session.status().is_watching
}

// Anything that the page can send, including a key that was meant for a street with more holes.
// `fingerprint_with_valves`, in recordings.tests, was recorded with just these throws of the dice,
// so any edit here spoils it. To try a new order at random, write another function that calls this.
pub fn any_order(edit dice: random.Rng) -> Order {
  (id, way) = (dice.below(3), dice.below(2) * 2 - 1)
  at = vec2(F32(dice.float()) * 120 - 60, F32(dice.float()) * 80 - 20)
  match dice.below(76) {
    0 => :open(dice.below(streets.all.size))
    1 => :restart
    2..=4 => :toggle_plumber
    5..=14 => :drop_in(Kind.all[dice.below(Kind.all.size)])
    15..=22 => :move(:press(id, at))
    23..=30 => :move(:point(id, at))
    31..=36 => :move(:release(id))
    37..=38 => :move(:cancel(id))
    39..=48 => :move(:toggle(dice.below(6)))
    49..=52 => :move(:choose(way))
    53..=58 => :move(:lean(way))
    59..=68 => :move(:turn(dice.below(6), way))
    69..=74 => :move(:turn_chosen(way))
    else => :move(:straighten)
  }
}

test "whatever the page sends, the session goes on, with its toys in the street" {
  set_time_limit(120s)
  street = each(every_street)
  var session = Session(street), dice = random.new(u64(street))
  for _ in 0..300 {
    session.obey(any_order(edit dice))
    for _ in 0..dice.below(12) { session.step() }
    status = session.status()
    expect status.holes.sum(hole => hole.mean_tenths) == 300
    expect status.holes.all(hole => (hole.mean_tenths > 0) == (hole.is_open and hole.setting > 0))
    expect session.world.bodies.all(body => body.at.x.abs() < 18 and 0 < body.at.y < 100)
    if status.is_watching and not status.is_finished { expect status.was_helped }
  }
}

test "a duck that a jet holds against a wall isn't called stuck, and comes off it with no jump" {
  set_time_limit(120s)
  var session = Session(duck_crossing), ticks_on_wall = 0
  for _ in 0..each(480, 479, 660, 720) { session.step() }
  for _ in 0..13 { session.obey(:move(:lean(-1))) }
  for tick in 0..65 * 60 {
    if tick == 60 * 60 { session.obey(:move(:straighten)) }
    before = copy session.world.bodies[0].at
    session.step()
    at = session.world.bodies[0].at
    expect first_stage(session) != :stranded and (at - before).length() < 0.5
    if at.x < -10.5 and at.y > 2.5 { ticks_on_wall += 1 }
  }

  expect ticks_on_wall > 10 * 60 and session.world.bodies[0].at.x > -10
}

fn after(take session: Session, moves: [Move]) -> Session {
  for move in moves { session.obey(:move(move)) }
  session
}

pub fn tapped(session: Session, at: Vec2) -> Session {
  after(session, [:press(1, at), :release(1)])
}

fn dragged(session: Session, from: Vec2, by: F32) -> Session {
  after(session, [:press(1, from), :point(1, from + vec2(by, 0)), :release(1)])
}

fn shares(session: Session) -> List<Int> { session.status().holes.map(hole => hole.mean_tenths) }

fn aims(session: Session) -> List<F32> { session.world.fountains.jets.map(jet => jet.aim) }

test "a jet's falling water takes a drag or a tap, and the covered hole beneath it doesn't" {
  var session = after(set_to(puddle_lane, [0, 4, 0]), [:choose(1), :choose(1), :lean(5)])
  run_for(edit session, 7)
  water = vec2(10.3, 7)
  leaned = dragged(session, water, -6.8)
  expect aims(leaned)[1] < 0 and aims(leaned)[2] == 0
  expect after(leaned, [:turn_chosen(-1)]).world.fountains.main.settings == [4, 3, 4]
  expect shares(tapped(session, water)) == [100, 100, 100]
}

test "a tap on a lid opens it, even with another jet's water falling on it" {
  var session = after(set_to(puddle_lane, [4, 4, 0]), [:choose(1), :choose(1), :lean(3)])
  run_for(edit session, 7)
  lid = vec2(each(4.1, 5, 5.9), 0.1)
  expect session.world.drops.any(drop => (drop.at - lid).length() < 0.5)
  expect shares(tapped(session, lid)) == [100, 100, 100]
}

// A street whose holes have been worked at random, and whose last jet to be leaned may still be
// swinging. `fingerprint_of_dry_taps`, in recordings.tests, was recorded on just these streets, so
// any edit here spoils it.
pub fn worked_at_random(street: Size, seed: Int) -> Session {
  var session = Session(street), dice = random.new(u64(seed * 10 + street))
  for ticks in [240, dice.below(120)] {
    for hole in 0..session.world.street.holes.size {
      if ticks == 240 and dice.below(3) == 0 { session.obey(:move(:toggle(hole))) }
      if ticks == 240 { session.obey(:move(:turn(hole, dice.below(9) - 4))) }
      if dice.below(3) > 0 { session.world.fountains.aim(hole, F32(dice.float()) - 0.5) }
    }

    for _ in 0..ticks { session.step() }
  }

  session
}

// Whether a tap at this place covers or opens just this hole, and a drag leans and chooses just it.
fn works_only(session: Session, at: Vec2, hole: Size) -> Bool {
  leaned = dragged(session, at, if aims(session)[hole] > 0 { -2 } else { 2 })
  moved = List.filled_by(aims(session).size, k => aims(leaned)[k] != aims(session)[k])
  tapped(session, at).world.fountains == after(session, [:toggle(hole)]).world.fountains
    and moved == List.filled_by(moved.size, k => k == hole)
    and leaned.hands.chosen == hole
    and leaned.world.fountains.main == session.world.fountains.main
}

// Follows a drop that has touched nothing back to its hole.
fn source_of(drop: Drop, holes: [F32]) -> Size {
  start = drop.at.x - drop.velocity.x * F32(lifetime - drop.ticks_left) / 60
  holes.find_where(x => (x - start).abs() < 1) else panic("every drop comes from a hole")
}

test "a press anywhere on a jet's arc works just its hole, and so does one on a lid or a cap" {
  set_time_limit(5m)
  session = worked_at_random(each(every_street), each(0..4))
  holes = session.world.street.holes
  for hole, x in holes {
    for at in [vec2(x - 1, 0), vec2(x, 0.35), vec2(x + 1, 0)] {
      expect works_only(session, at, hole)
    }
  }

  arcs = session.world.drops.filter(drop => drop.phase == :jet)
  var tried = 0
  for k in 0..arcs.size by 23 {
    (drop, hole) = (arcs[k], source_of(arcs[k], holes))

    // Where two jets meet, rising water comes before falling, and otherwise either will do.
    is_crossed = arcs.any(
      it => (it.at - drop.at).length() < 0.5
        and source_of(it, holes) != hole
        and (it.velocity.y > 0 or drop.velocity.y <= 0)
    )
    is_by_a_lid = drop.at.y < 1 and holes.any(x => x != holes[hole] and (x - drop.at.x).abs() < 1.5)
    if is_crossed or is_by_a_lid { continue }
    expect works_only(session, drop.at + vec2(0.02, 0), hole)
    tried += 1
  }

  expect tried > 20
}

test "the spray off a toy works its own jet, wherever that's out of reach of the other holes" {
  var session =
    after(set_to(puddle_lane, [0, 0, 4]), [:choose(1), :choose(-1), :lean(each(-2, 0, 2))])
  run_for(edit session, 6)
  spray = session.world.drops.filter(drop => drop.phase == :spray and drop.at.y > 7)
  expect spray.size > 100
  for k in 0..spray.size by 17 { expect works_only(session, spray[k].at, 2) }
}

test "spray takes no press from a lid or a jet that's within reach" {
  var session = set_to(puddle_lane, [4, 0, 4])
  run_for(edit session, 6)
  for (hole, x, top) in [(1, F32(0), F32(3)), (0, -5, 8), (2, 5, 8)] {
    spray = session.world.drops.filter(drop => (drop.at.x - x).abs() < 1.3 and drop.at.y < top)
    expect spray.any(drop => drop.phase == :spray)
    for k in 0..spray.size by 5 { expect works_only(session, spray[k].at, hole) }
  }
}

test "water that's still in the air takes no tap once its hole has no jet" {
  var session = after(set_to(puddle_lane, [4, 4, 0]), [:choose(1), :choose(1), :lean(3)])
  run_for(edit session, 7)
  water = vec2(4.5, 8)
  expect works_only(session, water, 1)
  session.obey(:move(each(:toggle(1), :turn(1, -4))))
  expect tapped(session, water).world.fountains == session.world.fountains
}
