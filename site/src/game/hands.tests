import shading { vec2 }
import ../physics/drop { lifetime }
import ./session { Session, run_for, set_to, shares, worked_at_random }
import ./streets { every_street, puddle_lane }

fn after(take session: Session, moves: [Move]) -> Session {
  for move in moves { session.obey(:move(move)) }
  session
}

pub fn tapped(session: Session, at: Vec2) -> Session {
  after(session, [:press(1, at), :release(1)])
}

fn dragged(session: Session, from: Vec2, by: F32) -> Session {
  after(session, [:press(1, from), :point(1, from + vec2(by, 0)), :release(1)])
}

fn aims(session: Session) -> List<F32> { session.world.fountains.jets.map(jet => jet.aim) }

fn lids(session: Session) -> List<Bool> { session.world.fountains.main.has_lid }

fn settings(session: Session) -> List<Int> {
  session.world.fountains.main.settings.map(it => Int(it))
}

// Its holes are at -5, 0 and 5. No drop has left them yet.
fn dry_street() -> Session { Session(puddle_lane) }

// The keys.

test "the keys choose a jet, lean it and straighten it" {
  session = after(dry_street(), [:choose(1), :choose(-1), :lean(-1), :lean(-1), :toggle(5)])
  expect aims(session) == [0, 0, -0.08]
  expect aims(after(session, [:straighten])) == [0, 0, 0]
}

test "the keys turn the chosen jet's valve, or else the first, and a button turns its own" {
  street = dry_street()
  expect settings(after(street, [:turn_chosen(-1)])) == [3, 4, 4]
  expect settings(after(street, [:choose(1), :choose(1), :turn_chosen(-1)])) == [4, 3, 4]
  expect settings(after(street, [:press(1, vec2(5, 3)), :turn_chosen(-1)])) == [4, 4, 3]
  expect settings(after(street, [:choose(1), :turn(2, -1), :turn_chosen(-1), :turn(5, -1)]))
    == [3, 4, 3]
}

// Taps and drags.

test "a tap covers a jet or takes off a lid, and does nothing far from both" {
  street = dry_street()
  tap: List<Move> = [:press(1, vec2(4.5, 1)), :point(1, vec2(4.6, 1)), :release(1)]
  expect lids(after(street, tap)) == [false, false, true]
  expect lids(after(street, tap + tap)) == [false, false, false]
  expect not lids(tapped(street, vec2(12, 3))).has(true)
  expect not lids(after(street, [:press(1, vec2(5, 3)), :cancel(1), :release(1)])).has(true)
}

test "a shut hole can be covered, uncovered and leaned, and its valve stays shut" {
  covered = tapped(after(dry_street(), [:turn(1, -4)]), vec2(0, 1))
  expect lids(covered) == [false, true, false]
  session = after(tapped(covered, vec2(0, 1)), [:lean(1)])
  expect lids(session) == [false, false, false] and settings(session) == [4, 0, 4]
  expect aims(session) == [0, 0.04, 0]
}

test "a tap high over a shut hole finds no jet there" {
  expect lids(tapped(after(dry_street(), [:turn(1, -3)]), vec2(0, 8))) == [false, true, false]
  expect lids(tapped(after(dry_street(), [:turn(1, -4)]), vec2(0, 8))) == [false, false, false]
}

test "a tap's reach is measured as the pointer lifts, but one on water needs none" {
  shut = after(dry_street(), [:turn(1, -4)])
  press = Move.press(1, vec2(0, 8))
  expect lids(after(dry_street(), [press, :turn(1, -4), :release(1)])) == [false, false, false]
  expect lids(after(shut, [press, :turn(1, 4), :release(1)])) == [false, true, false]

  var wet = dry_street()
  run_for(edit wet, 2)
  expect lids(after(wet, [press, :turn(1, -4), :release(1)])) == [false, true, false]
}

test "a drag that comes back almost to where it began stands the jet upright, and isn't a tap" {
  var session = Session(puddle_lane)
  run_for(edit session, 5)
  far = after(session, [:press(1, vec2(0, 4)), :point(1, vec2(3, 4))])
  expect aims(far)[1] > 0.1

  upright = after(far, [:point(1, vec2(0.2, 4)), :release(1)])
  expect aims(upright) == [0, 0, 0] and not lids(upright).has(true)
  leaning = after(far, [:point(1, vec2(0.35, 4)), :release(1)])
  expect 0 < aims(leaning)[1] < 0.03 and not lids(leaning).has(true)
}

test "two fingers lean two jets at once, and cover neither" {
  session = after(dry_street(), [
    :press(1, vec2(-5, 4)), :press(2, vec2(5, 4)), :point(1, vec2(-8, 4)), :point(2, vec2(6.5, 9)),
    :release(1), :release(2), :point(1, vec2(0, 0)),
  ])
  expect aims(session).map(aim => aim.to_fixed(2)) == ["-0.20", "0.00", "0.10"]
  expect not lids(session).has(true)
}

// Which hole a press takes when there's water in the air.

// Whether a tap at this place covers or uncovers just this hole, and a drag leans and chooses just
// it.
fn works_only(session: Session, at: Vec2, hole: Size) -> Bool {
  leaned = dragged(session, at, if aims(session)[hole] > 0 { -2 } else { 2 })
  moved = List.filled_by(aims(session).size, k => aims(leaned)[k] != aims(session)[k])
  tapped(session, at).world.fountains == after(session, [:toggle(hole)]).world.fountains
    and moved == List.filled_by(moved.size, k => k == hole)
    and leaned.hands.chosen == hole
    and leaned.world.fountains.main == session.world.fountains.main
}

// Follows a drop that has touched nothing back to its hole.
fn source_of(drop: Drop, holes: [F32]) -> Size {
  start = drop.at.x - drop.velocity.x * F32(lifetime - drop.ticks_left) / 60
  holes.find_where(x => (x - start).abs() < 1) else panic("every drop comes from a hole")
}

test "a press anywhere on a jet's arc works just its hole, and so does one on a lid or a cap" {
  set_time_limit(5m)
  session = worked_at_random(each(every_street), each(0..4))
  holes = session.world.street.holes
  for hole, x in holes {
    for at in [vec2(x - 1, 0), vec2(x, 0.35), vec2(x + 1, 0)] {
      expect works_only(session, at, hole)
    }
  }

  arcs = session.world.drops.filter(drop => drop.phase == :jet)
  var tried = 0
  for k in 0..arcs.size by 23 {
    (drop, hole) = (arcs[k], source_of(arcs[k], holes))

    // Where two jets meet, rising water comes before falling, and otherwise either will do.
    is_crossed = arcs.any(
      it => (it.at - drop.at).length() < 0.5
        and source_of(it, holes) != hole
        and (it.velocity.y > 0 or drop.velocity.y <= 0)
    )
    is_by_a_lid = drop.at.y < 1 and holes.any(x => x != holes[hole] and (x - drop.at.x).abs() < 1.5)
    if is_crossed or is_by_a_lid { continue }
    expect works_only(session, drop.at + vec2(0.02, 0), hole)
    tried += 1
  }

  expect tried > 20
}

test "a jet's falling water takes a drag or a tap, and the covered hole beneath it doesn't" {
  var session =
    after(set_to(puddle_lane, [4, 4, 4], lids: [0, 2]), [:choose(1), :choose(1), :lean(5)])
  run_for(edit session, 7)
  water = vec2(10.3, 7)
  leaned = dragged(session, water, -6.8)
  expect aims(leaned)[1] < 0 and aims(leaned)[2] == 0
  expect settings(after(leaned, [:turn_chosen(-1)])) == [4, 3, 4]
  expect shares(tapped(session, water)) == [100, 100, 100]
}

test "a tap on a lid takes it off, even with another jet's water falling on it" {
  var session = after(set_to(puddle_lane, [4, 4, 4], lids: [2]), [:choose(1), :choose(1), :lean(3)])
  run_for(edit session, 7)
  lid = vec2(each(4.1, 5, 5.9), 0.1)
  expect session.world.drops.any(drop => (drop.at - lid).length() < 0.5)
  expect shares(tapped(session, lid)) == [100, 100, 100]
}

test "the spray off a toy works its own jet, wherever that's out of reach of the other holes" {
  var session = after(set_to(puddle_lane, [4, 4, 4], lids: [0, 1]), [
    :choose(1), :choose(-1), :lean(each(-2, 0, 2)),
  ])
  run_for(edit session, 6)
  spray = session.world.drops.filter(drop => drop.phase == :spray and drop.at.y > 7)
  expect spray.size > 100
  for k in 0..spray.size by 17 { expect works_only(session, spray[k].at, 2) }
}

test "spray takes no press from a lid or a jet that's within reach" {
  var session = set_to(puddle_lane, [4, 4, 4], lids: [1])
  run_for(edit session, 6)
  for (hole, x, top) in [(1, F32(0), F32(3)), (0, -5, 8), (2, 5, 8)] {
    spray = session.world.drops.filter(drop => (drop.at.x - x).abs() < 1.3 and drop.at.y < top)
    expect spray.any(drop => drop.phase == :spray)
    for k in 0..spray.size by 5 { expect works_only(session, spray[k].at, hole) }
  }
}

test "water that's still in the air takes no tap once its hole has no jet" {
  var session = after(set_to(puddle_lane, [4, 4, 4], lids: [2]), [:choose(1), :choose(1), :lean(3)])
  run_for(edit session, 7)
  water = vec2(4.5, 8)
  expect works_only(session, water, 1)
  session.obey(:move(each(:toggle(1), :turn(1, -4))))
  expect tapped(session, water).world.fountains == session.world.fountains
}
