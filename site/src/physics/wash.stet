// What drops do to the toys that they touch. This is the only way that water lifts anything.
//
// Nothing here pulls a toy toward a jet. A drop that strikes a toy runs around it, and leaves bent
// toward the far side. The toy gets the opposite of every change in the drop's momentum, so it's
// drawn toward the side that the most water passes.
import shading { Vec2, fract, mix }
import ./block { side_of }
import ./body { Body }
import ./drop { Drop, radius }

// The part of its speed over a toy that a drop loses in a tick.
const drag: F32 = 0.008

// A drop that's slower than this drips off.
const dripping_speed: F32 = 1.0

spec fn touches(drop: Drop, body: Body) -> Bool { body.gap_to(drop.at).distance < 0.2 }

// To save time, a drop that isn't this near is never measured.
spec fn is_near(drop: Drop, body: Body) -> Bool {
  (drop.at - body.at).length_squared() <= (body.reach + 0.2).powi(2)
}

// The toy gets just the momentum that the drop lost, less any that it regained. A drop's mass is 1.
spec fn keeps_momentum(body: Body, drop: Drop, body_after: Body, drop_after: Drop) -> Bool {
  (mass, after) = (body.kind.mass, (body_after.velocity, drop_after.velocity))
  any lost: Vec2 {
    (shoved, slowed) = (body.velocity + lost / mass, drop.velocity - lost)
    identical(after, (shoved, slowed)) or any regained: Vec2 {
      identical(after, (shoved - regained / mass, slowed + regained))
    }
  }
}

// What `wash` leaves and returns.
spec data Washed { body: Body, drops: [Drop], touching: Int }

spec fn washed(body: Body, drops: [Drop]) -> Washed {
  var shoved = body, left = drops
  touching = wash(edit shoved, edit left)
  Washed { body: shoved, drops: left, touching }
}

// The drops as they are once the first `count` bodies have had their turns.
spec fn water_after(count: Size, bodies: [Body], drops: [Drop]) -> [Drop] {
  require count <= bodies.size and drops.size <= Size.max_items()
  claim result.size == drops.size

  if count == 0 { return drops }
  washed(bodies[count - 1], water_after(count - 1, bodies, drops)).drops
}

// Washes each body once, in turn, and returns how many drops touched each.
pub fn wash_all(edit bodies: [Body], edit drops: [Drop]) -> List<Size> {
  claim result.size == bodies.size
  claim every k, body in old bodies {
    turn = washed(body, water_after(k, old bodies, old drops))
    identical(bodies[k], turn.body) and result[k] == turn.touching
  }

  claim every k, body in old bodies { result[k] > 0 or identical(bodies[k], body) }

  var touching = List<Size>()
  for next in 0..bodies.size {
    invariant touching.size == next
    invariant identical(drops, water_after(next, old bodies, old drops))
    invariant every k in next..bodies.size { identical(bodies[k], (old bodies)[k]) }
    invariant every k in 0..next { touching[k] > 0 or identical(bodies[k], (old bodies)[k]) }
    invariant every k in 0..next {
      turn = washed((old bodies)[k], water_after(k, old bodies, old drops))
      identical(bodies[k], turn.body) and touching[k] == turn.touching
    }

    touching.push(wash(edit bodies[next], edit drops))
  }

  touching
}

// Lets each drop that touches the body shove it, and returns how many did.
pub fn wash(edit body: Body, edit drops: [Drop]) -> Size {
  claim if every drop in old drops { not touches(drop, old body) } { result == 0 }
  claim if any drop in old drops { is_near(drop, old body) and touches(drop, old body) } {
    result > 0
  }

  claim if result == 0 { identical(body, old body) }
  claim identical(body, Body { ..old body, velocity: body.velocity, spin: body.spin })

  var touching = 0
  for k in 0..drops.size {
    if meet(edit body, edit drops[k]) { touching += 1 }
  }

  touching
}

fn meet(edit body: Body, edit drop: Drop) -> Bool {
  claim if result {
    touches(old drop, old body) and keeps_momentum(old body, old drop, body, drop)
  } else {
    identical(body, old body) and identical(drop, old drop)
  }

  if (drop.at - body.at).length_squared() > (body.reach + radius).powi(2) { return false }
  gap = body.gap_to(drop.at)
  if not (gap.distance < radius) { return false }

  if gap.distance < 0 or drop.phase == :slipping { drop.at -= gap.normal * gap.distance }
  strike(edit body, edit drop, gap.normal)
  true
}

// The surface holds on to a drop that clings, throws off one that doesn't, and drags on both.
fn strike(edit body: Body, edit drop: Drop, normal: Vec2) {
  arriving = drop.velocity - body.velocity_at(drop.at)
  if drop.phase == :jet { drop.stream = arriving.normalize_or_zero() }
  clings = drop.phase != :spray
    and arriving.length() > dripping_speed
    and not has_come_around(drop, arriving, normal, body.kind.curl)
  if clings { drop.phase = :clinging } else { drop.break_up() }

  // Water that has stopped drains away, or it would pool on top of the toy and weigh it down.
  if arriving.length() < dripping_speed { drop.ticks_left /= 2 }

  outward = arriving.dot(normal)
  along = arriving - normal * outward
  leaving = if clings { 0 } else { max(outward, mix(0.3, 2, fract(drop.luck * 53))) }
  lost = normal * (outward - leaving) + along * drag
  drop.velocity -= lost
  body.shove(drop.at, lost)
  if clings { squeeze(edit body, edit drop, along, arriving.length()) }
}

// The water behind a drop squeezes it on along the surface, at nearly the speed that it had. That's
// pressure and not friction, so it doesn't twist the toy.
fn squeeze(edit body: Body, edit drop: Drop, along: Vec2, speed: F32) {
  regained =
    along.normalize_or_zero() * (speed - along.length()) * mix(0.45, 0.85, fract(drop.luck * 37))
  drop.velocity += regained
  body.velocity -= regained / body.kind.mass
}

// A drop lets go once the toy has turned it far enough across its stream.
fn has_come_around(drop: Drop, arriving: Vec2, normal: Vec2, curl: F32) -> Bool {
  way_around = side_of(normal.cross(arriving))
  turned = drop.stream.cross(arriving.normalize_or_zero()) * way_around
  turned > curl * mix(0.75, 1, drop.luck) or (turned > 0 and arriving.dot(drop.stream) < 0)
}
