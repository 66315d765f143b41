// The water on the road, which washes fallen toys back to a hole.
import shading { Vec2, abs, clamp }
import ../physics/body { Body }
import ../physics/units { tick_seconds }
import ./streets { Street }

const top_speed: F32 = 1.8
const strongest_pull: F32 = 7

// The nearest hole that has no house in the way.
pub fn drain_for(street: Street, x: F32) -> F32? {
  street.holes
    .filter(hole => not street.houses.any(house => min(x, hole) < house.x < max(x, hole)))
    .min_by(hole => abs(hole - x))
}

pub fn sweep(edit body: Body, drain: F32) {
  // The current only ever pushes along the road.
  claim is_pushed_sideways(old body, body)

  current = clamp((drain - body.at.x) * 2, -top_speed, top_speed)
  body.velocity.x += clamp((current - body.velocity.x) * 20, -strongest_pull, strongest_pull)
    * tick_seconds
}

// Nothing about the body has changed but its sideways speed.
pub spec fn is_pushed_sideways(was: Body, now: Body) -> Bool {
  identical(now, Body { ..was, velocity: Vec2 { x: now.velocity.x, y: was.velocity.y } })
}
