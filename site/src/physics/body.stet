// A toy as a rigid body.
import shading { Vec2, direction, vec2 }
import ./block { Block, Gap, unrotate }
import ./kinds { Kind }
import ./units { gravity }

// How quickly the air takes a toy's sideways speed, and its spin. With much less drag than this, a
// toy swings wider and wider in a jet until it falls out.
const sideways_drag: F32 = 2.2
const spin_drag: F32 = 1.5

// No part of the body is farther than `reach` from `at`, which is its center of mass.
pub data Body {
  kind: Kind,
  blocks: List<Block>,
  reach: F32,
  at: Vec2,
  facing: Vec2 = vec2(1, 0),
  velocity: Vec2 = Vec2.zero(),
  spin: F32 = 0,
}

pub fn Body.new(kind: Kind, at: Vec2) -> Body {
  blocks = kind.blocks()
  var reach: F32 = 0
  for part in blocks {
    reach = max(reach, (part.center.abs() + part.core).length() + part.radius)
  }

  Body { kind, blocks, reach, at }
}

pub fn Body.on_road(kind: Kind, x: F32) -> Body {
  var height: F32 = 0
  for part in kind.blocks() { height = max(height, part.extent().y - part.center.y) }
  Body(kind, vec2(x, height))
}

pub fn Body.inertia(self) -> F32 { @kind.mass * @reach * @reach * 0.45 }

// The body's blocks, where they are in the street.
pub fn Body.placed_blocks(self) -> List<Block> {
  @blocks.map(part => Block {
    ..part,
    center: @at + part.center.rotate(@facing),
    facing: part.facing.rotate(@facing),
  })
}

// How far the body's lowest point is above the road.
pub fn Body.clearance(self) -> F32 {
  var lowest = @at.y
  for part in @placed_blocks() { lowest = min(lowest, part.center.y - part.extent().y) }
  lowest
}

pub fn Body.gap_to(self, point: Vec2) -> Gap {
  local = unrotate(point - @at, @facing)
  var nearest = Gap { distance: 1e9, normal: vec2(0, 1) }
  for part in @blocks {
    gap = part.gap_to(local)
    if gap.distance < nearest.distance { nearest = gap }
  }

  Gap { distance: nearest.distance, normal: nearest.normal.rotate(@facing) }
}

pub fn Body.velocity_at(self, point: Vec2) -> Vec2 {
  @velocity + (point - @at).perpendicular() * @spin
}

// How much speed a point of the body gains in a direction, for each unit of impulse there.
pub fn Body.give_at(self, point: Vec2, toward: Vec2) -> F32 {
  1 / @kind.mass + (point - @at).cross(toward).powi(2) / @inertia()
}

// Gives the body a shove, and a twist too unless that's aimed through its center.
pub fn Body.shove(edit self, point: Vec2, impulse: Vec2) {
  @velocity += impulse / @kind.mass
  @spin += (point - @at).cross(impulse) / @inertia()
}

// The air never slows a fall, since that would be lift that came from no drop.
pub fn Body.fall(edit self, seconds: F32) {
  @velocity = vec2(@velocity.x * (1 - sideways_drag * seconds), @velocity.y - gravity * seconds)
  @spin *= 1 - spin_drag * seconds
}

pub fn Body.move(edit self, seconds: F32) {
  @at += @velocity * seconds
  @facing = @facing.rotate(direction(@spin * seconds)).normalize_or_zero()
}

// No part of the body is moving faster than this.
pub fn Body.top_speed(self) -> F32 { @velocity.length() + @spin.abs() * @reach }

// However slowly a toy moves, it may be starting to topple.
pub fn Body.is_still(self) -> Bool { @velocity == Vec2.zero() and @spin == 0 }
