// The one shape that everything solid is built from: a rectangle with rounded corners.
import shading { Vec2, abs, vec2 }

// A block is every point within `radius` of a rectangle that reaches `core` from its center, so one
// with no core is a ball. `facing` is the cosine and sine of the angle that it's turned by.
pub data Block { center: Vec2, core: Vec2, radius: F32, facing: Vec2 = vec2(1, 0) }

// How far a point is outside a surface, and which way is out. Inside, the distance is negative.
pub data Gap { distance: F32, normal: Vec2 }

pub fn Block.ball(x: F32, y: F32, radius: F32) -> Block {
  Block { center: vec2(x, y), core: Vec2.zero(), radius }
}

pub fn Block.box(x: F32, y: F32, width: F32, height: F32, radius: F32) -> Block {
  Block { center: vec2(x, y), core: vec2(width, height) / 2 - radius, radius }
}

// Turns a vector back by the angle that `rotate` would turn it on.
pub inline fn unrotate(v: Vec2, facing: Vec2) -> Vec2 { v.rotate(vec2(facing.x, -facing.y)) }

pub fn Block.gap_to(self, point: Vec2) -> Gap {
  local = unrotate(point - @center, @facing)
  outside = local - local.max(@core * -1).min(@core)
  length = outside.length()
  if length > 0 {
    return Gap { distance: length - @radius, normal: (outside / length).rotate(@facing) }
  }

  depth = @core - local.abs()
  way_out = if depth.x < depth.y { vec2(side_of(local.x), 0) } else { vec2(0, side_of(local.y)) }
  Gap { distance: -min(depth.x, depth.y) - @radius, normal: way_out.rotate(@facing) }
}

pub fn side_of(x: F32) -> F32 {
  if x < 0 { -1 } else { 1 }
}

// The centers of the rounded corners.
pub fn Block.corners(self) -> List<Vec2> {
  if @core == Vec2.zero() { return [@center] }
  [vec2(-1, -1), vec2(1, -1), vec2(1, 1), vec2(-1, 1)].map(
    corner => @center + (corner * @core).rotate(@facing)
  )
}

// How far the block reaches from its center along each axis.
pub fn Block.extent(self) -> Vec2 {
  (along, across) = (abs(@facing.x), abs(@facing.y))
  vec2(@core.dot(vec2(along, across)), @core.dot(vec2(across, along))) + @radius
}
