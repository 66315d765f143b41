// A drop of water, and how it flies and splashes.
import shading { Vec2, fract, vec2 }
import ./block { Block }
import ./units { gravity, tick_seconds }

// A drop touches whatever its center comes this close to.
pub const radius: F32 = 0.2

// Every drop has soaked away after this many ticks, and sooner once it has hit the scenery.
pub const lifetime = 260
const spray_ticks = 90
const splash_ticks = 26

// A drop leaves its hole in a jet, may cling to a toy for a while, and ends as spray. It's slipping
// from when it moves until it touches the toy again, and has come off if it doesn't.
pub type Phase = jet | clinging | slipping | spray

// `luck` is a random number from 0 to 1 that makes each drop splash in its own way, and `stream` is
// the way that it was going when it struck the toy that it clings to. `hole` is where it came from.
pub data Drop {
  at: Vec2,
  velocity: Vec2,
  luck: F32,
  hole: Size,
  phase: Phase = :jet,
  stream: Vec2 = Vec2.zero(),
  ticks_left: Int = lifetime,
}

// Moves the drops on by one tick, and removes those that have soaked away.
pub fn fly(edit drops: List<Drop>, buildings: [Block]) {
  claim drops.size == old drops.count(drop => drop.ticks_left > 1)

  for edit drop in drops { drop.fly() }
  for building in buildings {
    invariant every k, drop in old drops { (drops[k].ticks_left > 0) == (drop.ticks_left > 1) }

    splash_on(edit drops, building)
  }

  drops.retain(drop => drop.ticks_left > 0)
}

// A drop that clings is held by its toy, so it doesn't fall, and can squeeze between it and the
// road.
fn Drop.fly(edit self) {
  if @phase == :clinging {
    @phase = :slipping
  } else {
    if @phase == :slipping { @phase = :spray }
    @velocity.y -= gravity * tick_seconds
    if @at.y < 0 { @splash(vec2(0, 1)) }
  }

  @at += @velocity * tick_seconds
  @ticks_left -= 1
}

fn splash_on(edit drops: [Drop], building: Block) {
  claim every k, drop in old drops { (drops[k].ticks_left > 0) == (drop.ticks_left > 0) }

  extent = building.extent()
  for edit drop in drops {
    offset = (drop.at - building.center).abs()
    if offset.x > extent.x or offset.y > extent.y { continue }
    gap = building.gap_to(drop.at)
    if gap.distance < 0 {
      drop.at -= gap.normal * gap.distance
      drop.splash(gap.normal)
    }
  }
}

fn Drop.splash(edit self, normal: Vec2) {
  impact = -@velocity.dot(normal)
  if impact <= 0 { return }
  scatter = normal.perpendicular() * (@luck - 0.5) * 0.5 + normal * fract(@luck * 37) * 0.22
  @velocity = (@velocity + normal * impact) * 0.7 + scatter * impact
  @phase = :spray
  @ticks_left = min(@ticks_left, splash_ticks)
}

// Spray soon thins into mist.
pub fn Drop.break_up(edit self) {
  (@phase, @ticks_left) = (:spray, min(@ticks_left, spray_ticks))
}
