// The jets that rise from the main's holes.
import shading { Vec2, clamp, cos, mix, random, sin, sqrt, vec2 }
import ../rules/water_main { Main, fully_open, supply }
import ./drop { Drop }
import ./units { gravity, tick_seconds }

// A jet's lean is in radians from upright, and is positive to the right.
pub const most_lean: F32 = 0.5

// This is in radians a second.
const free_swing: F32 = 0.9

// This is for a valve that's fully open.
const hole_width: F32 = 0.85

// A jet's `lean` swings toward its `aim`.
pub data Jet { x: F32, lean: F32 = 0, aim: F32 = 0 }

// `head` is how high the water rises now. It takes a moment to catch up with the main's.
pub type Fountains { pub readonly main: Main, pub readonly jets: List<Jet>, pub readonly head: F32 }
  claim @jets.size == @main.has_lid.size
  claim every method except [toggle, turn] { @main == old @main }
  claim every method except [turn] { @main.settings == old @main.settings }

pub fn Fountains.new(holes: [F32]) -> Fountains {
  require 1 <= holes.size <= water_main.most_holes
  claim every setting in result.main.settings { setting == 4 }

  main = Main(holes.size)
  Fountains { main, jets: holes.map(x => Jet { x }), head: F32(main.head()) / 1000 }
}

pub fn Fountains.toggle(edit self, hole: Size) {
  require hole < @jets.size
  spec blows = old @main.is_last_jet(hole)
  claim identical(@jets, old @jets)
  claim every k, had_lid in old @main.has_lid {
    @main.has_lid[k] == (not blows and if k == hole { not had_lid } else { had_lid })
  }

  if @main.has_lid[hole] { @main.uncover(hole) } else { @main.cover(hole) }
}

pub fn Fountains.turn(edit self, hole: Size, by: Int) {
  require hole < @jets.size
  claim identical(@jets, old @jets) and @main.has_lid == old @main.has_lid

  @main.turn(hole, by)
}

// How wide a hole's jet is, where 1 is its full width.
pub fn Fountains.bore(self, hole: Size) -> F32 { F32(@main.settings[hole]) / fully_open }

pub fn Fountains.aim(edit self, hole: Size, lean: F32) {
  @jets[hole].aim = clamp(lean, -most_lean, most_lean)
}

// Aims a jet so that it passes close to a point on its way up.
pub fn Fountains.aim_through(edit self, hole: Size, point: Vec2) {
  jet = @jets[hole]
  @aim(hole, (point.x - jet.x) / (@speed() * jet.seconds_to(max(point.y, 1), @speed())))
}

// `riders` are the places of the toys that a jet may be carrying.
pub fn Fountains.step(edit self, riders: [Vec2]) {
  @head = mix(@head, F32(@main.head()) / 1000, 3 * tick_seconds)

  // A jet with a toy on it swings gently, and a tall one most of all, so that the toy can follow.
  (speed, laden_swing) = (@speed(), 0.66 / @head)
  for edit jet in @jets {
    is_laden = riders.any(rider => rider.y > 1.5 and jet.distance_to(rider, speed) < 1.8)
    swing = (if is_laden { laden_swing } else { free_swing }) * tick_seconds
    jet.lean += clamp(jet.aim - jet.lean, -swing, swing)
  }
}

pub fn Fountains.speed(self) -> F32 { sqrt(2 * gravity * @head) }

// Whether any jet rises within some distance of a point.
pub fn Fountains.passes(self, point: Vec2, within: F32) -> Bool {
  for hole, jet in @jets {
    if @main.has_jet(hole) and jet.distance_to(point, @speed()) < within { return true }
  }

  false
}

// The drops that leave all the holes in this tick.
pub fn Fountains.spout(self, tick: Size) -> List<Drop> {
  claim result.size == supply

  // No drop leaves a hole that's covered or shut.
  claim every k, drop in result { @is_from_a_jet(drop, tick * supply + k) }

  var drops = List<Drop>()
  shares = @main.shares(tick)
  for hole, share in shares {
    first = tick * supply + drops.size
    drops.append(
      List.filled_by(share, k => @jets[hole].drop(hole, @speed(), @bore(hole), first + k))
    )
  }

  drops
}

spec fn Fountains.is_from_a_jet(self, drop: Drop, serial: Int) -> Bool {
  any hole, jet in @jets {
    not @main.has_lid[hole]
      and @main.settings[hole] > 0
      and identical(drop, jet.drop(hole, @speed(), @bore(hole), serial))
  }
}

pub fn heading(lean: F32) -> Vec2 { vec2(sin(lean), cos(lean)) }

// Each drop starts a random part of a tick's flight down the hole, so that the jet has no gaps.
fn Jet.drop(self, hole: Size, speed: F32, bore: F32, serial: Int) -> Drop {
  seed = serial * 5
  across = (random(seed) - 0.5) * bore
  velocity = heading(@lean + across * 0.04 + (random(seed + 1) - 0.5) * 0.035) * speed
    * mix(0.97, 1.03, random(seed + 2))
  at = vec2(@x + across * hole_width, 0) - velocity * tick_seconds * random(seed + 3)
  Drop { at, velocity, luck: random(seed + 4), hole }
}

// Where the middle of the jet is, some seconds after it left the hole.
pub fn Jet.place_after(self, seconds: F32, speed: F32) -> Vec2 {
  vec2(@x, -gravity * seconds * seconds / 2) + heading(@lean) * speed * seconds
}

// How long the water takes to rise to a height, or else to its top.
fn Jet.seconds_to(self, height: F32, speed: F32) -> F32 {
  climb = speed * cos(@lean)
  (climb - sqrt(max(climb * climb - 2 * gravity * max(height, 0), 0))) / gravity
}

// How far a point is from the rising part of the jet, measured level, or else from its top.
pub fn Jet.distance_to(self, point: Vec2, speed: F32) -> F32 {
  (@place_after(@seconds_to(point.y, speed), speed) - point).length()
}
