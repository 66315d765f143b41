// Turns what the player does with pointers and keys into changes at the holes.
import shading { Vec2, abs }
import ../physics/drop { Drop }
import ../physics/fountains { Fountains }

// A pointer that moves farther than this is dragging, and one that doesn't has tapped.
const tap_wobble: F32 = 0.4

// A tap that misses the water still counts this close to a hole or its rising jet.
const tap_reach: F32 = 2.2

// A player who wants a jet back taps where it used to stand. So over a hole that has none, the
// first meter of height counts for nothing and the rest for little, and a tap reaches 6.5 m up.
const free_height: F32 = 1
const height_weight: F32 = 0.4

// A press is on a drop that's this close. Falling water has gaps, so an arc reaches farther.
const drop_reach: F32 = 0.4
const arc_reach: F32 = 0.8

// A lid or a cap, with a little to spare for a finger.
const lid_half_width: F32 = 1.3
const lid_top: F32 = 0.8

// Just under its top, where a toy rides, a jet moves sideways by about this many times its height
// for each radian of lean. A drag goes by that, so that the toy moves as far as the pointer does.
const sway_per_radian: F32 = 1.6

// Nobody can drag a jet back to exactly upright, so it snaps there from within this many radians.
const upright_within: F32 = 0.02

const lean_per_key: F32 = 0.04

// A pointer is known by its id, so that several fingers can each hold a jet.
pub type Move =
  | press(id: Int, at: Vec2)
  | point(id: Int, at: Vec2)
  | release(id: Int)
  | cancel(id: Int)
  | toggle(hole: Size)
  | turn(hole: Size, by: Int)
  | turn_chosen(by: Int)
  | choose(by: Int)
  | lean(by: Int)
  | straighten

// The hole that a press takes, either by landing on its water or just because it's the nearest.
type Target = water(Size) | nearest(Size)

// A pointer that's down. `target_at` gives it a hole, and `drag` and `let_go` work that.
data Grip { target: Target, from: Vec2, first_aim: F32, is_drag: Bool = false }

// `chosen` is the hole that the keys lean, and whose valve they turn.
pub type Hands { pub readonly chosen: Size? = none, grips: Map<Int, Grip> = Map() }

pub fn Hands.new() -> Hands { Hands {} }

// Whether a move comes from a pointer that has hold of no jet, and isn't taking one.
pub spec fn Hands.is_idle(self, move: Move) -> Bool {
  match move {
    :point(id, _) | :release(id) | :cancel(id) => not @grips.has(id)
    else => false
  }
}

pub fn Hands.make(edit self, move: Move, drops: [Drop], edit fountains: Fountains) {
  // A turn works just the valve that it names, and no lid. No other move turns a valve.
  spec turn = match move {
    :turn(hole, by) => some((hole, by))
    :turn_chosen(by) => some((old @chosen else 0, by))
    else => none
  }

  claim turn is none or fountains.main.has_lid == old fountains.main.has_lid
  claim every k, was in old fountains.main.settings {
    fountains.main.settings.get(k)
      == if turn is some((hole, by)) and hole == k {
        (old fountains.main).setting_after(k, by)
      } else {
        was
      }
  }

  match move {
    :press(id, at) => {
      target = target_at(fountains, drops, at)
      @grips[id] = Grip { target, from: at, first_aim: fountains.jets[target.hole()].aim }
      @chosen = target.hole()
    }
    :point(id, at) => if edit @grips.get(id) is some(grip) { grip.drag(at, edit fountains) }
    :release(id) => if @grips.swap_remove(id) is some(grip) { grip.let_go(edit fountains) }
    :cancel(id) => _ = @grips.swap_remove(id)
    :toggle(hole) => if hole < fountains.jets.size { fountains.toggle(hole) }
    :turn(hole, by) => if hole < fountains.jets.size { fountains.turn(hole, by) }
    :turn_chosen(by) => fountains.turn(@chosen else 0, by)
    :choose(by) => @chosen = (@chosen.map(hole => hole + by) else 0).floor_mod(fountains.jets.size)
    :lean(by) => {
      hole = @chosen else 0
      fountains.aim(hole, fountains.jets[hole].aim + F32(by) * lean_per_key)
      @chosen = hole
    }
    :straighten => for hole in 0..fountains.jets.size { fountains.aim(hole, 0) }
  }
}

// Every press takes hold of some hole, and the first of these steps that fits says which.
fn target_at(fountains: Fountains, drops: [Drop], at: Vec2) -> Target {
  // 1. A lid or a cap comes before any water that's falling on it.
  if at.y < lid_top and fountains.jets.any(jet => abs(at.x - jet.x) < lid_half_width) {
    return :nearest(nearest_hole(fountains, at))
  }

  // Water that's left in the air by a covered or shut hole takes no press.
  near =
    drops.filter(drop => (drop.at - at).length() < arc_reach and fountains.main.has_jet(drop.hole))
  touched = near.filter(drop => (drop.at - at).length() < drop_reach)

  // 2. A rising jet comes before another that's falling across it.
  rising = touched.filter(drop => drop.phase == :jet and drop.velocity.y > 0)
  if rising.min_by(drop => distance_to_hole(fountains, drop.hole, at)) is some(drop) {
    return :water(drop.hole)
  }

  // 3. Any part of a jet's arc, down to where it lands.
  arcs = near.filter(drop => drop.phase == :jet)
  if arcs.min_by(drop => (drop.at - at).length()) is some(drop) { return :water(drop.hole) }

  // 4. A near miss of a hole or its jet comes before spray, since that flies everywhere.
  nearest = nearest_hole(fountains, at)
  if is_in_reach(fountains, nearest, at) { return :nearest(nearest) }

  // 5. Spray.
  if touched.min_by(drop => (drop.at - at).length()) is some(drop) { return :water(drop.hole) }

  // 6. A press that's far from everything can still be dragged.
  :nearest(nearest)
}

fn Target.hole(self) -> Size {
  match self {
    :water(hole) | :nearest(hole) => hole
  }
}

// A drag leans the jet, wherever the press was.
fn Grip.drag(edit self, to: Vec2, edit fountains: Fountains) {
  if (to - @from).length() > tap_wobble { @is_drag = true }
  if not @is_drag { return }
  aim = @first_aim + (to.x - @from.x) / (fountains.head * sway_per_radian)
  fountains.aim(@target.hole(), if abs(aim) < upright_within { 0 } else { aim })
}

// A tap covers or uncovers the hole. One that missed the water has to be in reach as the pointer
// lifts, and not as it landed, since the jet may have swung, stopped or started in between.
fn Grip.let_go(self, edit fountains: Fountains) {
  if @is_drag { return }
  match @target {
    :water(hole) => fountains.toggle(hole)
    :nearest(hole) => if is_in_reach(fountains, hole, @from) { fountains.toggle(hole) }
  }
}

fn is_in_reach(fountains: Fountains, hole: Size, at: Vec2) -> Bool {
  distance_to_hole(fountains, hole, at) < tap_reach
}

fn nearest_hole(fountains: Fountains, at: Vec2) -> Size {
  var nearest = 0
  for hole in 1..fountains.jets.size {
    if distance_to_hole(fountains, hole, at) < distance_to_hole(fountains, nearest, at) {
      nearest = hole
    }
  }

  nearest
}

// How far a place is from a hole's rising jet. With no jet, or from below the road, it's how far
// the place is from the hole itself.
fn distance_to_hole(fountains: Fountains, hole: Size, at: Vec2) -> F32 {
  jet = fountains.jets[hole]
  if fountains.main.has_jet(hole) and at.y > 0 { return jet.distance_to(at, fountains.speed()) }
  abs(at.x - jet.x) + max(at.y - free_height, 0) * height_weight
}
