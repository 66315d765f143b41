// Turns what the player does with pointers and keys into changes at the holes.
import shading { Vec2, abs }
import ../physics/drop { Drop }
import ../physics/fountains { Fountains }

// A pointer that moves less than this has tapped, which it has to do on a jet's water, or within
// `tap_reach` of its rising half.
const tap_wobble: F32 = 0.4
const tap_reach: F32 = 2.2

// A press is on a drop that's this close. Falling water has gaps, so an arc reaches farther.
const drop_reach: F32 = 0.4
const arc_reach: F32 = 0.8

// A lid or a cap, with a little to spare for a finger.
const lid_half_width: F32 = 1.3
const lid_top: F32 = 0.8

const lean_per_key: F32 = 0.04

// A pointer is known by its id, so that several fingers can each hold a jet.
pub type Move =
  | press(id: Int, at: Vec2)
  | point(id: Int, at: Vec2)
  | release(id: Int)
  | cancel(id: Int)
  | toggle(hole: Size)
  | turn(hole: Size, by: Int)
  | turn_chosen(by: Int)
  | choose(by: Int)
  | lean(by: Int)
  | straighten

data Grip { hole: Size, from: Vec2, first_aim: F32, is_on_water: Bool, is_drag: Bool = false }

// `chosen` is the hole that the keys lean, and whose valve they turn.
pub type Hands { pub readonly chosen: Size? = none, grips: Map<Int, Grip> = Map() }

pub fn Hands.new() -> Hands { Hands {} }

// Whether a move comes from a pointer that has hold of no jet, and isn't taking one.
pub spec fn Hands.is_idle(self, move: Move) -> Bool {
  match move {
    :point(id, _) | :release(id) | :cancel(id) => not @grips.has(id)
    else => false
  }
}

pub fn Hands.make(edit self, move: Move, drops: [Drop], edit fountains: Fountains) {
  // A turn works just the valve that it names, and no lid. No other move turns a valve.
  spec turn = match move {
    :turn(hole, by) => some((hole, by))
    :turn_chosen(by) => some((old @chosen else 0, by))
    else => none
  }

  claim turn is none or fountains.main.has_lid == old fountains.main.has_lid
  claim every k, was in old fountains.main.settings {
    fountains.main.settings.get(k)
      == if turn is some((hole, by)) and hole == k {
        (old fountains.main).setting_after(k, by)
      } else {
        was
      }
  }

  match move {
    :press(id, at) => {
      water = drop_under(fountains, drops, at)
      hole = water?.hole else nearest_hole(fountains, at)
      first_aim = fountains.jets[hole].aim
      @grips[id] = Grip { hole, from: at, first_aim, is_on_water: water is not none }
      @chosen = hole
    }
    :point(id, at) => if edit @grips.get(id) is some(grip) { grip.drag(at, edit fountains) }
    :release(id) => if @grips.swap_remove(id) is some(grip) { grip.let_go(edit fountains) }
    :cancel(id) => _ = @grips.swap_remove(id)
    :toggle(hole) => if hole < fountains.jets.size { fountains.toggle(hole) }
    :turn(hole, by) => if hole < fountains.jets.size { fountains.turn(hole, by) }
    :turn_chosen(by) => fountains.turn(@chosen else 0, by)
    :choose(by) => @chosen = (@chosen.map(hole => hole + by) else 0).floor_mod(fountains.jets.size)
    :lean(by) => {
      hole = @chosen else 0
      fountains.aim(hole, fountains.jets[hole].aim + F32(by) * lean_per_key)
      @chosen = hole
    }
    :straighten => for hole in 0..fountains.jets.size { fountains.aim(hole, 0) }
  }
}

// The drop of a jet that a press is on. A lid or a cap comes before any water, and rising water
// before falling. Spray flies everywhere, so it counts only out of every hole's reach.
fn drop_under(fountains: Fountains, drops: [Drop], at: Vec2) -> Drop? {
  if at.y < lid_top and fountains.jets.any(jet => abs(at.x - jet.x) < lid_half_width) {
    return none
  }

  near =
    drops.filter(drop => (drop.at - at).length() < arc_reach and fountains.main.has_jet(drop.hole))
  touched = near.filter(drop => (drop.at - at).length() < drop_reach)

  rising = touched.filter(drop => drop.phase == :jet and drop.velocity.y > 0)
  if not rising.is_empty() {
    return rising.min_by(drop => distance_to_hole(fountains, drop.hole, at))
  }

  arcs = near.filter(drop => drop.phase == :jet)
  if not arcs.is_empty() { return arcs.min_by(drop => (drop.at - at).length()) }
  if is_in_reach(fountains, nearest_hole(fountains, at), at) { return none }
  touched.min_by(drop => (drop.at - at).length())
}

fn is_in_reach(fountains: Fountains, hole: Size, at: Vec2) -> Bool {
  distance_to_hole(fountains, hole, at) < tap_reach
}

// A covered or shut hole has no jet to see, so it's reached from straight above.
fn distance_to_hole(fountains: Fountains, hole: Size, at: Vec2) -> F32 {
  jet = fountains.jets[hole]
  if fountains.main.has_jet(hole) and at.y > 0 { return jet.distance_to(at, fountains.speed()) }
  abs(at.x - jet.x) + max(at.y - 1, 0) * 0.4
}

fn nearest_hole(fountains: Fountains, at: Vec2) -> Size {
  var nearest = 0
  for hole in 1..fountains.jets.size {
    if distance_to_hole(fountains, hole, at) < distance_to_hole(fountains, nearest, at) {
      nearest = hole
    }
  }

  nearest
}

// The upper part of the jet, where a toy rides, moves about as far as the pointer does.
fn Grip.drag(edit self, to: Vec2, edit fountains: Fountains) {
  if (to - @from).length() > tap_wobble { @is_drag = true }
  if not @is_drag { return }
  aim = @first_aim + (to.x - @from.x) / (fountains.head * 1.6)
  fountains.aim(@hole, if abs(aim) < 0.02 { 0 } else { aim })
}

fn Grip.let_go(self, edit fountains: Fountains) {
  if not @is_drag and (@is_on_water or is_in_reach(fountains, @hole, @from)) {
    fountains.toggle(@hole)
  }
}
