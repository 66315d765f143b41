// One street in play, and how its water and its toys move on by a tick. judging.stet then looks at
// each toy, and world_spec.stet has the terms that the claims use.
import shading { Vec2, abs, vec2 }
import ../physics/block { Block }
import ../physics/body { Body }
import ../physics/contacts { Contact, is_clear }
import ../physics/drop { Drop, fly }
import ../physics/fountains { Fountains }
import ../physics/kinds { Kind }
import ../physics/solids { free_fall, height_and_climb }
import ../physics/wash { wash_all }
import ../rules/delivery { Sighting }
import ../rules/water_main
import ./gutter
import ./streets { Errand, Street, half_length }
import ./toy { Toy, Whereabouts }

part judging, world_spec

// The playground holds this many toys.
const most_toys = 10

// What a block of the scenery is part of.
type Surface = road | end_wall | house(Size)

// `bodies[k]` is the body of `toys[k]`, and `surfaces[k]` says what `scenery[k]` is.
pub type World {
  pub readonly street: Street,
  pub fountains: Fountains,
  pub readonly drops: List<Drop> = [],
  pub readonly bodies: List<Body> = [],
  pub readonly toys: List<Toy> = [],
  pub readonly tick: Size = 0,
  scenery: List<Block>,
  surfaces: List<Surface>,
}
  claim @bodies.size == @toys.size

pub fn World.new(street: Street) -> World {
  claim every toy in result.toys { toy.delivery.rested_ticks == 0 and not toy.delivery.is_done }
  claim identical(result.toys.map(toy => toy.errand), street.errands)
  claim every setting in result.fountains.main.settings { setting == 4 }

  var scenery: List<Block> = [Block.box(0, -5, half_length * 4, 10, 0), end_wall(-1), end_wall(1)]
  var surfaces: List<Surface> = [:road, :end_wall, :end_wall]
  for k, house in street.houses {
    for part in house.blocks() {
      scenery.push(part)
      surfaces.push(:house(k))
    }
  }

  var world = World { street, fountains: Fountains(street.holes), scenery, surfaces }
  for hole in street.covered { world.fountains.toggle(hole) }
  for errand in street.errands { world.add(errand, Body.on_road(errand.kind, errand.x)) }
  world
}

fn end_wall(side: F32) -> Block { Block.box(side * (half_length + 5), 0, 10, 200, 0) }

fn World.add(edit self, errand: Errand, body: Body) {
  @bodies.push(body)
  @toys.push(Toy { errand })
}

// Lets a toy fall over one of the jets. If the street is full, its oldest toy goes.
pub fn World.drop_in(edit self, kind: Kind) {
  if @toys.size >= most_toys { _ = (@toys.remove(0), @bodies.remove(0)) }
  var hole = @tick % @street.holes.size
  while not @fountains.main.has_jet(hole) { hole = (hole + 1) % @street.holes.size }

  var body = Body { ..Body(kind, vec2(@street.holes[hole], 16)), spin: 1 }
  while not @has_room_for(body) { body.at.y += 1 }
  @add(Errand { kind, x: body.at.x, roof: none }, body)
}

pub fn World.step(edit self) {
  claim @tick == old @tick + 1 and @fountains.main == old @fountains.main

  // Supply: 30 drops join the others before they all fly, and none is added or lost after that.
  claim fly.calls.size == 1
  claim before fly(water, _) {
    water.size == old @drops.size + 30
      and any Fountains.spout(fountains, tick) returned fresh {
        fountains.main == old @fountains.main
          and tick == old @tick + 1
          and identical(water, old @drops + fresh)
      }
  }

  claim every fly(water, _) returned _ { @drops.size == water.size }

  // Lift: the toys go once through the water, and then once through gravity and their contacts.
  // Nothing before, between or after those changes how high they are or how fast they rise.
  claim wash_all.calls.size == 1 and solids.step.calls.size == 1
  claim before wash_all(bodies, water) {
    identical(bodies, old @bodies) and any fly(flown, _) returned _ { identical(water, flown) }
  }

  claim before solids.step(bodies, scenery) {
    identical(scenery, old @scenery)
      and any wash_all(washed, _) returned _ { identical(bodies, washed) }
  }

  claim every wash_all(_, water) returned touching {
    identical(@drops, water) and every k, toy in @toys { touching.get(k) == toy.drops_touching }
  }

  claim every solids.step(moved, _) returned met {
    moved.size == @bodies.size and every k in 0..moved.size { @gives_no_help(k, moved[k], met) }
  }

  // So a dry toy in the air falls freely.
  claim every solids.step returned met {
    every k, body in old @bodies {
      if @toys[k].drops_touching == 0 and is_clear(k, met) {
        identical(height_and_climb(@bodies[k]), free_fall(body, 3))
      }
    }
  }

  // Delivery: each toy is judged once, as the water and its contacts have left it.
  claim every solids.step(moved, _) returned met {
    moved.size == @toys.size
      and every k, toy in @toys { (old self).is_judged(k, moved[k], met, toy) }
  }

  // Stuck toys: a wet one is never put back while there's nothing beneath it, or from its own roof.
  claim every solids.step(moved, _) returned met {
    every k, toy in @toys {
      if toy.drops_touching > 0 and (@is_on_own_roof(k, moved[k], met) or is_aloft(k, met)) {
        identical(@bodies[k].at, moved[k].at)
      }
    }
  }

  @tick += 1
  @swing_jets()
  @pour()

  // The road is left out, since drops start below it.
  fly(edit @drops, @scenery[1..])
  touching = wash_all(edit @bodies, edit @drops)
  met = solids.step(edit @bodies, @scenery)
  spec moved = @bodies
  for next in 0..@bodies.size {
    invariant @bodies.size == moved.size
    invariant every k in next..moved.size { identical(@bodies[k], moved[k]) }
    invariant every k in next..moved.size { identical(@toys[k], (old @toys)[k]) }
    invariant every k in 0..next { (old self).is_judged(k, moved[k], met, @toys[k]) }
    invariant every k in 0..next { @toys[k].drops_touching == touching[k] }
    invariant every k in 0..next { @gives_no_help(k, moved[k], met) }

    @look_after(next, touching[next], met)
  }
}

fn World.swing_jets(edit self) {
  var riders = List<Vec2>()
  for k, toy in @toys {
    if not toy.delivery.is_done { riders.push(@bodies[k].at) }
  }

  @fountains.step(riders)
}

fn World.pour(edit self) {
  claim @drops.size == old @drops.size + water_main.supply

  @drops.append(@fountains.spout(@tick))
}

fn World.has_room_for(self, body: Body) -> Bool {
  @bodies.all(other => (other.at - body.at).length() > other.reach + body.reach)
}

pub fn World.is_finished(self) -> Bool {
  spec has_errands = any errand in @street.errands { errand.roof is not none }
  spec is_one_left = any toy in @toys { toy.errand.roof is not none and not toy.delivery.is_done }
  claim result == (has_errands and not is_one_left)

  not @street.is_playground() and @toys.all(toy => toy.errand.roof is none or toy.delivery.is_done)
}
