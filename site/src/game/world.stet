// One street in play: its water, its toys and their deliveries.
import shading { Vec2, abs, vec2 }
import ../physics/block { Block }
import ../physics/body { Body }
import ../physics/contacts { Contact, is_clear }
import ../physics/drop { Drop, fly }
import ../physics/fountains { Fountains }
import ../physics/solids { free_fall, height_and_climb }
import ../physics/wash { wash_all }
import ../rules/delivery { Delivery, Sighting }
import ../rules/water_main
import ./gutter
import ./streets { Errand, Street, half_length }
import ../physics/kinds { Kind }

// A toy that's been stuck somewhere for this long is put back on the road.
const patience_ticks = 240

// A jet that can't lift a toy may still make it hop this high.
const highest_hop: F32 = 0.3

// A toy that's dry for a moment between two drops is still being splashed.
const ticks_to_dry = 30

const most_toys = 10

// What a block of the scenery is part of.
type Surface = road | end_wall | house(Size)

// All that's known of a toy besides its body. `unlifted_ticks` is how long it has sat in a jet.
pub data Toy {
  errand: Errand,
  delivery: Delivery = Delivery(),
  drops_touching: Size = 0,
  is_in_place: Bool = false,
  dry_ticks: Int = ticks_to_dry,
  ticks_delivered: Int = 0,
  stranded_ticks: Int = 0,
  unlifted_ticks: Int = 0,
}

// `bodies[k]` is the body of `toys[k]`, and `surfaces[k]` says what `scenery[k]` is.
pub type World {
  pub readonly street: Street,
  pub fountains: Fountains,
  pub readonly drops: List<Drop> = [],
  pub readonly bodies: List<Body> = [],
  pub readonly toys: List<Toy> = [],
  pub readonly tick: Size = 0,
  scenery: List<Block>,
  surfaces: List<Surface>,
}
  claim @bodies.size == @toys.size

pub fn World.new(street: Street) -> World {
  claim every toy in result.toys { toy.delivery.rested_ticks == 0 and not toy.delivery.is_done }
  claim identical(result.toys.map(toy => toy.errand), street.errands)
  claim every setting in result.fountains.main.settings { setting == 4 }

  var scenery: List<Block> = [Block.box(0, -5, half_length * 4, 10, 0), end_wall(-1), end_wall(1)]
  var surfaces: List<Surface> = [:road, :end_wall, :end_wall]
  for k, house in street.houses {
    for part in house.blocks() {
      scenery.push(part)
      surfaces.push(:house(k))
    }
  }

  var world = World { street, fountains: Fountains(street.holes), scenery, surfaces }
  for hole in street.covered { world.fountains.toggle(hole) }
  for errand in street.errands { world.add(errand, Body.on_road(errand.kind, errand.x)) }
  world
}

fn end_wall(side: F32) -> Block { Block.box(side * (half_length + 5), 0, 10, 200, 0) }

fn World.add(edit self, errand: Errand, body: Body) {
  @bodies.push(body)
  @toys.push(Toy { errand })
}

// Lets a toy fall over one of the jets. If the street is full, its oldest toy goes.
pub fn World.drop_in(edit self, kind: Kind) {
  if @toys.size >= most_toys { _ = (@toys.remove(0), @bodies.remove(0)) }
  var hole = @tick % @street.holes.size
  while not @fountains.main.has_jet(hole) { hole = (hole + 1) % @street.holes.size }

  var body = Body { ..Body(kind, vec2(@street.holes[hole], 16)), spin: 1 }
  while not @has_room_for(body) { body.at.y += 1 }
  @add(Errand { kind, x: body.at.x, roof: none }, body)
}

pub fn World.step(edit self) {
  claim @tick == old @tick + 1 and @fountains.main == old @fountains.main

  // Supply: 30 drops join the others before they all fly, and none is added or lost after that.
  claim fly.calls.size == 1
  claim before fly(water, _) {
    water.size == old @drops.size + 30
      and any Fountains.spout(fountains, tick) returned fresh {
        fountains.main == old @fountains.main
          and tick == old @tick + 1
          and identical(water, old @drops + fresh)
      }
  }

  claim every fly(water, _) returned _ { @drops.size == water.size }

  // Lift: the toys go once through the water, and then once through gravity and their contacts.
  // Nothing before, between or after those changes how high they are or how fast they rise.
  claim wash_all.calls.size == 1 and solids.step.calls.size == 1
  claim before wash_all(bodies, water) {
    identical(bodies, old @bodies) and any fly(flown, _) returned _ { identical(water, flown) }
  }

  claim before solids.step(bodies, scenery) {
    identical(scenery, old @scenery)
      and any wash_all(washed, _) returned _ { identical(bodies, washed) }
  }

  claim every wash_all(_, water) returned touching {
    identical(@drops, water) and every k, toy in @toys { touching.get(k) == toy.drops_touching }
  }

  claim every solids.step(moved, _) returned met {
    moved.size == @bodies.size and every k in 0..moved.size { @gives_no_help(k, moved[k], met) }
  }

  // So a dry toy in the air falls freely.
  claim every solids.step returned met {
    every k, body in old @bodies {
      if @toys[k].drops_touching == 0 and is_clear(k, met) {
        identical(height_and_climb(@bodies[k]), free_fall(body, 3))
      }
    }
  }

  // Nor is a wet toy taken away while there's nothing beneath it, or while it's on its own roof.
  claim every solids.step(moved, _) returned met {
    every k, toy in @toys {
      if toy.drops_touching > 0 and (@is_on_own_roof(k, moved[k], met) or is_aloft(k, met)) {
        identical(@bodies[k].at, moved[k].at)
      }
    }
  }

  // Delivery: each toy is judged once, as the water and its contacts have left it.
  claim every solids.step(moved, _) returned met {
    moved.size == @toys.size
      and every k, toy in @toys { (old self).is_judged(k, moved[k], met, toy) }
  }

  @tick += 1
  @swing_jets()
  @pour()

  // The road is left out, since drops start below it.
  fly(edit @drops, @scenery[1..])
  touching = wash_all(edit @bodies, edit @drops)
  met = solids.step(edit @bodies, @scenery)
  spec moved = @bodies
  for next in 0..@bodies.size {
    invariant @bodies.size == moved.size
    invariant every k in next..moved.size { identical(@bodies[k], moved[k]) }
    invariant every k in next..moved.size { identical(@toys[k], (old @toys)[k]) }
    invariant every k in 0..next { (old self).is_judged(k, moved[k], met, @toys[k]) }
    invariant every k in 0..next { @toys[k].drops_touching == touching[k] }
    invariant every k in 0..next { @gives_no_help(k, moved[k], met) }

    @look_after(next, touching[next], met)
  }
}

// A toy is left just as it has moved, with two exceptions. One on the road may be pushed along it,
// and one that's been stuck for four seconds is put back there.
spec fn World.gives_no_help(self, k: Size, moved: Body, met: [Contact]) -> Bool {
  require k < @toys.size

  (toy, body) = (@toys[k], @bodies[k])
  if is_clear(k, met) { return identical(body, moved) }
  is_on_road = any contact in met {
    contact.body == k and contact.partner is :scenery(part) and @surfaces.get(part) == some(:road)
  }

  identical(body, moved)
    or (is_on_road and gutter.is_pushed_sideways(moved, body))
    or (toy.stranded_ticks >= 240 and identical(body, Body.on_road(toy.errand.kind, body.at.x)))
}

// Whether `after` is what toy k should become in a tick that leaves it with this body and these
// contacts. This is written apart from `sighting` and its helpers, so that it can check them.
spec fn World.is_judged(self, k: Size, body: Body, met: [Contact], after: Toy) -> Bool {
  before = @toys.get(k) else return false
  is_in_place = before.errand.roof is some(own) and @is_over_roof(body, own)
  rests_unaided = is_in_place
    and (before.errand.roof is some(roof)
      and @is_borne_by(k, roof, met)
      and @needs_no_wall(k, body, roof, met))
    and body.velocity == Vec2.zero()
    and body.spin == 0
    and after.drops_touching == 0
    and leans_on_no_toy(k, met)
  rested = if rests_unaided { min(before.delivery.rested_ticks + 1, 90) } else { 0 }
  dry_ticks = if after.drops_touching == 0 { before.dry_ticks + 1 } else { 0 }
  is_held_by_water = dry_ticks < 30 and (@is_on_own_roof(k, body, met) or is_aloft(k, met))
  may_be_stuck = not rests_unaided and not after.delivery.is_done and not is_held_by_water

  identical(after.errand, before.errand)
    and after.dry_ticks == dry_ticks
    and after.delivery.rested_ticks == rested
    and after.delivery.is_done == (rested == 90 or (before.delivery.is_done and is_in_place))
    and (after.stranded_ticks == 0
      or (may_be_stuck and after.stranded_ticks == before.stranded_ticks + 1))
}

spec fn World.is_over_roof(self, body: Body, roof: Size) -> Bool {
  house = @street.houses.get(roof) else return false
  abs(body.at.x - house.x) < house.width / 2 and 0 < body.at.y - house.height < body.reach + 1
}

// A toy that's perched on its roof's rim is on that roof too.
spec fn World.is_on_own_roof(self, k: Size, body: Body, met: [Contact]) -> Bool {
  roof = @toys.get(k)?.errand.roof else return false
  @is_over_roof(body, roof) or @is_borne_by(k, roof, met)
}

// Whatever touches toy k is beside it or above it.
spec fn is_aloft(k: Size, met: [Contact]) -> Bool {
  every contact in met {
    not (contact.body == k and contact.normal.y > 0.3)
      and not (contact.partner == :body(k) and contact.normal.y < -0.3)
  }
}

spec fn World.is_borne_by(self, k: Size, house: Size, met: [Contact]) -> Bool {
  any contact in met {
    contact.body == k and contact.normal.y > 0.5 and @is_with(house, contact)
  }
}

// Toy k touches no scenery but this house, or else has a level footing on it to each side of its
// middle.
spec fn World.needs_no_wall(self, k: Size, body: Body, house: Size, met: [Contact]) -> Bool {
  touches_no_other = every contact in met {
    if contact.body == k and contact.partner is :scenery(_) { @is_with(house, contact) }
  }

  has_left_foot = any foot in met {
    foot.body == k and @is_with(house, foot) and foot.normal.y > 0.9 and foot.at.x < body.at.x
  }

  has_right_foot = any foot in met {
    foot.body == k and @is_with(house, foot) and foot.normal.y > 0.9 and foot.at.x > body.at.x
  }

  touches_no_other or (has_left_foot and has_right_foot)
}

spec fn World.is_with(self, house: Size, contact: Contact) -> Bool {
  contact.partner is :scenery(part) and @surfaces.get(part) == some(:house(house))
}

// Any other toy that touches toy k presses down on it.
spec fn leans_on_no_toy(k: Size, met: [Contact]) -> Bool {
  every contact in met {
    if contact.partner is :body(other) {
      not (contact.body == k and contact.normal.y > -0.7)
        and not (other == k and contact.normal.y < 0.7)
    }
  }
}

fn World.swing_jets(edit self) {
  var riders = List<Vec2>()
  for k, toy in @toys {
    if not toy.delivery.is_done { riders.push(@bodies[k].at) }
  }

  @fountains.step(riders)
}

fn World.pour(edit self) {
  claim @drops.size == old @drops.size + water_main.supply

  @drops.append(@fountains.spout(@tick))
}

fn World.look_after(edit self, k: Size, drops_touching: Size, met: [Contact]) {
  require k < @toys.size
  claim identical(self, World { ..old self, toys: @toys, bodies: @bodies })
    and @toys.size == old @toys.size
  claim every j in 0..@toys.size {
    j == k or identical((@toys[j], @bodies[j]), old (@toys[j], @bodies[j]))
  }

  claim @toys[k].drops_touching == drops_touching
  claim (old self).is_judged(k, old @bodies[k], met, @toys[k])
  claim @gives_no_help(k, old @bodies[k], met)

  @toys[k].drops_touching = drops_touching
  seen = @sighting(k, met)
  @toys[k].note(seen)
  @toys[k].unlifted_ticks = if @sits_in_jet(k) { @toys[k].unlifted_ticks + 1 } else { 0 }

  is_on_road = met.any(contact => @stands_on(k, :road, contact))
  drain = if is_on_road { gutter.drain_for(@street, @bodies[k].at.x) } else { none }
  if drain is some(x) { gutter.sweep(edit @bodies[k], x) }

  is_stranded = drain is none and @is_lodged(k, seen, met)
  @toys[k].stranded_ticks = if is_stranded { @toys[k].stranded_ticks + 1 } else { 0 }
  if @toys[k].stranded_ticks >= patience_ticks { @put_back(k) }
}

fn Toy.note(edit self, seen: Sighting) {
  @delivery.watch(seen)
  @ticks_delivered = if @delivery.is_done { @ticks_delivered + 1 } else { 0 }
  @is_in_place = seen.is_in_place
  @dry_ticks = if seen.drops_touching == 0 { @dry_ticks + 1 } else { 0 }
}

pub fn Toy.is_wet(self) -> Bool { @dry_ticks < ticks_to_dry }

// Whether a toy is on the road in a jet, and not just under the spray from one.
fn World.sits_in_jet(self, k: Size) -> Bool {
  body = @bodies[k]
  @toys[k].is_wet() and body.clearance() < highest_hop and @fountains.passes(body.at, body.reach)
}

// Whether a toy has stopped somewhere that it can't be delivered.
fn World.is_lodged(self, k: Size, seen: Sighting, met: [Contact]) -> Bool {
  if @toys[k].delivery.is_done or @bodies[k].velocity.length() > 0.5 { return false }
  if @is_held_by_water(k, seen, met) { return false }
  if met.any(contact => contact.carries(k)) { return @bodies[k].top_speed() < 0.1 }
  is_settling = seen.is_in_place and seen.touches_roof and not @leans_on_wall(k, met)
  not is_settling and met.any(contact => contact.body == k and contact.partner is :scenery(_))
}

// Whether the player may free a toy just by moving the water.
fn World.is_held_by_water(self, k: Size, seen: Sighting, met: [Contact]) -> Bool {
  is_on_own_roof = seen.is_in_place or seen.touches_roof
  @toys[k].is_wet() and (is_on_own_roof or not met.any(contact => contact.is_beneath(k)))
}

fn World.sighting(self, k: Size, met: [Contact]) -> Sighting {
  roof = @toys[k].errand.roof
  Sighting {
    is_in_place: roof is some(own) and @street.houses[own].has_on_top(@bodies[k]),
    touches_roof: roof is some(own) and met.any(contact => @stands_on(k, :house(own), contact)),
    is_still: @bodies[k].is_still(),
    is_propped: met.any(contact => contact.props_up(k)) or @leans_on_wall(k, met),
    drops_touching: @toys[k].drops_touching,
  }
}

// A toy that has a level footing to each side of its middle can touch a wall without needing it.
fn World.leans_on_wall(self, k: Size, met: [Contact]) -> Bool {
  own = Surface.house(@toys[k].errand.roof else return false)
  middle = @bodies[k].at.x
  touches_wall =
    met.any(it => it.body == k and it.partner is :scenery(part) and @surfaces[part] != own)
  is_steady = met.any(it => @stands_on(k, own, it) and it.is_level() and it.at.x < middle)
    and met.any(it => @stands_on(k, own, it) and it.is_level() and it.at.x > middle)
  touches_wall and not is_steady
}

fn World.stands_on(self, k: Size, surface: Surface, contact: Contact) -> Bool {
  contact.body == k
    and contact.normal.y > 0.5
    and contact.partner is :scenery(part)
    and @surfaces[part] == surface
}

// The toy goes to the free hole that's nearest to where it started, or waits for one.
fn World.put_back(edit self, k: Size) {
  require k < @toys.size
  claim identical(@bodies[k], old @bodies[k])
    or identical(@bodies[k], Body.on_road(@toys[k].errand.kind, @bodies[k].at.x))

  errand = @toys[k].errand
  places = @street.holes.map(x => Body.on_road(errand.kind, x)).filter(body => @has_room_for(body))
  @bodies[k] = places.min_by(body => abs(body.at.x - errand.x)) else return
}

fn World.has_room_for(self, body: Body) -> Bool {
  @bodies.all(other => (other.at - body.at).length() > other.reach + body.reach)
}

pub fn World.is_finished(self) -> Bool {
  spec has_errands = any errand in @street.errands { errand.roof is not none }
  spec is_one_left = any toy in @toys { toy.errand.roof is not none and not toy.delivery.is_done }
  claim result == (has_errands and not is_one_left)

  not @street.is_playground() and @toys.all(toy => toy.errand.roof is none or toy.delivery.is_done)
}

pub spec fn World.differs_only_at_the_holes(self, other: World) -> Bool {
  identical(self, World { ..other, fountains: @fountains })
}
