// What becomes of each toy once it has moved. It may be delivered, swept along or put back.
part of world

// A jet that can't lift a toy may still make it hop this high.
const highest_hop: F32 = 0.3

fn World.look_after(edit self, k: Size, drops_touching: Size, met: [Contact]) {
  require k < @toys.size
  claim identical(self, World { ..old self, toys: @toys, bodies: @bodies })
    and @toys.size == old @toys.size
  claim every j in 0..@toys.size {
    j == k or identical((@toys[j], @bodies[j]), old (@toys[j], @bodies[j]))
  }

  claim @toys[k].drops_touching == drops_touching
  claim (old self).is_judged(k, old @bodies[k], met, @toys[k])
  claim @gives_no_help(k, old @bodies[k], met)

  seen = @sighting(k, drops_touching, met)
  is_on_road = met.any(contact => @stands_on(k, :road, contact))
  drain = if is_on_road { gutter.drain_for(@street, @bodies[k].at.x) } else { none }
  place = Whereabouts {
    is_on_road_in_jet: @sits_in_jet(@bodies[k]),
    looks_stuck: drain is none and @looks_stuck(k, seen, met),
    is_aloft: not met.any(contact => contact.is_beneath(k)),
  }

  @toys[k].note(seen, place)
  if drain is some(x) { gutter.sweep(edit @bodies[k], x) }
  if @toys[k].should_be_put_back() { @put_back(k) }
}

fn World.sighting(self, k: Size, drops_touching: Size, met: [Contact]) -> Sighting {
  roof = @toys[k].errand.roof
  Sighting {
    is_in_place: roof is some(own) and @street.houses[own].has_on_top(@bodies[k]),
    touches_roof: roof is some(own) and met.any(contact => @stands_on(k, :house(own), contact)),
    is_still: @bodies[k].is_still(),
    is_propped: met.any(contact => contact.props_up(k)) or @leans_on_wall(k, met),
    drops_touching,
  }
}

// Whether a toy is on the road in a jet, and not just under the spray from one.
fn World.sits_in_jet(self, body: Body) -> Bool {
  @fountains.passes(body.at, body.reach) and body.clearance() < highest_hop
}

// Whether a toy has stopped on another toy, or against any scenery without settling on its roof.
fn World.looks_stuck(self, k: Size, seen: Sighting, met: [Contact]) -> Bool {
  if @bodies[k].velocity.length() > 0.5 { return false }
  if met.any(contact => contact.carries(k)) { return @bodies[k].top_speed() < 0.1 }
  is_settling = seen.is_in_place and seen.touches_roof and not @leans_on_wall(k, met)
  not is_settling and met.any(contact => contact.body == k and contact.partner is :scenery(_))
}

// A toy that has a level footing to each side of its middle can touch a wall without needing it.
fn World.leans_on_wall(self, k: Size, met: [Contact]) -> Bool {
  own = Surface.house(@toys[k].errand.roof else return false)
  middle = @bodies[k].at.x
  touches_wall =
    met.any(it => it.body == k and it.partner is :scenery(part) and @surfaces[part] != own)
  is_steady = met.any(it => @stands_on(k, own, it) and it.is_level() and it.at.x < middle)
    and met.any(it => @stands_on(k, own, it) and it.is_level() and it.at.x > middle)
  touches_wall and not is_steady
}

fn World.stands_on(self, k: Size, surface: Surface, contact: Contact) -> Bool {
  contact.body == k
    and contact.normal.y > 0.5
    and contact.partner is :scenery(part)
    and @surfaces[part] == surface
}

// The toy goes to the free hole that's nearest to where it started, or waits for one.
fn World.put_back(edit self, k: Size) {
  require k < @toys.size
  claim identical(@bodies[k], old @bodies[k])
    or identical(@bodies[k], Body.on_road(@toys[k].errand.kind, @bodies[k].at.x))

  errand = @toys[k].errand
  places = @street.holes.map(x => Body.on_road(errand.kind, x)).filter(body => @has_room_for(body))
  @bodies[k] = places.min_by(body => abs(body.at.x - errand.x)) else return
}
