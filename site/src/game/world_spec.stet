// The terms in which the world's claims are stated. None of this runs. It's written apart from the
// code that it checks, with its own numbers, so that one slip can't change both. Keep it that way.
part of world

// A toy is left just as it has moved, with two exceptions. One on the road may be pushed along it,
// and one that's been stuck for four seconds is put back there.
spec fn World.gives_no_help(self, k: Size, moved: Body, met: [Contact]) -> Bool {
  require k < @toys.size

  (toy, body) = (@toys[k], @bodies[k])
  if is_clear(k, met) { return identical(body, moved) }
  is_on_road = any contact in met {
    contact.body == k and contact.partner is :scenery(part) and @surfaces.get(part) == some(:road)
  }

  identical(body, moved)
    or (is_on_road and gutter.is_pushed_sideways(moved, body))
    or (toy.stuck_ticks >= 240 and identical(body, Body.on_road(toy.errand.kind, body.at.x)))
}

// Whether `after` is what toy k should become in a tick that leaves it with this body and these
// contacts. This is written apart from `sighting` and its helpers, so that it can check them.
spec fn World.is_judged(self, k: Size, body: Body, met: [Contact], after: Toy) -> Bool {
  before = @toys.get(k) else return false
  is_in_place = before.errand.roof is some(own) and @is_over_roof(body, own)
  rests_unaided = is_in_place
    and (before.errand.roof is some(roof)
      and @is_borne_by(k, roof, met)
      and @needs_no_wall(k, body, roof, met))
    and body.velocity == Vec2.zero()
    and body.spin == 0
    and after.drops_touching == 0
    and leans_on_no_toy(k, met)
  rested = if rests_unaided { min(before.delivery.rested_ticks + 1, 90) } else { 0 }
  dry_ticks = if after.drops_touching == 0 { before.dry_ticks + 1 } else { 0 }
  is_held_by_water = dry_ticks < 30 and (@is_on_own_roof(k, body, met) or is_aloft(k, met))
  may_be_stuck = not rests_unaided and not after.delivery.is_done and not is_held_by_water

  identical(after.errand, before.errand)
    and after.dry_ticks == dry_ticks
    and after.delivery.rested_ticks == rested
    and after.delivery.is_done == (rested == 90 or (before.delivery.is_done and is_in_place))
    and (after.stuck_ticks == 0 or (may_be_stuck and after.stuck_ticks == before.stuck_ticks + 1))
}

spec fn World.is_over_roof(self, body: Body, roof: Size) -> Bool {
  house = @street.houses.get(roof) else return false
  abs(body.at.x - house.x) < house.width / 2 and 0 < body.at.y - house.height < body.reach + 1
}

// A toy that's perched on its roof's rim is on that roof too.
spec fn World.is_on_own_roof(self, k: Size, body: Body, met: [Contact]) -> Bool {
  roof = @toys.get(k)?.errand.roof else return false
  @is_over_roof(body, roof) or @is_borne_by(k, roof, met)
}

// Whatever touches toy k is beside it or above it.
spec fn is_aloft(k: Size, met: [Contact]) -> Bool {
  every contact in met {
    not (contact.body == k and contact.normal.y > 0.3)
      and not (contact.partner == :body(k) and contact.normal.y < -0.3)
  }
}

spec fn World.is_borne_by(self, k: Size, house: Size, met: [Contact]) -> Bool {
  any contact in met {
    contact.body == k and contact.normal.y > 0.5 and @is_with(house, contact)
  }
}

// Toy k touches no scenery but this house, or else has a level footing on it to each side of its
// middle.
spec fn World.needs_no_wall(self, k: Size, body: Body, house: Size, met: [Contact]) -> Bool {
  touches_no_other = every contact in met {
    if contact.body == k and contact.partner is :scenery(_) { @is_with(house, contact) }
  }

  has_left_foot = any foot in met {
    foot.body == k and @is_with(house, foot) and foot.normal.y > 0.9 and foot.at.x < body.at.x
  }

  has_right_foot = any foot in met {
    foot.body == k and @is_with(house, foot) and foot.normal.y > 0.9 and foot.at.x > body.at.x
  }

  touches_no_other or (has_left_foot and has_right_foot)
}

spec fn World.is_with(self, house: Size, contact: Contact) -> Bool {
  contact.partner is :scenery(part) and @surfaces.get(part) == some(:house(house))
}

// Any other toy that touches toy k presses down on it.
spec fn leans_on_no_toy(k: Size, met: [Contact]) -> Bool {
  every contact in met {
    if contact.partner is :body(other) {
      not (contact.body == k and contact.normal.y > -0.7)
        and not (other == k and contact.normal.y < 0.7)
    }
  }
}

pub spec fn World.differs_only_at_the_holes(self, other: World) -> Bool {
  identical(self, World { ..other, fountains: @fountains })
}
