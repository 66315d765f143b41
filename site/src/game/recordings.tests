// Recordings of the game, each boiled down to one number for a street. They show that a change has
// left play exactly as it was. If one fails and you meant to change what it guards, record its
// numbers again, and say so in the commit.
//
// A recording also depends on the moves that it's given. Those come from `any_order` and
// `worked_at_random`, and from dice that are seeded by a street's position. Editing either
// function, or moving a street, spoils a recording even though the game plays the same.
import random
import shading { vec2 }
import ./hands { tapped }
import ./session { Order, Session, any_order, worked_at_random }
import ./streets {
  bin_day, duck_crossing, lantern_square, moving_day, no_parking, playground, puddle_lane,
  relay_road, rush_hour,
}
import ./world { World }

// Adds the place of every drop and toy to a fingerprint.
fn with_places(take print: u32, world: World) -> u32 {
  for at in world.drops.map(drop => drop.at) + world.bodies.map(body => body.at) {
    print = (print *% 31 +% at.x.bits()) *% 31 +% at.y.bits()
  }

  print
}

// Plays a street for 20 seconds with its lids and leans, and leaves every valve fully open.
fn fingerprint_with_lids(street: Size) -> u32 {
  var session = Session(street), dice = random.new(1), print: u32 = 0
  for tick in 0..20 * 60 {
    if tick % 90 == 89 {
      session.obey(:move(:toggle(dice.below(session.world.street.holes.size))))
      session.obey(:move(:choose(1)))
      for _ in 0..3 { session.obey(:move(:lean(dice.below(3) - 1))) }
    }

    session.step()
    print = with_places(print, session.world)
  }

  print
}

// This guards the physics, and how whole holes share the main: where every drop and toy is in every
// tick. Rush Hour was never recorded this way.
test fingerprint_with_lids {
  puddle_lane    => 451609492
  relay_road     => 693405274
  bin_day        => 195752801
  duck_crossing  => 595124958
  moving_day     => 1224581483
  no_parking     => 3362357339
  lantern_square => 1331655926
  playground     => 3618925844
}

// Plays a street for 15 seconds by `any_order`, and then leaves five to the plumber.
fn fingerprint_with_valves(street: Size) -> u32 {
  var session = Session(street), dice = random.new(u64(street)), print: u32 = 0
  for tick in 0..20 * 60 {
    if tick < 15 * 60 and tick % 6 == 0 {
      order = any_order(edit dice)
      if is_recorded(session, order) { session.obey(order) }
    }

    if tick == 15 * 60 and street != playground { session.obey(:toggle_plumber) }
    session.step()
    print = with_places(print, session.world)
  }

  print
}

// Whether an order leaves the run with the player, and narrows no valve past a quarter.
fn is_recorded(session: Session, order: Order) -> Bool {
  settings = session.world.fountains.main.settings
  match order {
    :open(_) | :restart | :toggle_plumber => false
    :move(:turn(hole, -1)) => settings.get(hole) != 1
    :move(:turn_chosen(-1)) => settings[session.hands.chosen else 0] != 1
    else => true
  }
}

// This guards the same for narrowed valves, and also what pointers, keys, the toy box and the
// plumber do. It shuts no valve.
test fingerprint_with_valves {
  puddle_lane    => 1004170348
  relay_road     => 2337624074
  bin_day        => 410151819
  duck_crossing  => 314326066
  moving_day     => 2722705877
  no_parking     => 1203638132
  lantern_square => 1632744452
  rush_hour      => 2358588661
  playground     => 2836984626
}

// Taps all over a street, wherever no drop is within a meter, and boils down which hole each tap
// chooses and whether it moves a lid.
fn fingerprint_of_dry_taps(street: Size) -> u32 {
  session = worked_at_random(street, 0)
  var print: u32 = 0
  for k in 0..40 * 24 {
    at = vec2(F32(k % 40) - 19.6, F32(k / 40) - 4.7)
    if session.world.drops.any(drop => (drop.at - at).length() < 1) { continue }
    next = tapped(session, at)
    has_moved_a_lid = next.world.fountains.main != session.world.fountains.main
    print = print *% 31 +% u32((next.hands.chosen else 6) * 2 + if has_moved_a_lid { 1 } else { 0 })
  }

  print
}

// This guards which hole a press away from the water takes, and how far a tap reaches.
test fingerprint_of_dry_taps {
  puddle_lane    => 3177395383
  relay_road     => 3205910289
  bin_day        => 3253857015
  duck_crossing  => 1911945550
  moving_day     => 1600858766
  no_parking     => 4143706321
  lantern_square => 3251204700
  rush_hour      => 3183281816
  playground     => 2083556739
}
