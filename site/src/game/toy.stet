// What's remembered of a toy from one tick to the next, and what the player is told of it.
import ../physics/units { ticks_per_second }
import ../rules/delivery { Delivery, Sighting }
import ./streets { Errand }

// A toy that's dry for a moment between two drops is still being splashed.
const ticks_to_dry = 30

// A toy may stop for a moment and then tumble on, so the player is told that it's stuck only after
// a second. After four it's put back on the road.
const ticks_to_call_stuck = ticks_per_second
const ticks_to_put_back = 4 * ticks_per_second

// A jet has this long to lift a toy before the player is told that it needs more water.
const ticks_to_call_unlifted = 2 * ticks_per_second

// All that's known of a toy besides its body. `Toy.note` keeps it up to date.
pub data Toy {
  errand: Errand,
  delivery: Delivery = Delivery(),
  drops_touching: Size = 0,
  is_in_place: Bool = false,
  // How long it is since a drop touched it. From 0, a toy that no water has reached would count as
  // wet for its first half second, so this starts at the point where a toy has dried.
  dry_ticks: Int = ticks_to_dry,
  // How long its delivery has counted, which times the confetti and the cheers.
  ticks_delivered: Int = 0,
  // How long it has sat wet on the road in a jet.
  unlifted_ticks: Int = 0,
  // How long it has been stuck where it can't be delivered.
  stuck_ticks: Int = 0,
}

// Where a toy is in one tick, whether it's wet or dry. `looks_stuck` says that it has stopped
// where it can neither settle on its roof nor be swept back to a hole, and `is_aloft` that there's
// nothing beneath it.
pub data Whereabouts { is_on_road_in_jet: Bool, looks_stuck: Bool, is_aloft: Bool }

pub table Stage | label: Str {
  waiting       | "to deliver"
  unlifted      | "needs more water"
  stuck         | "is stuck, and will be put back"
  splashed      | "is being splashed"
  settling      | "is settling"
  delivered     | "delivered"
}

// Takes in one tick. Each counter goes up for as long as its condition holds, and is 0 otherwise.
pub fn Toy.note(edit self, seen: Sighting, place: Whereabouts) {
  @delivery.watch(seen)
  (@drops_touching, @is_in_place) = (seen.drops_touching, seen.is_in_place)
  @dry_ticks = if seen.drops_touching == 0 { @dry_ticks + 1 } else { 0 }
  @ticks_delivered = if @delivery.is_done { @ticks_delivered + 1 } else { 0 }
  @unlifted_ticks = if @is_wet() and place.is_on_road_in_jet { @unlifted_ticks + 1 } else { 0 }

  // A toy isn't stuck if the player may free it just by moving the water.
  is_held_by_water = @is_wet() and (seen.is_in_place or seen.touches_roof or place.is_aloft)
  is_stuck = place.looks_stuck and not @delivery.is_done and not is_held_by_water
  @stuck_ticks = if is_stuck { @stuck_ticks + 1 } else { 0 }
}

pub fn Toy.is_wet(self) -> Bool { @dry_ticks < ticks_to_dry }

pub fn Toy.should_be_put_back(self) -> Bool { @stuck_ticks >= ticks_to_put_back }

pub fn Toy.stage(self) -> Stage {
  if @delivery.is_done { return :delivered }
  if @stuck_ticks > ticks_to_call_stuck { return :stuck }
  if @unlifted_ticks >= ticks_to_call_unlifted { return :unlifted }
  if not @is_in_place { return :waiting }
  if @is_wet() { :splashed } else { :settling }
}

test "the player is told why a toy on a roof doesn't count yet" {
  toy = Toy { errand: Errand { kind: :beach_ball, x: 5, roof: 2 } }
  expect Toy { ..toy, stuck_ticks: 60 }.stage() == :waiting
  expect Toy { ..toy, stuck_ticks: each(61, 100) }.stage() == :stuck
  expect Toy { ..toy, is_in_place: true, dry_ticks: 5 }.stage() == :splashed
}
