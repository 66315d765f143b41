// When a toy counts as delivered.

// A toy has to rest for a second and a half.
pub const ticks_to_settle = 90

// What was seen of a toy in one tick. `is_in_place` says that it's just above its own roof, though
// it may be in mid-bounce, and `is_propped` that it's leaning on a wall, or that another toy is
// under it or against its side.
pub data Sighting {
  is_in_place: Bool,
  touches_roof: Bool,
  is_still: Bool,
  is_propped: Bool,
  drops_touching: Size,
}

pub type Delivery { pub readonly rested_ticks: Int, pub readonly is_done: Bool }
  claim 0 <= @rested_ticks <= ticks_to_settle

pub fn Delivery.new() -> Delivery {
  claim result.rested_ticks == 0 and not result.is_done

  Delivery { rested_ticks: 0, is_done: false }
}

spec fn rests_unaided(seen: Sighting) -> Bool {
  seen.is_in_place
    and seen.touches_roof
    and seen.is_still
    and not seen.is_propped
    and seen.drops_touching == 0
}

// Spray doesn't undo a delivery, but being knocked off the roof does.
pub fn Delivery.watch(edit self, seen: Sighting) {
  claim @rested_ticks
    == if rests_unaided(seen) { min(old @rested_ticks + 1, ticks_to_settle) } else { 0 }
  claim @is_done == (@rested_ticks == ticks_to_settle or (old @is_done and seen.is_in_place))

  // Nobody gets the credit for a toy that's somewhere else.
  claim if @is_done { seen.is_in_place }

  is_aided = seen.drops_touching > 0 or seen.is_propped
  is_resting = seen.is_in_place and seen.touches_roof and seen.is_still
  @rested_ticks = if is_resting and not is_aided {
    min(@rested_ticks + 1, ticks_to_settle)
  } else {
    0
  }

  @is_done = seen.is_in_place and (@is_done or @rested_ticks == ticks_to_settle)
}

spec fn after(history: [Sighting]) -> Delivery {
  claim result.rested_ticks <= history.size
  claim every tick in history.size - result.rested_ticks..history.size {
    rests_unaided(history[tick])
  }

  latest = history.last() else return Delivery()
  var delivery = after(history[..history.size - 1])
  delivery.watch(latest)
  delivery
}

// Whatever has happened to a toy, when its delivery is counted it has rested unaided on its roof
// for each of the last 90 ticks.
pub proof fn counts_only_after_an_unbroken_rest(history: [Sighting]) {
  require history.size > 0
  require after(history).is_done and not after(history[..history.size - 1]).is_done
  claim history.size >= 90
  claim every tick in history.size - 90..history.size { rests_unaided(history[tick]) }
}
