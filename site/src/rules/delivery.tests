const at_rest = Sighting {
  is_in_place: true,
  touches_roof: true,
  is_still: true,
  is_propped: false,
  drops_touching: 0,
}

fn watch_for(edit delivery: Delivery, ticks: Int, seen: Sighting) {
  for _ in 0..ticks { delivery.watch(seen) }
}

test "one drop starts the wait again" {
  var delivery = Delivery()
  watch_for(edit delivery, 89, at_rest)
  delivery.watch(Sighting { ..at_rest, drops_touching: 1 })
  watch_for(edit delivery, 89, at_rest)
  expect not delivery.is_done
  delivery.watch(at_rest)
  expect delivery.is_done
}

test "a delivery outlasts a splash, but not a fall" {
  var delivery = Delivery()
  watch_for(edit delivery, 90, at_rest)
  delivery.watch(Sighting { ..at_rest, drops_touching: 5, is_still: false })
  expect delivery.is_done
  delivery.watch(Sighting { ..at_rest, is_in_place: false })
  expect not delivery.is_done
}
