import shading { abs }

fn drops_from(fountains: Fountains, x: F32) -> List<Drop> {
  fountains.spout(7).filter(drop => abs(drop.at.x - x) < 0.6)
}

test "drops leave only the uncovered holes, and leave faster once one is covered" {
  var fountains = Fountains([-5, 0, 5])
  expect drops_from(fountains, 5).all(drop => 12.5 < drop.velocity.y < 13.6)
  fountains.toggle(0)
  for _ in 0..120 { fountains.step([]) }
  expect drops_from(fountains, -5).is_empty()
  expect drops_from(fountains, 0).size == 15 and drops_from(fountains, 5).size == 15
  expect drops_from(fountains, 5).all(drop => 14.1 < drop.velocity.y < 15.3)
}

test "a jet swings to where it's aimed, as far as it can" {
  var fountains = Fountains([-5, 5])
  fountains.aim(1, 3)
  fountains.step([])
  expect 0 < fountains.jets[1].lean < 0.02
  for _ in 0..60 { fountains.step([]) }
  expect drops_from(fountains, 5)
    .all(drop => abs(drop.velocity.x.atan2(drop.velocity.y) - 0.5) < 0.05)
  expect drops_from(fountains, -5).all(drop => abs(drop.velocity.x) < 0.6)
}

test "only a jet with a toy on it swings gently" {
  var fountains = Fountains([-5, 5])
  for hole in 0..2 { fountains.aim(hole, 0.4) }
  for _ in 0..30 { fountains.step([vec2(5, 6)]) }
  expect fountains.jets[0].lean > 0.39 and 0.02 < fountains.jets[1].lean < 0.03
}

test "each quarter that a valve is narrowed makes its jet thinner, and no other" {
  var fountains = Fountains([-5, 5])
  for width in [F32(0.85), 0.64, 0.43, 0.22] {
    drops = List.filled_by(60, tick => fountains.spout(tick)).flat_map(it => it)
    reach = drops.filter(it => it.at.x < 0).map(it => abs(it.at.x + 5)).max() else 0
    expect abs(reach * 2 - width) < 0.03 and drops.any(it => it.at.x > 5.4)
    fountains.turn(0, -1)
  }
}
