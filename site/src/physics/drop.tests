test "a drop splashes off a wall, and soon soaks away" {
  wall = Block.box(3, 5, 4, 10, 0)
  var drops: List<Drop> = [Drop { at: vec2(0, 5), velocity: vec2(15, 0), luck: 0.5, hole: 0 }]
  for _ in 0..20 { fly(edit drops, [wall]) }
  expect drops[0].at.x <= 1 and drops[0].velocity.x < 0
  for _ in 0..20 { fly(edit drops, [wall]) }
  expect drops.is_empty()
}

test "a drop that loses touch with its toy falls again" {
  var drops: List<Drop> = [
    Drop { at: vec2(0, 5), velocity: vec2(1, 0), luck: 0.5, hole: 0, phase: :clinging },
  ]
  for _ in 0..2 { fly(edit drops, []) }
  expect drops[0].phase == :spray and drops[0].velocity.y < 0
}
