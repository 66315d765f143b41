import shading { abs, direction, vec2 }
import ./kinds { Kind }

const floor = Block.box(0, -2, 200, 4, 0)

fn run_for(edit bodies: [Body], seconds: Int) {
  for _ in 0..seconds * 60 { _ = step(edit bodies, [floor]) }
}

test "every kind of toy falls at the same rate, however it spins" {
  var bodies = [Body { ..Body(each(Kind.all), vec2(0, 50)), velocity: vec2(5, 0), spin: 9 }]
  run_for(edit bodies, 2)
  expect abs(bodies[0].velocity.y + 18) < 0.001 and abs(bodies[0].at.y - 32) < 0.1
}

test "a toy that's dropped at any angle comes to rest on the floor" {
  var bodies = [Body { ..Body(each(Kind.all), vec2(0, 14)), facing: direction(F32(each(0..6))) }]
  run_for(edit bodies, 12)
  lowest = bodies[0].placed_blocks().map(part => part.center.y - part.extent().y).min()
  expect bodies[0].is_still() and lowest is some(y) and abs(y) < 0.02
}

test "a ball that's put on a piano is propped up by it, and not the other way around" {
  var bodies = [Body.on_road(:piano, 0), Body(:football, vec2(0, 3))]
  run_for(edit bodies, 3)
  met = step(edit bodies, [floor])
  expect abs(bodies[1].at.y - 2.62) < 0.03
  expect met.any(contact => contact.props_up(1)) and not met.any(contact => contact.props_up(0))
}

test "a shove off the center twists a toy as well as moving it" {
  var bin = Body(:green_bin, vec2(0, 5))
  bin.shove(vec2(0.5, 4), vec2(0, bin.kind.mass))
  expect bin.velocity == vec2(0, 1) and bin.spin > 0
}

// The energy of the toys' heights, speeds and spins.
fn energy(bodies: [Body]) -> F32 {
  var total: F32 = 0
  for body in bodies {
    total += body.kind.mass * (9 * body.at.y + body.velocity.length_squared() / 2)
    total += body.inertia() * body.spin * body.spin / 2
  }

  total
}

test "knocks are no source of lift, so two toys that tumble never regain the energy they lose" {
  lower = Body { ..Body(each(Kind.all), vec2(0, 3)), facing: direction(1) }
  var bodies = [lower, Body(each(Kind.all), vec2(0.4, 8))]
  start = energy(bodies)
  var least = start
  for _ in 0..300 {
    _ = step(edit bodies, [floor])

    // Easing an overlap apart gives a little back.
    expect energy(bodies) < least + start * 0.05
    least = min(least, energy(bodies))
  }
}

test "a toy meets the floor only within 3 centimeters of it" {
  resting = Body.on_road(each(Kind.all), 0)
  expect not contacts.find([Body { ..resting, at: resting.at + vec2(0, 0.029) }], [floor])
    .is_empty()
  expect contacts.find([Body { ..resting, at: resting.at + vec2(0, 0.031) }], [floor]).is_empty()
}
