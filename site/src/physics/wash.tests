import shading { abs, direction, vec2 }
import ./block { Block }
import ./drop { Phase, fly }
import ./fountains { Fountains }
import ./kinds { Kind }
import ./solids

// Puts a toy over the first of some holes, leans that jet after four seconds, and returns where the
// toy is after each second.
fn ride(kind: Kind, holes: Size, lean: F32, seconds: Int) -> List<Vec2> {
  var jets = Fountains(List.filled_by(holes, k => F32(k) * 100))
  var bodies = [Body.on_road(kind, 0.15)], drops = List<Drop>(), path = List<Vec2>()
  for tick in 1..=seconds * 60 {
    if tick == 240 { jets.aim(0, lean) }
    jets.step([bodies[0].at])
    drops.append(jets.spout(tick))
    fly(edit drops, [])
    _ = wash(edit bodies[0], edit drops)
    _ = solids.step(edit bodies, [Block.box(0, -2, 200, 4, 0)])
    if tick % 60 == 0 { path.push(bodies[0].at) }
  }

  path
}

test "one jet with the whole supply holds up any toy" {
  kind = each(Kind.all)

  // A car sheds water when it tips, so it dips until it levels out again.
  lowest: F32 = if kind == :car { 7.5 } else { 10 }
  expect ride(kind, 1, 0, 9)[4..].all(at => abs(at.x) < 1.5 and lowest < at.y < 16)
}

test "a shared supply holds a ball lower, and leaves a car parked" {
  expect ride(:football, 3, 0, 7)[3..].all(at => 7 < at.y < 9)
  expect ride(:car, 3, 0, 7).all(at => at.y < 0.9)
}

test "a ball follows a leaning jet, and hangs in it with nothing below" {
  expect ride(:beach_ball, 3, -0.14, 20)[7..].all(at => -3 < at.x < -1.1 and at.y > 6)
}

test "a ball that rides at the very top of a leaning jet is washed over the arch" {
  path = ride(:beach_ball, 2, -0.2, 15)
  expect path.any(at => at.x < -3 and at.y > 9) and path[14].y < 2
}

// Sends a thin stream up at `x`, past a toy whose middle is at 0, and returns the toy.
fn after_a_stream(kind: Kind, x: F32) -> Body {
  var body = Body(kind, vec2(0, 5))
  var drops = List.filled_by(20, k => Drop {
    at: vec2(x, 3),
    velocity: vec2(0, 12),
    luck: F32(k) / 20,
    hole: 0,
  })

  for _ in 0..40 {
    fly(edit drops, [])
    _ = wash(edit body, edit drops)
  }

  body
}

test "water that curls around a ball lifts it, spins it and draws it toward the stream" {
  side: F32 = each(-1, 1)
  ball = after_a_stream(each(Kind.beach_ball, Kind.football, Kind.bowling_ball), side * 0.5)
  expect ball.velocity.x * side > 0.05 and ball.velocity.y > 0.05 and ball.spin * side > 0
}

test "water that just misses a ball does nothing to it" {
  expect after_a_stream(:beach_ball, 1.16) == Body(:beach_ball, vec2(0, 5))
}

test "a toy gains the momentum that a drop loses" (x: i8, across: i8, up: u8) {
  var body = Body(:piano, vec2(0, 5))
  thrown = vec2(F32(across), F32(up) + 1) / 16
  var drops = [Drop { at: vec2(F32(x) / 128, 4.2), velocity: thrown, luck: 0.3, hole: 0 }]
  expect wash(edit body, edit drops) == 1

  // Past the flat of the underside, a drop may curl up around the corner and pull the toy down.
  expect if abs(F32(x) / 128) <= 0.85 { body.velocity.y > 0 } else { body.velocity.length() > 0 }
  expect (body.velocity * body.kind.mass + drops[0].velocity - thrown).length() < 0.001
}

// A drop every 11 centimeters, all over a toy whose middle is at (0, 5) and well past its edges.
fn downpour() -> List<Drop> {
  List.filled_by(55 * 55, k => Drop {
    at: vec2(F32(k % 55 - 27), F32(k / 55 - 27)) * 0.11 + vec2(0, 5),
    velocity: direction(F32(k)) * F32(k % 17),
    luck: F32(k % 10) / 10,
    hole: 0,
    phase: Phase.all[k % 4],
    stream: vec2(0, 1),
  })
}

test "every kind of toy gains what any drop loses, however it's turned or moving" {
  start = Body {
    ..Body(each(Kind.all), vec2(0, 5)),
    facing: direction(each(0, 2.5)),
    velocity: each(vec2(0, 0), vec2(1, -3)),
    spin: each(0, 2),
  }

  var touching = 0
  for thrown in downpour() {
    var body = copy start, drops = [thrown]
    touching += wash(edit body, edit drops)
    gained = (body.velocity - start.velocity) * body.kind.mass
    expect (gained + drops[0].velocity - thrown.velocity).length() < 0.001
  }

  expect touching > 150
}

// How far a point is from a toy that's at (0, 5), worked out without the game's own geometry.
fn plain_distance(kind: Kind, angle: F32, point: Vec2) -> F32 {
  x = point.x * angle.cos() + (point.y - 5) * angle.sin()
  y = (point.y - 5) * angle.cos() - point.x * angle.sin()
  var nearest: F32 = 100
  for part in kind.blocks() {
    across = max(abs(x - part.center.x) - part.core.x, 0)
    up = max(abs(y - part.center.y) - part.core.y, 0)
    nearest = min(nearest, (across * across + up * up).sqrt() - part.radius)
  }

  nearest
}

test "a drop touches a toy just when it's within 0.2 m of any part of it" {
  kind = each(Kind.all)
  angle: F32 = each(0, 0.8, 2.5, 4.4)
  start = Body { ..Body(kind, vec2(0, 5)), facing: direction(angle) }
  for thrown in downpour() {
    distance = plain_distance(kind, angle, thrown.at)
    if abs(distance - 0.2) < 0.0001 { continue }
    var body = copy start, drops = [thrown]
    expect wash(edit body, edit drops) == if distance < 0.2 { 1 } else { 0 }
  }
}
