// Paints the toys. Each is drawn around its center of mass, to match its blocks in kinds.stet.
import gpu
import graphics { RenderPass }
import math { tau }
import shading { Quad, Rgb, Rgba, Vec2, abs, direction, noise, sin, smoothstep, srgb, vec2, white }
import ../physics/block { unrotate }
import ../physics/body { Body }
import ../physics/kinds { Kind }
import ./colors { blue, brass, cream, glass, green, ink, orange, pink, purple, red, steel, yellow }
import ./light { Light }
import ./paint { Paint, band, box, disc, grain, mirror, repeat, stroke }

const mahogany = srgb(0x8c3f2b)

data Figure { kind: Kind, at: Vec2, facing: Vec2, reach: F32 }

pub fn draw(edit pass: RenderPass, bodies: [Body], light: Light) {
  figures = bodies.map(body => Figure {
    kind: body.kind,
    at: body.at,
    facing: body.facing,
    reach: body.reach,
  })

  pass.draw_quads(
    gpu.Buffer.of(figures),
    :premultiplied,
    figure => Quad.square(figure.at, figure.reach + 0.3),
    (pixel, figure) => figure.color_at(pixel.position_2d(), light),
  )
}

// The shine stays toward the top left as the toy turns.
fn Figure.color_at(self, at: Vec2, light: Light) -> Rgba {
  var paint = portrait(@kind, unrotate(at - @at, @facing), light.pixel)
  from_shine = ((at - @at) / @reach - vec2(-0.35, 0.42)).length()
  paint.lighten(-1, 0.5 * smoothstep(0.25, 0.05, from_shine) * smoothstep(1.3, 0.9, @reach))
  paint.light(light.at(at).mix(white, 0.5) * (1.05 - 0.55 * smoothstep(0.5, 1.6, from_shine)))
  paint.color
}

pub fn portrait(kind: Kind, p: Vec2, softness: F32) -> Paint {
  var paint = Paint { softness }
  match kind {
    :beach_ball => beach_ball(edit paint, p)
    :football => football(edit paint, p)
    :bowling_ball => bowling_ball(edit paint, p)
    :duck => duck(edit paint, p)
    :green_bin => bin(edit paint, p, green)
    :orange_bin => bin(edit paint, p, orange)
    :piano => piano(edit paint, p)
    :car => car(edit paint, p)
  }

  paint
}

fn beach_ball(edit paint: Paint, p: Vec2) {
  from_cap = p - vec2(0.2, 0.25)
  angle = from_cap.y.atan2(from_cap.x) + from_cap.cross(vec2(0.3, 0.35))
  paint.piece(disc(p, 0, 0, 0.95), cream)
  for k, color in [red, yellow, blue] {
    paint.stain(band(repeat(angle + F32(k) * tau / 3, tau), 0, 1.4) * from_cap.length(), color, 1)
  }

  paint.fill(from_cap.length() - 0.17, cream)
}

fn football(edit paint: Paint, p: Vec2) {
  // The ball is five copies of one wedge.
  wedge = direction(abs(repeat(p.y.atan2(p.x), tau / 5))) * p.length()
  corner = unrotate(wedge, direction(tau / 10))
  paint.piece(disc(p, 0, 0, 0.72), white)
  paint.stain(wedge.x - 0.21, ink, 1)
  paint.stain(abs(corner.y) - 0.012, ink, 0.8)
  paint.stain(max(0.38 + abs(corner.y) * 0.6 - corner.x * 0.8, abs(corner.y) - 0.2), ink, 1)
}

fn bowling_ball(edit paint: Paint, p: Vec2) {
  marbling = smoothstep(0.2, 1, sin(noise(p * 2.2) * 11))
  paint.piece(disc(p, 0, 0, 0.68), (purple * 0.55).mix(pink, marbling * 0.25))
  paint.fill(min(disc(mirror(p), 0.15, 0.3, 0.085), disc(p, 0, -0.04, 0.105)), ink * 0.3)
}

fn duck(edit paint: Paint, p: Vec2) {
  paint.piece(stroke(p, vec2(0.7, 0.62), vec2(0.98, 0.64), 0.13), orange.mix(red, 0.4))
  tail = stroke(p, vec2(-0.6, 0.1), vec2(-0.85, 0.45), 0.17)
  paint.piece(min(min(box(p, 0, -0.05, 1.9, 1.3, 0.63), tail), disc(p, 0.35, 0.7, 0.5)), yellow)
  paint.stain(max(disc(p, -0.1, 0.05, 0.47), -disc(p, -0.14, 0.22, 0.48)), orange, 0.9)
  paint.fill(disc(p, 0.5, 0.84, 0.1), ink)
  paint.fill(disc(p, 0.47, 0.88, 0.035), white)
}

fn bin(edit paint: Paint, p: Vec2, color: Rgb) {
  paint.piece(box(p, 0, 0.05, 1.28 + p.y * 0.1, 1.6, 0.18), color * (0.9 - p.x * 0.4))
  paint.darken(
    max(box(vec2(repeat(p.x, 0.28), p.y), 0, -0.05, 0.09, 0.95, 0.04), abs(p.x) - 0.45),
    0.4,
  )
  paint.piece(box(p, 0, 0.88, 1.15, 0.34, 0.16), steel)
  paint.piece(box(p, 0, 0.74, 1.46, 0.2, 0.08), steel * 1.3)
  paint.fill(box(p, 0, 1.03, 0.45, 0.09, 0.04), ink)
}

fn piano(edit paint: Paint, p: Vec2) {
  paint.piece(box(p, 0, 0.1, 2.3, 1.9, 0.2), mahogany * grain(p * 2))
  paint.darken(min(box(p, 0, -0.48, 1.8, 0.56, 0.05), box(p, 0, 0.62, 1.9, 0.5, 0.08)), 0.5)
  paint.fill(box(p, 0, 0.56, 0.62, 0.42, 0.02), cream)
  paint.darken(max(box(p, 0, 0.56, 0.48, 0.3, 0), band(repeat(p.y, 0.09), 0, 0.02)), 0.7)

  keys = box(p, 0, 0.08, 2.04, 0.4, 0.02)
  paint.fill(keys, white)
  paint.stain(max(keys, band(repeat(p.x, 0.2), 0, 0.02)), ink, 0.7)
  if abs(repeat(p.x, 0.8)) > 0.1 {
    paint.fill(max(keys, box(vec2(repeat(p.x, 0.2), p.y), 0, 0.18, 0.11, 0.24, 0)), ink)
  }

  paint.fill(box(mirror(p), 0.16, -0.72, 0.16, 0.09, 0.04), brass)
}

fn car(edit paint: Paint, p: Vec2) {
  cabin = box(p, -0.2, 0.75, 2.2, 1.2, 0.55)
  paint.piece(cabin, cream)
  paint.fill(
    max(cabin + 0.16, -band(p.x, -0.2, 0.13)),
    glass.mix(white, smoothstep(0.6, 0.8, sin((p.x - p.y) * 6)) * 0.3),
  )
  paint.piece(box(p, 0, 0.1, 4, 0.9, 0.4), red)
  paint.lighten(box(p, 0, 0.36, 3.1, 0.06, 0.03), 0.6)
  paint.fill(disc(p, 1.8, 0.22, 0.14), yellow * 1.5)

  both_ends = mirror(p)
  paint.fill(box(both_ends, 1.85, -0.14, 0.36, 0.16, 0.08), steel)
  paint.darken(disc(both_ends, 1.2, -0.3, 0.53), 0.65)
  paint.piece(disc(both_ends, 1.2, -0.3, 0.42), ink)
  paint.piece(disc(both_ends, 1.2, -0.3, 0.22), cream)
}

test "each toy is painted where its body is" {
  body = Body(each(Kind.all), Vec2.zero())
  for k in 0..2500 {
    p = vec2(F32(k % 50), F32(k / 50)) / 10 - 2.45
    (gap, cover) = (body.gap_to(p).distance, portrait(body.kind, p, 0.01).color.a)
    if gap < -0.12 { expect cover > 0.99 }
    if gap > 0.28 { expect cover == 0 }
  }
}

test "a toy's picture turns with its body" {
  car = Figure { kind: :car, at: vec2(3, 5), facing: vec2(0.8, 0.6), reach: 2 }
  noon = Light(12, 0, 0.01)
  expect car.color_at(vec2(4.4, 6.1), noon).a == 1 and car.color_at(vec2(4.4, 3.9), noon).a == 0
}
