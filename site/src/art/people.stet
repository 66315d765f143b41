// Paints the peg people.
import gpu
import graphics { RenderPass }
import shading { Quad, Rgb, Rgba, Vec2, abs, mix, random, sin, smoothstep, srgb, vec2 }
import ../game/crowd { Person }
import ./colors { bright, cream, ink, orange }
import ./light { Light }
import ./paint { Paint, band, box, disc, mirror, repeat }

const pavement: F32 = 0.78
const pale_wood = srgb(0xffd9ae)
const dark_wood = srgb(0x8a5a38)

pub fn draw(edit pass: RenderPass, people: [Person], light: Light) {
  pass.draw_quads(
    gpu.Buffer.of(people),
    :premultiplied,
    person => Quad.rectangle(vec2(person.x, pavement + 1.25), vec2(2, 2.6), 0),
    (pixel, person) => color_at(person, pixel.position_2d(), light),
  )
}

// A peg has no legs, so it rocks from side to side to get along, and jumps when it's pleased.
fn color_at(person: Person, at: Vec2, light: Light) -> Rgba {
  luck = random(person.number)
  hop = abs(sin(light.seconds * 7 + luck * 9)) * person.joy * 0.5
  upright = (at - vec2(person.x, pavement + hop)) / mix(0.75, 1.05, luck)
  p = upright + vec2(sin(person.x * 12) * 0.09 * upright.y, 0)

  var paint = light.blank()
  paint_umbrella(
    edit paint,
    p - vec2(person.gaze * 0.2, 1.25),
    person.umbrella,
    bright(Int(person.number) + 3),
  )
  paint.piece(max(box(p, 0, 0.2, 0.6 - p.y * 0.25, 0.95, 0.2), -p.y), bright(person.number))
  head = disc(p, 0, 0.85, 0.23)
  paint.fill(head, dark_wood.mix(pale_wood, F32(person.number % 3) / 2))
  paint.fill(
    max(head - 0.02, -disc(p, person.gaze * 0.1, 0.77, 0.23)),
    ink.mix(orange, luck.powi(4)),
  )
  paint.fill(disc(mirror(p - vec2(person.gaze * 0.08, 0)), 0.07, 0.87, 0.03), ink * 0.4)
  paint.light(light.at(at))
  paint.color
}

fn paint_umbrella(edit paint: Paint, p: Vec2, opening: F32, color: Rgb) {
  spread = smoothstep(0, 0.4, opening)
  if spread < 0.05 { return }
  canopy = vec2(p.x / spread, p.y * 1.4)
  dome = max(disc(canopy, 0, 0, 0.62), -disc(vec2(repeat(canopy.x, 0.4), canopy.y), 0, -0.14, 0.25))
  paint.fill(box(p, 0, -0.2, 0.04, 1.5, 0), ink)
  paint.fill(max(dome, -p.y), color.mix(cream, paint.coverage(band(canopy.x, 0, 0.42 - p.y * 0.7))))
}
