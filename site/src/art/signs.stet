// Marks each roof that's waiting for a toy, with a striped mat and a sign that shows the toy. The
// sign's ring fills with green while the toy rests, and the picture becomes a tick.
import gpu
import graphics { RenderPass }
import math { tau }
import shading { Quad, Rgba, Vec2, abs, fract, sin, vec2, white }
import ../game/world { World }
import ../physics/kinds { Kind }
import ../rules/delivery { ticks_to_settle }
import ./colors { cream, green, ink, orange, wood, yellow }
import ./light { Light }
import ./paint { Paint, band, box, repeat, stroke }
import ./toys { portrait }

pub const sign_height: F32 = 3.7
const radius: F32 = 1.1

// `foot` is the middle of the roof.
data Sign { foot: Vec2, mat_width: F32, kind: Kind, reach: F32, progress: F32, is_done: Bool }

pub fn draw(edit pass: RenderPass, world: World, light: Light) {
  pass.draw_quads(
    gpu.Buffer.of(signs_in(world)),
    :premultiplied,
    sign => Quad.rectangle(sign.foot + vec2(0, 2.5), vec2(sign.mat_width + 0.2, 6), 0),
    (pixel, sign) => sign.color_at(pixel.position_2d() - sign.foot, light),
  )
}

fn signs_in(world: World) -> List<Sign> {
  var signs = List<Sign>()
  for k, toy in world.toys {
    house = world.street.houses[toy.errand.roof else continue]
    signs.push(Sign {
      foot: vec2(house.x, house.height),
      mat_width: house.width - 0.6,
      kind: toy.errand.kind,
      reach: world.bodies[k].reach,
      progress: F32(toy.delivery.rested_ticks) / ticks_to_settle,
      is_done: toy.delivery.is_done,
    })
  }

  signs
}

fn Sign.color_at(self, p: Vec2, light: Light) -> Rgba {
  var paint = light.blank()
  paint.piece(box(p, 0, sign_height / 2, 0.16, sign_height, 0), wood * light.ambient)
  stripes = paint.coverage(band(repeat(p.x + p.y - light.seconds * 0.4, 0.7), 0, 0.3))
  paint.fill(
    box(p, 0, -0.11, @mat_width, 0.22, 0.03),
    if @is_done { green } else { yellow.mix(ink, stripes) },
  )
  @paint_face(edit paint, p - vec2(0, sign_height + sin(light.seconds * 2 + @foot.x) * 0.06))
  paint.color
}

fn Sign.paint_face(self, edit paint: Paint, p: Vec2) {
  face = p.length() - radius
  paint.shadow(face, 0.2, 0.4)
  if @is_done {
    paint.fill(face, cream)
    paint.fill(face + 0.12, green)
    corner = vec2(-0.13, -0.36)
    paint.fill(
      min(stroke(p, vec2(-0.48, 0), corner, 0.12), stroke(p, corner, vec2(0.48, 0.36), 0.12)),
      white,
    )
    return
  }

  paint.fill(face, if fract(p.x.atan2(p.y) / tau) < @progress { green } else { orange })
  paint.fill(face + 0.17, cream)
  zoom = (@reach + 0.3) / 0.92
  picture = portrait(@kind, p * zoom, paint.softness * zoom).color
  paint.color = paint.color * (1 - picture.a) + picture
}
