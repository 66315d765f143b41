// The far side of the road, which is only scenery: houses, trees, and lamps with bunting between.
import gpu
import graphics { RenderPass }
import shading { Quad, Rgb, Rgba, Vec2, abs, exp, random, round, sin, vec2 }
import ../game/house { House }
import ./colors { bright, cream, green, ink, lamplight, pink, wood }
import ./houses { Facade }
import ./light { Light, lamp_height, lamp_spacing }
import ./paint { Paint, band, box, disc, repeat }

const far_side: F32 = 1.05
const plot_width: F32 = 4.1
const haze: F32 = 0.42

data Tree { x: F32, height: F32, leaves: Rgb }

const far_houses: List<Facade> = List.filled_by(9, far_house)
const trees: List<Tree> = List.filled_by(10, tree)

fn far_house(k: Int) -> Facade {
  house = House {
    x: F32(k - 4) * plot_width,
    width: 4.6 + random(k) * 1.2,
    height: 4.5 + F32(k * 2 % 3) * 1.1,
    roof: :gable,
  }

  Facade { ..Facade(house, k * 3), base: far_side, scale: 0.55, haze }
}

fn tree(k: Int) -> Tree {
  Tree {
    x: (F32(k) - 4.5) * plot_width,
    height: 2.6 + random(k + 9) * 1.8,
    leaves: if k % 3 == 1 { pink } else { green * 0.6 },
  }
}

pub fn draw_far_side(edit pass: RenderPass, light: Light) {
  pass.draw_quads(
    gpu.Buffer.of(trees),
    :premultiplied,
    one => Quad.rectangle(vec2(one.x, far_side + 3), vec2(3, 6), 0),
    (pixel, one) => one.color_at(pixel.position_2d(), light),
  )
  houses.draw(edit pass, far_houses, light)
}

pub fn draw_lamps(edit pass: RenderPass, light: Light) {
  pass.draw_quads(
    gpu.Buffer.of([Quad.rectangle(vec2(0, 4), vec2(37, 7), 0)]),
    :premultiplied,
    quad => quad,
    (pixel, _) => lamps_at(pixel.position_2d(), light),
  )
}

fn Tree.color_at(self, at: Vec2, light: Light) -> Rgba {
  rise = at.y - far_side
  p = vec2(at.x - @x + sin(light.seconds * 0.8 + @x) * rise * 0.012, rise - @height)
  var paint = light.blank()
  paint.fill(max(band(p.x, 0, 0.2), p.y), wood * 0.5)
  paint.piece(min(disc(p, -0.5, -0.3, 0.75), disc(p, 0.5, -0.25, 0.75)), @leaves * 0.75)
  paint.piece(disc(p, 0, 0.25, 0.85), @leaves)
  paint.light(light.at(at))
  paint.stain(-1, light.haze(), haze)
  paint.color
}

fn lamps_at(at: Vec2, light: Light) -> Rgba {
  p = vec2(repeat(at.x + lamp_spacing / 2, lamp_spacing), at.y - lamp_height)
  var paint = light.blank()
  paint_bunting(edit paint, at, light)

  foot = 0.85 - lamp_height
  lantern = box(p, 0, 0, 0.4 + p.y * 0.3, 0.5, 0.05)
  paint.fill(
    min(box(p, 0, foot / 2, 0.1, -foot, 0), box(p, 0, foot + 0.25, 0.24, 0.5, 0.06)),
    ink * 2,
  )
  paint.fill(min(lantern, disc(p, 0, 0.22, 0.19)), ink * 2)
  paint.fill(lantern + 0.06, cream.mix(lamplight * 2, light.night))
  paint.glow(lamplight * (light.night * 0.7 * exp(p.length() * -2.4)))
  paint.color
}

// The flags have a bulb each, which shines in their color at night.
fn paint_bunting(edit paint: Paint, at: Vec2, light: Light) {
  below = lamp_height - 1.2 + repeat(at.x, lamp_spacing).powi(2) * 0.085 - at.y
  number = round(at.x / 0.5)
  across = repeat(at.x, 0.5) + sin(light.seconds * 3 + number) * below * 0.12
  color = bright(number.to_int_clamped(-99, 99))
  paint.fill(band(below, 0, 0.025), cream * light.ambient)
  paint.fill(max(abs(across) - 0.17 + below * 0.45, -below), color * light.at(at))
  paint.glow((color + 0.2) * (light.night * 3 * exp(vec2(repeat(at.x, 0.5), below).length() * -20)))
}
