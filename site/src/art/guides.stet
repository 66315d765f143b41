// Dotted arcs that show where the jets have been aimed.
import gpu
import graphics { RenderPass }
import shading { Quad, Rgba, Vec2, abs, fract }
import ../physics/fountains { Fountains, Jet }
import ../physics/units { gravity }
import ./colors { ink, yellow }
import ./light { Light }

const dots_per_arc = 18

data Dot { at: Vec2, radius: F32 }

// A jet has an arc if it's the chosen one, or is still swinging.
pub fn draw(edit pass: RenderPass, fountains: Fountains, chosen: Size?, light: Light) {
  var dots = List<Dot>()
  for hole, jet in fountains.jets {
    if chosen == hole or abs(jet.aim - jet.lean) > 0.01 {
      dots.append(arc(jet, fountains.speed(), light.seconds))
    }
  }

  pass.draw_quads(
    gpu.Buffer.of(dots),
    :premultiplied,
    dot => Quad.square(dot.at, 0.3),
    (pixel, dot) => dot.color_at(pixel.position_2d(), light),
  )
}

fn arc(jet: Jet, speed: F32, seconds: F32) -> List<Dot> {
  aimed = Jet { ..jet, lean: jet.aim }
  List.filled_by(dots_per_arc, k => {
    along = (F32(k) + fract(seconds * 1.5)) / dots_per_arc
    Dot {
      at: aimed.place_after(along * speed / gravity, speed),
      radius: 0.13 * (1 - along.powi(4)),
    }
  })
}

fn Dot.color_at(self, p: Vec2, light: Light) -> Rgba {
  var paint = light.blank()
  paint.fill((p - @at).length() - @radius * 1.3, ink)
  paint.fill((p - @at).length() - @radius, yellow)
  paint.color
}
