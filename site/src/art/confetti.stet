// The confetti that bursts from a roof's sign when its toy is delivered.
import gpu
import graphics { RenderPass }
import math { tau }
import shading { Quad, Rgb, Vec2, direction, exp, random, sin, smoothstep, sqrt, vec2 }
import ../game/world { World }
import ../physics/units { tick_seconds }
import ./colors { bright }
import ./signs { sign_height }

const scraps_per_burst = 140
const longest_seconds: F32 = 4

data Scrap { quad: Quad, color: Rgb }

pub fn draw(edit pass: RenderPass, world: World) {
  var scraps = List<Scrap>()
  for toy in world.toys {
    house = world.street.houses[toy.errand.roof else continue]
    seconds = F32(toy.ticks_delivered) * tick_seconds
    if not (0 < seconds < longest_seconds) { continue }
    for k in 0..scraps_per_burst {
      scraps.push(Scrap(k, vec2(house.x, house.height + sign_height), seconds))
    }
  }

  pass.draw_quads(
    gpu.Buffer.of(scraps),
    :alpha,
    scrap => scrap.quad,
    (_, scrap) => scrap.color.opaque(),
  )
}

// A scrap flies out, is stopped by the air, and flutters down until it has shrunk away.
fn Scrap.new(k: Int, from: Vec2, seconds: F32) -> Scrap {
  thrown = direction(random(k) * tau) * sqrt(random(k + 500)) * 4 + vec2(0, 2)
  flutter = seconds * (4 + random(k + 900) * 5) + F32(k)
  at = from + thrown * (1 - exp(seconds * -5)) + vec2(sin(flutter * 0.6) * 0.2, -seconds * 1.2)
  size = vec2(0.36, 0.24 * sin(flutter)) * smoothstep(longest_seconds, 2.5, seconds)
  Scrap { quad: Quad.rectangle(at, size, flutter * 0.3), color: bright(k) }
}
