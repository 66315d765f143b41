// Draws the drops. Each is a soft streak, and where enough of them overlap they run together into a
// sheet of water that bends the picture behind it.
import gpu
import graphics { Frame, Texture }
import shading {
  Camera2d, Quad, Rgb, Rgba, Vec2, clamp, fract, mix, rgb, rgba, saturate, smoothstep, transparent,
  vec2, white,
}
import ../physics/drop { Drop, lifetime }
import ./light { Light }
import ./paint { stroke }

const aqua = rgb(0.16, 0.62, 0.95)

// `foam` is how white the drop is.
data Streak { head: Vec2, tail: Vec2, radius: F32, foam: F32 }

// A jet is smooth and clear as it leaves its hole, and breaks into fine white drops as it ages.
fn Streak.new(drop: Drop, pixel: F32) -> Streak {
  luck = fract(drop.luck * 91)
  age = if drop.phase == :spray { 1 } else { smoothstep(10, 125, F32(lifetime - drop.ticks_left)) }
  size = mix(mix(0.11, 0.2, luck), mix(0.045, 0.13, luck.powi(3)), age)
  Streak {
    head: drop.at,
    tail: drop.at - drop.velocity * mix(0.035, 0.014, age),
    radius: max(size, pixel * 1.1) * min(F32(drop.ticks_left) / 12, 1),
    foam: mix(drop.luck.powi(4), mix(0.2, 0.9, drop.luck), age),
  }
}

// A picture of the water. Red says how thick it is, and green is that times its foam.
pub fn render(edit frame: Frame, camera: Camera2d, drops: [Drop], light: Light) -> Texture {
  streaks = gpu.Buffer.of(drops.map(drop => Streak(drop, light.pixel)))
  frame.render_to_texture(
    frame.width,
    frame.height,
    transparent,
    format: :rg16_float,
    (edit pass) => {
      pass.camera = camera
      pass.draw_quads(
        streaks,
        :sum,
        streak => Quad.stroke(streak.tail, streak.head, streak.radius),
        (pixel, streak) => streak.thickness_at(pixel.position_2d()),
      )
    },
  )
}

fn Streak.thickness_at(self, p: Vec2) -> Rgba {
  thickness = smoothstep(@radius, 0, stroke(p, @tail, @head, 0)) * smoothstep(-0.2, 0.15, p.y)
  rgba(thickness, thickness * @foam, 0, 0)
}

// The scene as it's seen through the water.
pub fn over(scene: Texture, water: Texture, p: Vec2, camera: Camera2d, light: Light) -> Rgb {
  meter = vec2(1, 1) / camera.size
  uv = (p - camera.top_left) * meter
  here = water.sample(uv)
  behind = scene.sample(uv).rgb()
  if here.r < 0.1 { return behind }

  nudge = meter * 0.05
  slope = vec2(
    water.sample(uv + vec2(nudge.x, 0)).r - here.r,
    water.sample(uv + vec2(0, nudge.y)).r - here.r,
  ) / (here.r + 0.6)
  bent = scene.sample(uv + slope * meter * 0.5).rgb()
  brightness = light.ambient.mix(rgb(0.7, 0.9, 1), 0.65)
  body = bent.mix(aqua * brightness, 0.4 + 0.35 * smoothstep(0.5, 4, here.r))
  toward_sun = slope.dot(vec2(0.7, -0.7))
  sparkle = saturate(
    smoothstep(0.12, 0.75, here.g / here.r) * 0.85 + smoothstep(0.05, 0.5, toward_sun) * 0.6
  )
  color = (body * (1 + clamp(toward_sun, -0.5, 0) * 0.6)).mix(white * brightness * 1.15, sparkle)
  behind.mix(color, smoothstep(0.1, 0.5, here.r))
}
