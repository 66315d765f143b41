// The haze around the spray, and the rainbow that shows where the sun shines through it.
import gpu
import graphics { Frame, RenderPass, Texture }
import shading {
  Camera2d, Quad, Rgb, Rgba, Vec2, abs, rgb, rgba, saturate, smoothstep, transparent, vec2,
}
import ../physics/drop { Drop, lifetime }
import ./light { Light }

const puff_radius: F32 = 2.4
const rainbow_radius: F32 = 13.5

data Puff { at: Vec2, strength: F32 }

// A small, blurred picture of where the spray is. An eighth of the drops are enough for that.
pub fn render(edit frame: Frame, camera: Camera2d, drops: [Drop]) -> Texture {
  puffs =
    gpu.Buffer.of(drops.filter_map(drop => if drop.luck < 0.125 { some(Puff(drop)) } else { none }))
  frame.render_to_texture(160, 128, transparent, (edit pass) => {
    pass.camera = camera
    pass.draw_quads(
      puffs,
      :sum,
      puff => Quad.square(puff.at, puff_radius),
      (pixel, puff) => rgba(smoothstep(0.5, 0, (pixel.uv - 0.5).length()) * puff.strength, 0, 0, 0),
    )
  })
}

fn Puff.new(drop: Drop) -> Puff {
  ticks_from_either_end = min(drop.ticks_left, lifetime - drop.ticks_left)
  Puff { at: drop.at, strength: smoothstep(0, 40, F32(ticks_from_either_end)) * 0.1 }
}

pub fn draw(edit pass: RenderPass, spray: Texture, light: Light) {
  pass.fill_with_alpha(
    :premultiplied,
    pixel => veil(spray.sample(pixel.uv).r, pixel.position_2d(), light),
  )
}

fn veil(mist: F32, p: Vec2, light: Light) -> Rgba {
  var paint = light.blank()
  shine = rgb(0.45, 0.75, 1).mix(rgb(0.1, 0.4, 1), light.night)
  paint.glaze(shine, 0.2 * mist / (mist + 1) * smoothstep(-0.6, 0.3, p.y))

  across = ((p - vec2(light.sun.x * -1.5, -6.8)).length() - rainbow_radius) / 0.9
  sunshine = smoothstep(0.05, 0.35, light.sun.y)
  paint.glaze(
    spectrum(across),
    smoothstep(1.1, 0.4, abs(across)) * smoothstep(0, 0.5, mist) * sunshine * 0.38,
  )
  paint.color
}

// Runs from violet at -1 to red at 1.
fn spectrum(x: F32) -> Rgb {
  rgb(saturate(abs(x + 0.3) * 2.6 - 0.6), saturate(1.5 - abs(x) * 2.4), saturate(-x * 3)) * 1.1
    + 0.05
}

test "a rainbow needs both spray and sunshine" {
  (noon, midnight, red_band) = (Light(12, 0, 1), Light(0, 0, 1), vec2(0, 7.2))
  expect veil(1, red_band, noon).r > 0.3
  expect veil(0, red_band, noon).a == 0 and veil(1, red_band, midnight).r < 0.05
}
