// The backdrop: a painted sky with paper hills, and a sun, a moon and clouds that hang on strings.
import gpu
import graphics { RenderPass }
import shading {
  Quad, Rgb, Rgba, Vec2, abs, cos, exp, floor, modulo, noise, random, sin, smoothstep, srgb, vec2,
  white,
}
import ./colors { cream, orange, yellow }
import ./light { Light }
import ./paint { Paint, band, box, disc, repeat }

const meadow = srgb(0x62b578)

data Cloud { at: Vec2, size: F32, facing: F32 }

pub fn draw(edit pass: RenderPass, light: Light) {
  pass.fill(pixel => backdrop(pixel.position_2d(), light))
  pass.draw_quads(
    gpu.Buffer.of(List.filled_by(7, k => Cloud(k, light.seconds))),
    :premultiplied,
    cloud => Quad.rectangle(cloud.at + vec2(0, 38), vec2(6 * cloud.size, 80), 0),
    (pixel, cloud) => cloud.color_at(pixel.position_2d(), light),
  )
}

fn backdrop(p: Vec2, light: Light) -> Rgb {
  var paint = light.blank()
  paint.glaze(light.zenith.mix(light.horizon, exp(max(p.y - 5, 0) / -4.2)), 1)
  paint.glow(cream * (star(p, light) * light.night))
  hang_sun(edit paint, p - on_orbit(light.sun), light)
  hang_moon(edit paint, p - on_orbit(light.sun * -1), light)
  for k in 0..3 {
    layer = F32(k)
    ridge = p.y
      - (6.6 - layer * 1.3)
      - sin(p.x * (0.17 + layer * 0.06) + layer * 2.4)
      - sin(p.x * 0.43 + layer) * 0.35
    paint.shadow(ridge, 0.4, 0.2)
    paint.fill(
      ridge,
      (meadow * light.ambient).mix(
        light.horizon.mix(light.zenith, 0.55) * 0.8,
        0.75 - layer * 0.25,
      ),
    )
  }

  paint.color.rgb()
}

fn on_orbit(toward: Vec2) -> Vec2 {
  vec2(toward.x * 12, 7.5 + toward.y * (if toward.y > 0 { 7 } else { 25 }))
}

fn star(p: Vec2, light: Light) -> F32 {
  cell = (p / 1.7 + 0.5).map(floor)
  (luck, lift) = (noise(cell * 7), noise(cell * 13 + 40))
  offset = vec2(repeat(p.x, 1.7), repeat(p.y, 1.7)) - vec2(luck - 0.5, lift - 0.5) * 1.3
  smoothstep(0.03 + luck * 0.07, 0, offset.length())
    * (0.8 + 0.5 * sin(light.seconds * 2 + lift * 90))
}

fn hang(edit paint: Paint, p: Vec2, color: Rgb, amount: F32) {
  paint.glaze(color, paint.coverage(max(band(p.x, 0, 0.02), -p.y)) * amount)
}

fn hang_sun(edit paint: Paint, p: Vec2, light: Light) {
  hang(edit paint, p, cream, 0.3 * (1 - light.night))
  paint.glaze(cream * light.ambient, 0.9 * exp(p.length() / -1.9) * (1 - light.night))
  rays = abs(cos(p.y.atan2(p.x) * 7 + light.seconds * 0.4))
  paint.fill(disc(p, 0, 0, 1.8 - rays * 0.4), yellow.mix(orange, 0.4))
  paint.fill(disc(p, 0, 0, 1.2), yellow.mix(cream, 0.25))
}

fn hang_moon(edit paint: Paint, p: Vec2, light: Light) {
  hang(edit paint, p - vec2(0, 1.2), cream, 0.15 * light.night)
  paint.glow(cream * (0.1 * exp(p.length() / -2) * light.night))
  paint.fill(max(disc(p, 0, 0, 1.3), -disc(p, 0.75, 0.3, 1.05)), cream)
}

fn Cloud.new(k: Int, seconds: F32) -> Cloud {
  x = modulo(F32(k) * 11.3 + seconds * (0.1 + random(k) * 0.12), 80) - 40
  y = 11.5 + random(k + 20) * 5 + sin(seconds * 0.6 + F32(k)) * 0.1
  Cloud { at: vec2(x, y), size: 0.7 + random(k + 40) * 0.4, facing: F32(k % 2 * 2 - 1) }
}

fn Cloud.outline(self, at: Vec2) -> F32 {
  p = (at - @at) * vec2(@facing, 1) / @size
  min(box(p, 0, 0, 4.6, 1.1, 0.55), min(disc(p, -0.5, 0.6, 1.05), disc(p, 0.9, 0.45, 0.75))) * @size
}

fn Cloud.color_at(self, at: Vec2, light: Light) -> Rgba {
  var paint = light.blank()
  hang(edit paint, at - @at, cream, 0.25)
  paint.shadow(@outline(at + vec2(-0.12, 0.2)), 0.22, 0.25)
  paint.fill(@outline(at), white.mix(light.zenith, 0.1 + 0.3 * smoothstep(0.8, -0.6, at.y - @at.y)))
  paint.light(light.ambient)
  paint.color
}
