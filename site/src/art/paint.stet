// What the shaders paint with. A shape is a pixel's distance from its edge, and is negative inside.
import shading {
  Rgb, Rgba, Vec2, abs, black, modulo, noise, saturate, smoothstep, transparent, vec2, white,
}

pub fn disc(p: Vec2, x: F32, y: F32, radius: F32) -> F32 { (p - vec2(x, y)).length() - radius }

pub fn box(p: Vec2, x: F32, y: F32, width: F32, height: F32, rounding: F32) -> F32 {
  beyond = (p - vec2(x, y)).abs() - vec2(width, height) / 2 + rounding
  beyond.max(Vec2.zero()).length() + min(max(beyond.x, beyond.y), 0) - rounding
}

pub fn stroke(p: Vec2, from: Vec2, to: Vec2, radius: F32) -> F32 {
  span = to - from
  (p - from - span * saturate((p - from).dot(span) / max(span.length_squared(), 1e-6))).length()
    - radius
}

pub fn band(x: F32, middle: F32, width: F32) -> F32 { abs(x - middle) - width / 2 }

// How far x is from the nearest multiple of `period`, which turns one shape into a row of them.
pub fn repeat(x: F32, period: F32) -> F32 { modulo(x + period / 2, period) - period / 2 }

pub fn mirror(p: Vec2) -> Vec2 { vec2(abs(p.x), p.y) }

// The streaks of wood that show through paint, as a brightness near 1.
pub fn grain(p: Vec2) -> F32 { 0.95 + noise(p * vec2(9, 0.5)) * 0.1 }

// The layers of paint on one pixel, from the bottom up. `color` is premultiplied, and `softness` is
// the width of the pixel.
pub data Paint { softness: F32, color: Rgba = transparent }

pub fn Paint.coverage(self, shape: F32) -> F32 { saturate(0.5 - shape / @softness) }

pub fn Paint.glaze(edit self, color: Rgb, amount: F32) {
  @color = @color.mix(color.opaque(), amount)
}

pub fn Paint.fill(edit self, shape: F32, color: Rgb) { @glaze(color, @coverage(shape)) }

// Fills a shape and darkens it toward its edge, like a piece of wood with its corners sanded off.
pub fn Paint.piece(edit self, shape: F32, color: Rgb) {
  @fill(shape, color * (1 - 0.38 * smoothstep(-0.11, 0.02, shape)))
}

// Colors only what has been painted already.
pub fn Paint.stain(edit self, shape: F32, color: Rgb, amount: F32) {
  @color = @color.mix(color.opaque() * @color.a, @coverage(shape) * amount)
}

pub fn Paint.darken(edit self, shape: F32, amount: F32) { @stain(shape, black, amount) }
pub fn Paint.lighten(edit self, shape: F32, amount: F32) { @stain(shape, white, amount) }

pub fn Paint.shadow(edit self, shape: F32, blur: F32, amount: F32) {
  @glaze(Rgb { r: 0.01, g: 0.01, b: 0.04 }, smoothstep(blur, -blur, shape) * amount)
}

// Puts all the layers so far under a light. Whatever is painted afterward shines by itself.
pub fn Paint.light(edit self, light: Rgb) { @color = @color * light.opaque() }

pub fn Paint.glow(edit self, light: Rgb) { @color += light.with_alpha(0) }
