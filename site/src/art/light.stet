// The time of day, and the light that it gives everything in the street.
import math { tau }
import shading { Rgb, Vec2, cos, exp, rgb, sin, smoothstep, srgb, vec2, white }
import ./colors { lamplight }
import ./paint { Paint, repeat }

const seconds_per_hour: F32 = 20
pub const lamp_spacing: F32 = 6
pub const lamp_height: F32 = 4.3

// `sun` is a point on the unit circle, and `pixel` is the width of one in meters.
pub data Light {
  seconds: F32,
  pixel: F32,
  sun: Vec2,
  night: F32,
  zenith: Rgb,
  horizon: Rgb,
  ambient: Rgb,
}

pub fn Light.new(first_hour: F32, seconds: F32, pixel: F32) -> Light {
  turn = (first_hour + seconds / seconds_per_hour - 12) / 24 * tau
  sun = vec2(sin(turn), cos(turn))
  (dusk, night) = (smoothstep(0.5, 0.05, sun.y), smoothstep(0.02, -0.35, sun.y))
  Light {
    seconds,
    pixel,
    sun,
    night,
    zenith: srgb(0x2277d2).mix(srgb(0x5257a8), dusk).mix(srgb(0x0c1238), night),
    horizon: srgb(0x8fd0ee).mix(srgb(0xffa86b), dusk).mix(srgb(0x34407e), night),
    ambient: white.mix(rgb(1, 0.72, 0.6), dusk).mix(rgb(0.13, 0.16, 0.33), night),
  }
}

// The light at a place in the street, where the lamps add to the sky's.
pub fn Light.at(self, p: Vec2) -> Rgb {
  from_lamp = vec2(repeat(p.x + lamp_spacing / 2, lamp_spacing), p.y - lamp_height + 1)
  @ambient + lamplight * (@night * 0.5 * exp(from_lamp.length_squared() / -11))
}

// The color that things fade to with distance.
pub fn Light.haze(self) -> Rgb { @horizon.mix(@zenith, 0.5) * 0.5 }

pub fn Light.blank(self) -> Paint { Paint { softness: @pixel } }

test "night falls in the evening, and lifts by morning" {
  expect Light(12, 0, 1).night == 0
    and Light(12, 180, 1).night == 1
    and Light(12, 400, 1).night == 0
}
