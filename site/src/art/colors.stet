// The toymaker's paint box.
import shading { Rgb, srgb }

pub const red = srgb(0xe8483c)
pub const orange = srgb(0xf5913a)
pub const yellow = srgb(0xffd23c)
pub const green = srgb(0x47ad62)
pub const teal = srgb(0x2fb0a8)
pub const blue = srgb(0x2f7fe0)
pub const purple = srgb(0x8a63c9)
pub const pink = srgb(0xf590a6)
pub const cream = srgb(0xfff5e0)
pub const wood = srgb(0xc98d52)
pub const brass = srgb(0xe3ac48)
pub const steel = srgb(0xb3c0cc)
pub const ink = srgb(0x272b3d)
pub const glass = srgb(0x5686b3)
pub const lamplight = srgb(0xffd078)

const brights: [Rgb; _] = [red, yellow, teal, orange, blue, pink, green, purple]

pub fn bright(k: Int) -> Rgb { brights[k.floor_mod(brights.size)] }
