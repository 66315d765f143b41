// A toy house, as something for toys and drops to land on.
import math { pi }
import shading { abs, direction, sqrt }
import ../physics/block { Block }
import ../physics/body { Body }

// A flat roof has a rim at each end, so that a ball stays on it.
pub const rim_height: F32 = 0.45
pub const rim_width: F32 = 0.3

pub type Roof = flat | gable

// `x` is the middle of the house, and `height` is the top of its walls.
pub data House { x: F32, width: F32, height: F32, roof: Roof }

pub fn House.blocks(self) -> List<Block> {
  walls = Block.box(@x, @height / 2 - 1, @width, @height + 2, 0)
  match @roof {
    :flat => [walls, @rim(-1), @rim(1)]
    :gable => [walls, @gable()]
  }
}

fn House.rim(self, side: F32) -> Block {
  Block.box(@x + side * (@width - rim_width) / 2, @height, rim_width, rim_height * 2, 0.1)
}

// A gable is the top half of a square that stands on its corner.
fn House.gable(self) -> Block {
  side = @width / sqrt(2)
  Block { ..Block.box(@x, @height, side, side, 0), facing: direction(pi / 4) }
}

// Whether a toy is on the roof, or no more than a small bounce above it.
pub fn House.has_on_top(self, body: Body) -> Bool {
  abs(body.at.x - @x) < @width / 2 and 0 < body.at.y - @height < body.reach + 1
}
