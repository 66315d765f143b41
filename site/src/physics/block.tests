import math { pi }
import shading { direction }

test "a gap is measured from the nearest side or corner, and is negative inside" {
  block = Block.box(10, 5, 6, 4, 1)
  expect block.gap_to(vec2(10, 9)) == Gap { distance: 2, normal: vec2(0, 1) }
  expect block.gap_to(vec2(15, 10)) == Gap { distance: 4, normal: vec2(0.6, 0.8) }
  expect block.gap_to(vec2(8.5, 5)) == Gap { distance: -1.5, normal: vec2(-1, 0) }
}

test "a turned block stands on its corner" {
  diamond = Block { ..Block.box(0, 0, 2, 2, 0), facing: direction(pi / 4) }
  expect abs(diamond.extent().y - 1.4142) < 0.001
  expect abs(diamond.gap_to(vec2(0, 2)).distance - 0.5858) < 0.001
}
