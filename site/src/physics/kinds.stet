// The kinds of toy, and the blocks that each is built from.
import ./block { Block }

// A mass is counted in drops. `curl` is the sine of the angle through which water follows a toy
// before it lets go, so the rounder the toy, the better a jet holds on to it.
pub table Kind | label: Str     | mass: F32 | curl: F32 | bounce: F32 {
  beach_ball   | "Beach ball"   | 220       | 0.95      | 0.4
  football     | "Football"     | 235       | 0.95      | 0.35
  bowling_ball | "Bowling ball" | 520       | 0.95      | 0.1
  duck         | "Rubber duck"  | 320       | 0.9       | 0.3
  green_bin    | "Green bin"    | 330       | 0.85      | 0.15
  orange_bin   | "Orange bin"   | 330       | 0.85      | 0.15
  piano        | "Piano"        | 620       | 0.8       | 0.05
  car          | "Car"          | 860       | 0.8       | 0.1
}

// The blocks are placed around the toy's center of mass.
pub fn Kind.blocks(self) -> List<Block> {
  match self {
    :beach_ball => [Block.ball(0, 0, 0.95)]
    :football => [Block.ball(0, 0, 0.72)]
    :bowling_ball => [Block.ball(0, 0, 0.68)]
    :duck => [Block.box(0, -0.05, 1.9, 1.3, 0.63), Block.ball(0.35, 0.7, 0.5)]
    :green_bin | :orange_bin => [Block.box(0, 0.15, 1.4, 1.8, 0.22)]
    :piano => [Block.box(0, 0.1, 2.3, 1.9, 0.3)]
    :car => [
      Block.box(0, 0.1, 4, 0.9, 0.4),
      Block.box(-0.2, 0.75, 2.2, 1.2, 0.55),
      Block.ball(-1.2, -0.3, 0.42),
      Block.ball(1.2, -0.3, 0.42),
    ]
  }
}
