// The streets to play in, from the easiest to the hardest.
import ../physics/kinds { Kind }
import ./house { House }

// Each street runs this far to either side, and is closed by a wall at each end.
pub const half_length: F32 = 18

// A toy that starts on the road at `x`. `roof` is the position of the house that it's meant for.
pub data Errand { kind: Kind, x: F32, roof: Size? }

// `hour` is the time of day when the street opens, and `covered` lists the holes that have lids
// then.
pub data Street {
  name: Text,
  hint: Text,
  hour: F32,
  holes: List<F32>,
  houses: List<House>,
  errands: List<Errand>,
  covered: List<Size> = [],
}

pub fn Street.is_playground(self) -> Bool { @errands.all(errand => errand.roof is none) }

fn flat(x: F32, width: F32, height: F32) -> House { House { x, width, height, roof: :flat } }
fn gable(x: F32, width: F32, height: F32) -> House { House { x, width, height, roof: :gable } }
fn send(kind: Kind, x: F32, roof: Size) -> Errand { Errand { kind, x, roof } }
fn leave(kind: Kind, x: F32) -> Errand { Errand { kind, x, roof: none } }

pub const all: List<Street> = [
  Street {
    name: "Puddle Lane",
    hint: "Drag a jet sideways to carry its ball to the roof with its picture. Tap a jet to cover "
      + "it, and keep the water off a toy that has landed.",
    hour: 9,
    holes: [-5, 0, 5],
    houses: [
      gable(-15.7, 4.6, 7), flat(-10.3, 6.2, 4.6), flat(10.3, 6.2, 3.2), gable(15.7, 4.6, 5.4),
    ],
    errands: [send(:beach_ball, 5, 2), send(:football, -5, 1)],
  },
  Street {
    name: "Relay Road",
    hint: "Pass the ball from jet to jet. Tap a jet to cover it, and the others grow.",
    hour: 11,
    holes: [-10, -5.6, -1.2, 3.2, 7.6],
    houses: [gable(-15.6, 4.8, 6), flat(12.3, 5.4, 4.6), gable(16.5, 3, 9)],
    errands: [send(:football, -10, 1)],
  },
  Street {
    name: "Bin Day",
    hint: "Bins are heavy, and they tumble. Half of the water will lift one.",
    hour: 6.6,
    holes: [-6, -2, 2, 6],
    houses: [gable(-16, 4, 6.5), flat(-11, 6, 3), flat(11, 6, 4.4), gable(16, 4, 8.3)],
    errands: [send(:green_bin, -6, 1), send(:orange_bin, 2, 2)],
  },
  Street {
    name: "Duck Crossing",
    hint: "Carry the duck high over the cottage, and have a jet waiting to catch it.",
    hour: 14,
    holes: [-8.5, -4, 3, 7],
    houses: [gable(-15, 6, 6.4), gable(-0.5, 3.2, 2.6), flat(12, 6, 4.4), gable(16.5, 3, 7)],
    errands: [send(:duck, -8.5, 2)],
  },
  Street {
    name: "Moving Day",
    hint: "Give the bowling ball half of the water, and the piano most of it.",
    hour: 16,
    holes: [-4.5, 0, 4.5],
    houses: [
      gable(-15.5, 5, 8.2), flat(-9.8, 6.4, 4.4), flat(9.1, 5.4, 6.2), gable(14.9, 6.2, 8.2),
    ],
    errands: [send(:bowling_ball, 4.5, 2), send(:piano, 0, 1)],
  },
  Street {
    name: "No Parking",
    hint: "A car needs most of the main. Pass it to a narrowed jet, then cover the hole behind it.",
    hour: 17.3,
    holes: [-8, -3.5, 1],
    houses: [gable(-15.2, 5.6, 8.2), flat(8.3, 9, 2.8), gable(15.4, 5.2, 6.4)],
    errands: [send(:car, -3.5, 1)],
  },
  Street {
    name: "Lantern Square",
    hint: "Three roofs, four holes and one main. Mind what you've already delivered.",
    hour: 21,
    holes: [-9, -3.7, 3.7, 9],
    houses: [flat(-14.7, 6.6, 4.4), flat(0, 4.6, 3), flat(14.7, 6.6, 4.4)],
    errands: [send(:bowling_ball, 9, 1), send(:beach_ball, -3.7, 2), send(:duck, -9, 0)],
  },
  Street {
    name: "Rush Hour",
    hint: "Cover the middle hole, and narrow the ball's valve to a quarter with −. Then both fly.",
    hour: 8,
    holes: [-6.6, -2.3, 2],
    houses: [
      gable(-16.4, 3.2, 7.4), flat(-11.9, 5.8, 4.4), flat(10.3, 9, 2.8), gable(16.4, 3.2, 6.2),
    ],
    errands: [send(:car, 2, 2), send(:beach_ball, -6.6, 1)],
  },
  Street {
    name: "Playground",
    hint: "There's nothing to deliver here. Drop in some toys, and see what you can juggle.",
    hour: 13,
    holes: [-11, -6.6, -2.2, 2.2, 6.6, 11],
    houses: [gable(-16.2, 3.6, 4.6), gable(16.2, 3.6, 6.4)],
    errands: [
      leave(:duck, -11), leave(:car, -6.6), leave(:beach_ball, -2.2), leave(:green_bin, 6.6),
    ],
    covered: [1, 3, 5],
  },
]

// A sign shows only a picture, so two toys that looked alike could be taken for each other.
test "each toy in a street looks different, and has a flat roof of its own" {
  street = all[each(0..all.size)]
  roofs = street.errands.filter_map(errand => errand.roof)
  expect Set.of(street.errands.map(errand => errand.kind)).size == street.errands.size
  expect Set.of(roofs).size == roofs.size and roofs.all(k => street.houses[k].roof == :flat)
}

// A best time is saved under its street's name.
expect Set.of(all.map(street => street.name)).size == all.size
