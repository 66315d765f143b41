// The streets to play in, from the easiest to the hardest.
import ../physics/kinds { Kind }
import ./house { House }

// Each street runs this far to either side, and is closed by a wall at each end.
pub const half_length: F32 = 18

// A toy that starts on the road at `x`. `roof` is the position of the house that it's meant for.
pub data Errand { kind: Kind, x: F32, roof: Size? }

// `hour` is the time of day when the street opens.
pub data Street {
  name: Text,
  hint: Text,
  hour: F32,
  holes: List<F32>,
  houses: List<House>,
  errands: List<Errand>,
}

fn flat(x: F32, width: F32, height: F32) -> House { House { x, width, height, roof: :flat } }
fn gable(x: F32, width: F32, height: F32) -> House { House { x, width, height, roof: :gable } }
fn send(kind: Kind, x: F32, roof: Size) -> Errand { Errand { kind, x, roof } }

pub const all: List<Street> = [
  Street {
    name: "Puddle Lane",
    hint: "Drag a jet to lean it, and carry each ball to the roof with its picture.",
    hour: 9,
    holes: [-5, 0, 5],
    houses: [
      gable(-15.7, 4.6, 7), flat(-10.3, 6.2, 4.6), flat(10.3, 6.2, 3.2), gable(15.7, 4.6, 5.4),
    ],
    errands: [send(:beach_ball, 5, 2), send(:football, -5, 1)],
  },
]
