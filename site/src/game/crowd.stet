// The peg people who stroll along the far pavement. They only look on, and touch nothing.
import shading { abs, mix, random }
import ../physics/block { side_of }
import ../physics/units { tick_seconds }
import ./streets
import ./world { World }

const crowd_size = 14
const ticks_to_cheer = 200

// They turn back here, since the ends of a street are hidden behind its houses.
const farthest: F32 = 13

// `umbrella` and `joy` run from 0 to 1, and `gaze` from -1 for left to 1 for right.
pub data Person {
  number: u8,
  x: F32,
  pace: F32,
  is_rained_on: Bool = false,
  umbrella: F32 = 0,
  joy: F32 = 0,
  gaze: F32 = 0,
}

pub fn gather() -> List<Person> {
  List.filled_by(crowd_size, k => Person {
    number: u8(k),
    x: mix(-farthest, farthest, (F32(k) + random(k)) / crowd_size),
    pace: (0.35 + random(k + 30) * 0.45) * F32(k % 2 * 2 - 1),
  })
}

pub fn step(edit people: [Person], world: World) {
  // Looking through the drops is slow, so the people take turns.
  edit watcher = people[world.tick % people.size]
  x = watcher.x
  watcher.is_rained_on = world.drops.count(drop => abs(drop.at.x - x) < 0.9 and drop.at.y < 5) > 3

  has_news = world.toys.any(toy => 0 < toy.ticks_delivered < ticks_to_cheer)
  highest = world.bodies.max_by(body => body.at.y)?.at
  for edit person in people {
    sight = if highest is some(at) and at.y > 4 { some(at.x) } else { none }
    person.step(sight, has_news, world.tick)
  }
}

// Everyone stops now and then to stare at a toy in the air, but nobody lingers in the rain.
fn Person.step(edit self, sight: F32?, has_news: Bool, tick: Size) {
  is_idle = (tick + Int(@number) * 137) % 700 < 260 and not @is_rained_on
  if is_idle and sight is some(x) {
    @gaze = mix(@gaze, side_of(x - @x), 0.1)
  } else if not has_news {
    if abs(@x) > farthest { @pace = abs(@pace) * -side_of(@x) }
    @x += @pace * (1 + @umbrella) * tick_seconds
    @gaze = mix(@gaze, side_of(@pace), 0.1)
  }

  @umbrella = if @is_rained_on { min(@umbrella + 0.08, 1) } else { max(@umbrella - 0.015, 0) }
  @joy = mix(@joy, if has_news { 1 } else { 0 }, 0.1)
}

test "people put up umbrellas near the jets, and nowhere else" {
  var world = World(streets.all[0]), people = gather()
  for hole in [0, 2] { world.fountains.toggle(hole) }
  for _ in 0..120 {
    world.step()
    step(edit people, world)
  }

  expect people.any(person => person.umbrella == 1)
  expect people.all(person => abs(person.x) < 5 or person.umbrella == 0)
}
