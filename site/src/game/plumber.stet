// Plays a street for someone who would rather watch. The plumber has just the player's controls: a
// lid, a valve and an aim for each hole.
import shading { Vec2, abs, clamp }
import ../physics/body { Body }
import ../physics/fountains { Fountains }
import ../physics/kinds { Kind }
import ../physics/units { ticks_per_second }
import ../rules/water_main { Setting, fully_open }
import ./gutter
import ./house { House }
import ./world { World }

// A jet is aimed no farther than this ahead of its toy, so that the toy isn't left behind.
const longest_lead: F32 = 1.7

// One toy's trip. `carrier` is the hole whose jet has it now.
data Trip {
  toy: Size,
  roof: House,
  carrier: Size,
  has_risen: Bool = false,
  has_landed: Bool = false,
}

pub type Plumber { trip: Trip? = none, ticks_worked: Int = 0 }

pub fn Plumber.new() -> Plumber { Plumber {} }

// A toy is steadiest with no more water than it needs.
table jets_for(kind: Kind) -> Size {
  :beach_ball or :football                            => 3
  :duck or :green_bin or :orange_bin or :bowling_ball => 2
  :piano or :car                                      => 1
}

// A player can leave a muddle that's beyond the plumber, such as one toy spraying another.
pub fn Plumber.has_given_up(self) -> Bool { @ticks_worked > 100 * ticks_per_second }

pub fn Plumber.work(edit self, edit world: World) {
  @ticks_worked += 1
  if @trip is none or (@trip is some(last) and world.toys[last.toy].delivery.is_done) {
    @trip = next_trip(world)
  }

  if edit @trip is some(trip) { trip.follow(world) }
  trip = @trip else return
  body = world.bodies[trip.toy]
  for hole in 0..world.fountains.jets.size {
    world.fountains.aim(hole, 0)
    set_valve(edit world.fountains, hole, fully_open)
  }

  if trip.has_arrived(body) {
    trip.set_down(edit world.fountains)
  } else {
    rider = trip.rider_hole(world)
    trip.carry(body, rider, edit world.fountains)
  }
}

fn next_trip(world: World) -> Trip? {
  toy = try world.toys.find_where(toy => toy.errand.roof is not none and not toy.delivery.is_done)
  roof = world.street.houses[try world.toys[toy].errand.roof]
  Trip { toy, roof, carrier: hole_under(world, toy) else 0 }
}

fn hole_under(world: World, toy: Size) -> Size? {
  world.street.holes.find(try gutter.drain_for(world.street, world.bodies[toy].at.x))
}

// Notices when the toy has landed, fallen, risen, or reached the next jet.
fn Trip.follow(edit self, world: World) {
  body = world.bodies[@toy]

  // A toy that's teetering on the edge is left to fall, since more water would only rock it back.
  is_by_roof = body.at.y > @roof.height and abs(body.at.x - @roof.x) < @roof.width / 2 + body.reach
  @has_landed =
    (@has_landed and is_by_roof) or (@roof.has_on_top(body) and body.velocity.length() < 1)

  if body.at.y < body.reach + 0.5 {
    (@carrier, @has_risen) = (hole_under(world, @toy) else @carrier, false)
  } else if @next_hole(world.fountains) is some(next)
      and abs(body.at.x - world.street.holes[next]) < 0.9 {
    (@carrier, @has_risen) = (next, false)
  } else if body.at.y > world.fountains.head * 0.6 and body.velocity.length() < 1 {
    @has_risen = true
  }
}

fn Trip.next_hole(self, fountains: Fountains) -> Size? {
  here = fountains.jets[@carrier].x
  next = if @roof.x < here { @carrier - 1 } else { @carrier + 1 }
  there = (try fountains.jets.get(next)).x
  if abs(there - here) < abs(@roof.x - here) { next } else { none }
}

fn Trip.has_arrived(self, body: Body) -> Bool {
  @has_landed
    or (body.at.y > @roof.height and abs(body.at.x - @roof.x) < @roof.width / 2 - body.reach * 0.6)
}

// A toy that wants the main to itself can still spare a narrow jet for a light ball that's waiting,
// if that's out of its way.
fn Trip.rider_hole(self, world: World) -> Size? {
  if jets_for(world.bodies[@toy].kind) > 1 { return none }
  rider = try world.toys.find_where(toy => jets_for(toy.errand.kind) == 3 and not toy.is_in_place)
  hole = try hole_under(world, rider)
  if hole == @carrier or @next_hole(world.fountains) == hole { none } else { hole }
}

fn Trip.carry(self, body: Body, rider_hole: Size?, edit fountains: Fountains) {
  next = @next_hole(fountains)
  goal = next.map(hole => fountains.jets[hole].x) else @roof.x
  var wanted: List<Size> = [@carrier]
  if next is some(hole) { wanted.push(hole) }
  spare = farthest_first(fountains, body.at.x).filter(hole => not wanted.has(hole))
  wanted.append(spare)

  // It takes a tall jet to reach a long way.
  is_far = abs(goal - fountains.jets[@carrier].x) > 6
  wanted.truncate(min(jets_for(body.kind), if is_far { 2 } else { 3 }))
  if rider_hole is some(hole) {
    wanted.push(hole)
    set_valve(edit fountains, hole, 1)
  }

  uncover_only(edit fountains, wanted)

  if not @has_risen { return }
  lead = clamp((goal - body.at.x) * 1.5, -longest_lead, longest_lead)
  fountains.aim_through(@carrier, Vec2 { x: body.at.x + lead, y: body.at.y })
}

// The supply has to go somewhere, so it's sent where its spray won't reach the roof.
fn Trip.set_down(self, edit fountains: Fountains) {
  far = farthest_first(fountains, @roof.x)
  uncover_only(
    edit fountains,
    far.filter(hole => hole == far[0] or abs(fountains.jets[hole].x - @roof.x) > 11),
  )
}

fn farthest_first(fountains: Fountains, x: F32) -> List<Size> {
  List
    .filled_by(fountains.jets.size, hole => Size(hole))
    .sorted_by(hole => -abs(fountains.jets[hole].x - x))
}

fn set_valve(edit fountains: Fountains, hole: Size, setting: Setting) {
  fountains.turn(hole, setting - fountains.main.settings[hole])
}

// Holes are uncovered first, since covering the last jet would blow the lids off.
fn uncover_only(edit fountains: Fountains, wanted: [Size]) {
  for hole in wanted {
    if fountains.main.has_lid[hole] { fountains.toggle(hole) }
  }

  for hole in 0..fountains.jets.size {
    if not fountains.main.has_lid[hole] and not wanted.has(hole) { fountains.toggle(hole) }
  }
}
