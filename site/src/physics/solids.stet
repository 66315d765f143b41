// Moves the toys under gravity, and keeps them out of the scenery and each other.
import shading { Vec2, clamp }
import ./block { Block }
import ./body { Body }
import ./contacts { Contact, is_clear }
import ./units { gravity, tick_seconds }

const substeps = 3
const passes = 6
const friction: F32 = 0.5

// A contact resists rolling as if it were this many meters wide, so that a ball comes to rest.
const rolling_width: F32 = 0.06

// Solving the contacts leaves a resting toy with a little speed, so one that's this slow is
// stopped. Much more than this would let a toy stand on its corner.
const creeping_speed: F32 = 0.002

// A contact that's being solved. The two sides should part at `parting_speed`, and `push` and `rub`
// are the impulses that have been given so far, across the surface and along it.
data Press { contact: Contact, parting_speed: F32, push: F32 = 0, rub: F32 = 0 }

pub spec fn height_and_climb(body: Body) -> (F32, F32) { (body.at.y, body.velocity.y) }

// A body's height and upward speed after some thirds of a tick, if only gravity acts on it.
pub spec fn free_fall(body: Body, thirds: Size) -> (F32, F32) {
  if thirds == 0 { return height_and_climb(body) }
  (height, climb) = free_fall(body, thirds - 1)
  slower = climb - gravity * (tick_seconds / 3)
  (height + slower * (tick_seconds / 3), slower)
}

// Moves the bodies on by one tick, and returns the contacts that they met on the way.
pub fn step(edit bodies: [Body], scenery: [Block]) -> List<Contact> {
  claim every k, body in old bodies {
    if is_clear(k, result) { identical(height_and_climb(bodies[k]), free_fall(body, 3)) }
  }

  seconds = tick_seconds / F32(substeps)
  var met = List<Contact>()
  for done in 0..substeps {
    invariant every k, body in old bodies {
      if is_clear(k, met) {
        identical(height_and_climb(bodies[k]), free_fall(body, done))
      }
    }

    for edit body in bodies { body.fall(seconds) }
    found = contacts.find(bodies, scenery)
    resolve(edit bodies, found, seconds)
    for edit body in bodies { body.move(seconds) }
    met.extend(found)
  }

  met
}

fn resolve(edit bodies: [Body], found: [Contact], seconds: F32) {
  claim every k, body in old bodies {
    if is_clear(k, found) { identical(bodies[k], body) }
  }

  var presses =
    found.map(contact => Press { contact, parting_speed: parting_speed(bodies, contact, seconds) })
  for _ in 0..passes {
    invariant presses.size == found.size
    invariant every j, press in presses { identical(press.contact, found[j]) }

    for edit press in presses { press.relax(edit bodies) }
  }

  for press in presses { press.resist_rolling(edit bodies) }
  stop_creeping(edit bodies, found)
}

fn stop_creeping(edit bodies: [Body], found: [Contact]) {
  claim every k, body in old bodies {
    if is_clear(k, found) { identical(bodies[k], body) }
  }

  for k, edit body in bodies {
    if body.top_speed() < creeping_speed and found.any(contact => contact.involves(k)) {
      (body.velocity, body.spin) = (Vec2.zero(), 0)
    }
  }
}

// A hard knock bounces. Otherwise a gap may close, and an overlap is eased apart.
fn parting_speed(bodies: [Body], contact: Contact, seconds: F32) -> F32 {
  closing = -slip(bodies, contact).dot(contact.normal)
  if closing > 1.5 { return closing * bodies[contact.body].kind.bounce }
  if contact.depth < 0 { contact.depth / seconds } else { clamp((contact.depth - 0.01) * 20, 0, 2) }
}

// Corrects this contact's impulses as if it were the only one. Doing that for each in turn, a few
// times over, settles them all.
fn Press.relax(edit self, edit bodies: [Body]) {
  (across, along) = (@contact.normal, @contact.normal.perpendicular())
  push = max(@push + impulse_to_reach(bodies, @contact, across, @parting_speed), 0)
  exchange(edit bodies, @contact, across * (push - @push))
  rub = clamp(
    @rub + impulse_to_reach(bodies, @contact, along, 0),
    -friction * push,
    friction * push,
  )
  exchange(edit bodies, @contact, along * (rub - @rub))
  (@push, @rub) = (push, rub)
}

// Slows the body as it turns about the contact. Slowing only its spin would leave it sliding.
fn Press.resist_rolling(self, edit bodies: [Body]) {
  edit body = bodies[@contact.body]
  arm = body.at - @contact.at
  inertia = body.inertia() + body.kind.mass * arm.length_squared()
  twist = clamp(-body.spin * inertia, -@push * rolling_width, @push * rolling_width)
  body.spin += twist / body.inertia()
  grip = arm.perpendicular() * (twist / inertia * body.kind.mass)
  exchange(edit bodies, @contact, grip)
}

// How fast the body is moving past its partner at the contact.
fn slip(bodies: [Body], contact: Contact) -> Vec2 {
  own = bodies[contact.body].velocity_at(contact.at)
  if contact.partner is :body(other) { own - bodies[other].velocity_at(contact.at) } else { own }
}

fn impulse_to_reach(bodies: [Body], contact: Contact, toward: Vec2, speed: F32) -> F32 {
  var give = bodies[contact.body].give_at(contact.at, toward)
  if contact.partner is :body(other) { give += bodies[other].give_at(contact.at, toward) }
  (speed - slip(bodies, contact).dot(toward)) / give
}

fn exchange(edit bodies: [Body], contact: Contact, impulse: Vec2) {
  bodies[contact.body].shove(contact.at, impulse)
  if contact.partner is :body(other) { bodies[other].shove(contact.at, impulse * -1) }
}
