// Finds where toys touch the scenery, and each other.
import shading { Vec2 }
import ./block { Block }
import ./body { Body }

// Surfaces that are this close count as touching, so that a toy at rest doesn't lose its contacts.
const margin: F32 = 0.03

// What a body touches, by its position in the list of scenery or of bodies.
pub type Partner = scenery(Size) | body(Size)

// `normal` points from the partner into the body, and `depth` is how far they overlap.
pub data Contact { body: Size, partner: Partner, at: Vec2, normal: Vec2, depth: F32 }

// Whether a body has no part in any of these contacts.
pub spec fn is_clear(body: Size, met: [Contact]) -> Bool {
  every contact in met { contact.body != body and contact.partner != :body(body) }
}

pub fn find(bodies: [Body], scenery: [Block]) -> List<Contact> {
  placed = bodies.map(body => body.placed_blocks())
  var found = List<Contact>()
  for k, parts in placed {
    for part in parts {
      for j, solid in scenery { add_contacts(edit found, k, part, :scenery(j), solid) }
      for j in 0..k {
        for other in placed[j] { add_contacts(edit found, k, part, :body(j), other) }
      }
    }
  }

  found
}

// Two blocks first meet where a corner of one reaches the other.
fn add_contacts(
  edit found: List<Contact>,
  body: Size,
  part: Block,
  partner: Partner,
  other: Block,
) {
  apart = (part.center - other.center).abs() - part.extent() - other.extent()
  if max(apart.x, apart.y) > margin { return }

  for (at, normal, depth) in corners_touching(part, other) {
    found.push(Contact { body, partner, at, normal, depth })
  }

  for (at, normal, depth) in corners_touching(other, part) {
    found.push(Contact { body, partner, at, normal: normal * -1, depth })
  }
}

fn corners_touching(part: Block, other: Block) -> List<(Vec2, Vec2, F32)> {
  part.corners().filter_map(corner => {
    gap = other.gap_to(corner)
    depth = part.radius - gap.distance
    if depth > -margin {
      some((corner - gap.normal * part.radius, gap.normal, depth))
    } else {
      none
    }
  })
}

pub fn Contact.involves(self, body: Size) -> Bool { @body == body or @partner == :body(body) }

// Whether friction alone would keep the body from slipping off this place.
pub fn Contact.is_level(self) -> Bool { @normal.y > 0.9 }

// Whether this is a place where something is underneath the given toy.
pub fn Contact.is_beneath(self, body: Size) -> Bool {
  (@body == body and @normal.y > 0.3) or (@partner == :body(body) and @normal.y < -0.3)
}

// Whether this is a place where another toy is underneath the given one.
pub fn Contact.carries(self, body: Size) -> Bool { @partner is :body(_) and @is_beneath(body) }

// Whether another toy may be holding the given one up here. A toy can lean on one that's beside it,
// so only one that lies on top is sure to be no help.
pub fn Contact.props_up(self, body: Size) -> Bool {
  :body(other) = @partner else return false
  (@body == body and @normal.y > -0.7) or (other == body and @normal.y < 0.7)
}
