// The part of the world that the window shows.
import shading { Camera2d, Vec2, vec2 }

// This much is always in sight. A window of another shape shows more around it.
const least_width: F32 = 39
const lowest: F32 = -5.4
const highest: F32 = 19

// The camera's height is negative, since the world's y runs up and the window's runs down.
pub fn camera_for(aspect: F32) -> Camera2d {
  height = max(highest - lowest, least_width / aspect)
  top = highest + (height - (highest - lowest)) * 0.8
  Camera2d { top_left: vec2(height * aspect / -2, top), size: vec2(height * aspect, -height) }
}

// A place in the window runs from (0, 0) at its top left to (1, 1).
pub fn to_world(aspect: F32, place: Vec2) -> Vec2 {
  camera = camera_for(aspect)
  camera.top_left + place * camera.size
}

pub fn to_window(aspect: F32, at: Vec2) -> Vec2 {
  camera = camera_for(aspect)
  (at - camera.top_left) / camera.size
}

test "the whole street is in sight in a window of any shape" {
  aspect: F32 = each(0.4, 1, 1.6, 3)
  for corner in [vec2(-19, -4.5), vec2(19, 18)] {
    place = to_window(aspect, corner)
    expect 0 < place.x < 1 and 0 < place.y < 1
    expect (to_world(aspect, place) - corner).length() < 0.001
  }
}
