// Draws a frame: the street from far to near, and then the water over it.
import browser
import graphics { Frame, RenderPass, Texture }
import shading { Camera2d, Rgb, Vec2, black, transparent }
import ../game/session { Session }
import ../physics/units { tick_seconds }
import ./books
import ./confetti
import ./framing
import ./ground
import ./guides
import ./houses
import ./light { Light }
import ./mist
import ./people
import ./signs
import ./sky
import ./town
import ./toys
import ./water

pub fn draw(canvas: HTMLCanvasElement, session: Session) {
  world = session.world
  var frame = Frame.new(canvas)
  camera = framing.camera_for(F32(frame.width) / F32(frame.height))
  light = Light(world.street.hour, F32(world.tick) * tick_seconds, camera.size.x / F32(frame.width))

  spray = mist.render(edit frame, camera, world.drops)
  drops = water.render(edit frame, camera, world.drops, light)
  street = frame.render_to_texture(frame.width, frame.height, transparent, (edit pass) => {
    pass.camera = camera
    draw_street(edit pass, session, spray, light)
  })

  frame.render_to_screen(black, (edit pass) => {
    pass.camera = camera
    pass.fill(pixel => wet_street(street, drops, pixel.position_2d(), camera, light))
    guides.draw(edit pass, world.fountains, session.hands.chosen, light)
    confetti.draw(edit pass, world)
  })
}

fn wet_street(street: Texture, drops: Texture, p: Vec2, camera: Camera2d, light: Light) -> Rgb {
  color = water.over(street, drops, p, camera, light)
  (source, strength) = ground.reflection_at(p, light) else return color
  color.mix(water.over(street, drops, source, camera, light), strength)
}

fn draw_street(edit pass: RenderPass, session: Session, spray: Texture, light: Light) {
  world = session.world
  sky.draw(edit pass, light)
  town.draw_far_side(edit pass, light)
  ground.draw(edit pass, world.fountains, light)
  town.draw_lamps(edit pass, light)
  people.draw(edit pass, session.people, light)
  mist.draw(edit pass, spray, light)
  books.draw(edit pass, light)
  houses.draw(edit pass, houses.in_front(world.street), light)
  signs.draw(edit pass, world, light)
  toys.draw(edit pass, world.bodies, light)
}
