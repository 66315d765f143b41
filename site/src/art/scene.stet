// Draws a frame: the street from far to near, and then the water over it.
import browser
import graphics { Frame, RenderPass }
import shading { black, transparent, vec2 }
import ../game/world { World }
import ../physics/units { tick_seconds }
import ./books
import ./framing
import ./ground
import ./guides
import ./houses
import ./light { Light }
import ./signs
import ./sky
import ./town
import ./toys
import ./water

pub fn draw(canvas: HTMLCanvasElement, world: World, chosen_hole: Size?) {
  var frame = Frame.new(canvas)
  camera = framing.camera_for(F32(frame.width) / F32(frame.height))
  light = Light(world.street.hour, F32(world.tick) * tick_seconds, camera.size.x / F32(frame.width))

  street = frame.render_to_texture(frame.width, frame.height, transparent, (edit pass) => {
    pass.camera = camera
    draw_street(edit pass, world, light)
  })

  drops = water.render(edit frame, camera, world.drops, light)
  meter = vec2(1, 1) / camera.size
  frame.render_to_screen(black, (edit pass) => {
    pass.camera = camera
    pass.fill(pixel => water.over(street, drops, pixel.uv, meter, light))
    guides.draw(edit pass, world.fountains, chosen_hole, light)
  })
}

fn draw_street(edit pass: RenderPass, world: World, light: Light) {
  sky.draw(edit pass, light)
  town.draw_far_side(edit pass, light)
  ground.draw(edit pass, world.fountains, light)
  town.draw_lamps(edit pass, light)
  books.draw(edit pass, light)
  houses.draw(edit pass, houses.in_front(world.street), light)
  signs.draw(edit pass, world, light)
  toys.draw(edit pass, world.bodies, light)
}
