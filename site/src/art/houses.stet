// Paints houses, both the ones that toys can land on and the ones across the road.
import gpu
import graphics { RenderPass }
import shading { Quad, Rgb, Rgba, Vec2, abs, floor, noise, round, smoothstep, sqrt, vec2, white }
import ../game/house { House, rim_height, rim_width }
import ../game/streets { Street }
import ./colors { brass, bright, cream, glass, green, ink, lamplight, pink }
import ./light { Light }
import ./paint { Paint, band, box, disc, grain, mirror, repeat }

const storey: F32 = 1.9

// A house as it's drawn. One across the road is smaller, and is paled by `haze`.
pub data Facade { house: House, wall: Rgb, trim: Rgb, base: F32 = 0, scale: F32 = 1, haze: F32 = 0 }

pub fn Facade.new(house: House, scheme: Int) -> Facade {
  Facade { house, wall: bright(scheme).mix(cream, 0.12), trim: bright(scheme + 7) }
}

pub fn in_front(street: Street) -> List<Facade> {
  List.filled_by(street.houses.size, k => Facade(street.houses[k], street.name.size + k * 3 + 7))
}

pub fn draw(edit pass: RenderPass, facades: [Facade], light: Light) {
  pass.draw_quads(
    gpu.Buffer.of(facades),
    :premultiplied,
    facade => facade.quad(),
    (pixel, facade) => facade.color_at(pixel.position_2d(), light),
  )
}

fn Facade.quad(self) -> Quad {
  top = @house.height + (if @house.roof == :gable { @house.width / 2 } else { 0 }) + 1
  Quad.rectangle(
    vec2(@house.x, @base + top * @scale / 2),
    vec2(@house.width + 1.6, top + 0.6) * @scale,
    0,
  )
}

fn Facade.color_at(self, at: Vec2, light: Light) -> Rgba {
  p = (at - vec2(@house.x, @base)) / @scale
  var paint = Paint { softness: light.pixel / @scale }
  walls = box(p, 0, @house.height / 2, @house.width, @house.height, 0.04)
  paint.shadow(walls, 0.3, 0.5)
  paint.piece(walls, @wall * grain(at) * (1 - 0.3 * smoothstep(-0.8, 0, p.y - @house.height)))
  paint.darken(max(walls, p.y - 0.3), 0.25)
  if @house.roof == :gable { @paint_gable(edit paint, p) } else { @paint_flat_roof(edit paint, p) }
  lit = @paint_openings(edit paint, p, light.night)

  paint.light(light.at(at))
  paint.stain(-1, light.haze(), @haze)
  paint.glaze(lamplight, lit * (1 - @haze))
  paint.color
}

fn Facade.paint_gable(self, edit paint: Paint, p: Vec2) {
  rise = p.y - @house.height
  roof = max((abs(p.x) + rise - @house.width / 2) * 0.707, -0.15 - rise)
  row = round(rise / 0.45)
  tile = vec2(repeat(p.x + row * 0.3, 0.6), repeat(rise, 0.45))
  paint.piece(
    roof,
    @trim * (0.62 + 0.25 * paint.coverage(disc(tile, 0, 0.12, 0.33)) - tile.y * 0.4),
  )
  paint.fill(max(roof, -0.14 - roof), cream * 0.9)
}

fn Facade.paint_flat_roof(self, edit paint: Paint, p: Vec2) {
  rims = box(
    mirror(p),
    (@house.width - rim_width) / 2,
    @house.height + rim_height / 2 - 0.1,
    rim_width,
    rim_height + 0.2,
    0.1,
  )
  teeth = box(vec2(repeat(p.x, 0.5), p.y), 0, @house.height - 0.3, 0.46, 0.4, 0.2)
  paint.fill(max(teeth, abs(p.x) - @house.width / 2), @trim * 0.8)
  paint.piece(min(rims, box(p, 0, @house.height - 0.14, @house.width + 0.16, 0.28, 0.06)), cream)
}

// The front is a grid of bays, each with a window or the door. Returns how much of the pixel is a
// pane that's lit. The windows light up one by one as night falls.
fn Facade.paint_openings(self, edit paint: Paint, p: Vec2, night: F32) -> F32 {
  (columns, rows) = (floor(@house.width / 1.5), max(floor((@house.height - 0.5) / storey), 1))
  bay_size = vec2((@house.width - 0.3) / columns, (@house.height - 0.5) / rows)
  from_corner = p + vec2(@house.width / 2 - 0.15, 0)
  bay = (from_corner / bay_size).map(floor)
  if not (0 <= bay.x < columns and 0 <= bay.y < rows) { return 0 }

  local = from_corner - (bay + vec2(0.5, 0.58)) * bay_size
  if bay.y == 0 and bay.x == 1 {
    paint_door(edit paint, vec2(local.x, p.y), @trim)
    return 0
  }

  luck = noise(bay * 7 + @house.x * 3)
  panes = paint_window(edit paint, local, luck)
  if night > 0 and luck > 1 - sqrt(night) * 0.7 { panes } else { 0 }
}

fn paint_door(edit paint: Paint, p: Vec2, color: Rgb) {
  arch = box(p, 0, 0.3, 0.95, 2.6, 0.47)
  paint.fill(max(arch - 0.1, -p.y), cream)
  paint.piece(max(arch, -p.y), color * 0.7)
  paint.fill(disc(p, 0, 1.15, 0.17), ink)
  paint.fill(disc(p, 0.28, 0.68, 0.06), brass)
}

fn paint_window(edit paint: Paint, p: Vec2, luck: F32) -> F32 {
  frame = box(p, 0, 0, 0.92, 1.15, 0.1)
  panes = max(frame + 0.1, 0.03 - min(abs(p.x), abs(p.y - 0.08)))
  paint.darken(box(p, 0.04, -0.07, 0.92, 1.15, 0.1), 0.3)
  paint.fill(frame, cream)
  paint.fill(
    panes,
    (glass * (0.7 - p.y * 0.6)).mix(white, paint.coverage(band(p.x - p.y, -0.15, 0.2)) * 0.12),
  )
  if luck > 0.62 {
    paint.fill(box(p, 0, -0.63, 1, 0.22, 0.1), green * 0.5)
    paint.fill(max(disc(vec2(repeat(p.x, 0.25), p.y), 0, -0.55, 0.08), abs(p.x) - 0.4), pink)
  }

  paint.coverage(panes)
}
