// The road, and the cutaway under it that shows the main.
import gpu
import graphics { RenderPass }
import shading { Quad, Rgb, Rgba, Vec2, abs, floor, noise, sin, smoothstep, srgb, vec2 }
import ../physics/fountains { Fountains, heading }
import ./colors { brass, cream, ink, red, steel }
import ./light { Light }
import ./paint { Paint, band, box, disc, mirror, repeat }

// The road is drawn as if from a little above, so it shows on both sides of the line that toys
// stand on.
pub const curb: F32 = 0.55
pub const road_edge: F32 = -1.15
pub const main_level: F32 = -3.3

const asphalt = srgb(0x4d5468)
const paving = srgb(0xcfc3b2)
const topsoil = srgb(0x7d5238)
const clay = srgb(0x4a2f29)
const iron = srgb(0x3c6573)
const deep_water = srgb(0x1a86d6)
const bubbles = srgb(0xa8ecff)

// `flow` is 1 for a hole that has the whole supply, and `bore` for one whose valve is fully open.
data Riser { x: F32, lean: F32, flow: F32, bore: F32, has_lid: Bool }

pub fn draw(edit pass: RenderPass, fountains: Fountains, light: Light) {
  pass.draw_quads(
    gpu.Buffer.of([Quad.rectangle(vec2(0, -99), vec2(400, 200.2), 0)]),
    :premultiplied,
    quad => quad,
    (pixel, _) => color_at(pixel.position_2d(), light),
  )
  pass.draw_quads(
    gpu.Buffer.of(risers(fountains)),
    :premultiplied,
    riser => Quad.rectangle(vec2(riser.x, -1.2), vec2(3, 3.6), 0),
    (pixel, riser) => riser.color_at(pixel.position_2d(), light),
  )
}

fn risers(fountains: Fountains) -> List<Riser> {
  outlets = fountains.main.outlets()
  List.filled_by(fountains.jets.size, hole => Riser {
    x: fountains.jets[hole].x,
    lean: fountains.jets[hole].lean,
    flow: F32(outlets[hole]) / F32(outlets.sum()),
    bore: fountains.bore(hole),
    has_lid: fountains.main.has_lid[hole],
  })
}

fn color_at(p: Vec2, light: Light) -> Rgba {
  var paint = light.blank()
  paint_road(edit paint, p)
  paint_soil(edit paint, p)
  paint.light(light.at(p))
  paint_main(edit paint, p - vec2(0, main_level), light)
  paint.color
}

fn paint_road(edit paint: Paint, p: Vec2) {
  paint.fill(p.y - 1.05, paving)
  paint.darken(band(repeat(p.x * (1 + p.y * 0.04), 1.4), 0, 0.05), 0.25)
  paint.darken(p.y - curb - 0.16, 0.3)
  paint.fill(p.y - curb, asphalt * (0.9 + noise(p * vec2(9, 22)) * 0.2))
  paint.stain(box(vec2(repeat(p.x, 2.5), p.y), 0, -0.62, 1.3, 0.1, 0.04), cream, 0.7)
}

fn paint_soil(edit paint: Paint, p: Vec2) {
  depth = road_edge - p.y
  stratum = floor(depth * 0.8 + sin(p.x * 0.5) * 0.15 + sin(p.x * 1.3 + depth) * 0.06)
  soil = topsoil.mix(clay, smoothstep(-1, 4, stratum)) * (0.85 + noise(vec2(stratum, 0)) * 0.3)
  paint.fill(-depth, soil)

  cell = (p / 0.9 + 0.5).map(floor)
  (luck, lift) = (noise(cell * 5), noise(cell * 11 + 9))
  pebble = disc(
    vec2(repeat(p.x, 0.9), repeat(p.y, 0.9) * 1.5),
    (lift - 0.5) * 0.5,
    sin(lift * 40) * 0.35,
    luck * 0.45 - 0.26,
  )
  paint.fill(max(pebble, 0.4 - depth), soil.mix(paving, 0.04 + lift * 0.12))
  paint.piece(band(depth, 0.12, 0.3), ink * 1.6)
}

// The water in the pipes is never in shadow, so that its flow can be followed at night.
fn flowing(along: F32, across: F32) -> Rgb {
  deep_water.mix(bubbles, smoothstep(0.55, 0.95, noise(vec2(along, across * 9))) * 0.7)
}

fn paint_main(edit paint: Paint, p: Vec2, light: Light) {
  metal = iron * (1.1 + p.y * 0.7) * (1 - light.night * 0.5)
  paint.shadow(band(p.y, -0.2, 1.5), 0.35, 0.5)
  paint.piece(band(p.y, 0, 1.5), metal)
  paint.piece(band(p.y, 0, 0.95), flowing(p.x * 0.7 - light.seconds * 4, p.y))

  joint = vec2(repeat(p.x + 15, 30), abs(p.y))
  paint.piece(box(joint, 0, 0, 0.8, 1.9, 0.12), metal * 1.3)
  paint.fill(disc(joint, 0, 0.55, 0.12), brass * 0.6)
}

fn Riser.color_at(self, at: Vec2, light: Light) -> Rgba {
  p = at - vec2(@x, 0)
  var paint = light.blank()
  @paint_hole(edit paint, p, light)
  paint.light(light.at(at) + 0.15 * light.night)

  metal = iron * (1.3 - p.x * 0.7) * (1 - light.night * 0.5)
  paint.piece(box(p, 0, -2.05, 1.1, 1.3, 0), metal)
  paint.piece(box(p, 0, -1.42, 1.5, 0.3, 0.08), metal * 1.3)
  paint.fill(box(p, 0, -2.22, 0.66, 1.3, 0), ink * 0.6)
  if @flow > 0 {
    paint.fill(
      box(p, 0, -2.27, 0.36 + @flow * 0.3, 1.4, 0),
      flowing(p.y - light.seconds * (5 + @flow * 8), at.x),
    )
  }

  paint.color
}

// An uncovered hole has a nozzle that leans with its jet, and is capped if its valve is shut. A
// covered one has a lid that rattles.
fn Riser.paint_hole(self, edit paint: Paint, p: Vec2, light: Light) {
  flat = p * vec2(1, 3.6)
  jagged = noise(flat * 3 + @x) * 0.35
  paint.fill(disc(flat, 0, 0, 1.05 + jagged), asphalt * 1.8)
  paint.fill(disc(flat, 0, 0, 0.8 + jagged), ink * 0.4)
  if not @has_lid {
    up = heading(@lean)
    nozzle = vec2(p.cross(up), p.dot(up))
    paint.piece(
      max(box(nozzle, 0, -0.2, 0.4 + 0.85 * @bore, 0.8, 0.08), -0.2 - p.y),
      brass * (1 - nozzle.x * 0.6),
    )
    if @bore == 0 {
      paint.piece(box(nozzle, 0, 0.08, 1, 0.44, 0.16), steel * (1.4 - nozzle.x * 0.5))
    }
  } else {
    lid = flat - vec2(0, abs(sin(light.seconds * 23 + @x)) * 0.08 + 0.25)
    paint.fill(disc(lid, 0, -0.4, 1.05), red * 0.35)
    paint.piece(disc(lid, 0, 0, 1.05), red)
    paint.darken(abs(disc(lid, 0, 0, 0.62)) - 0.06, 0.35)
    paint.fill(disc(mirror(lid), 0.84, 0, 0.1), steel)
  }
}

// The wet road mirrors what stands on it, squashed and rippled. Returns the place that a point of
// the road reflects, and how strongly.
pub fn reflection_at(p: Vec2, light: Light) -> (Vec2, F32)? {
  if not (road_edge < p.y < 0) { return none }
  ripple = noise(vec2(p.x * 1.5, p.y * 16 + light.seconds * 2.5)) - 0.5
  puddle = smoothstep(0.3, 0.5, noise(p * vec2(0.45, 2.2)))
  (vec2(p.x + ripple * 0.35, p.y * -3.5), (0.08 + puddle * 0.2) * smoothstep(-1.6, 0, p.y))
}
