// The picture books that stand at each end of the street, and keep the toys in.
import gpu
import graphics { RenderPass }
import shading { Quad, Rgb, Rgba, Vec2, abs, noise, random, vec2 }
import ../game/streets { half_length }
import ./colors { brass, bright, ink }
import ./light { Light }
import ./paint { band, box, repeat }

data Book { x: F32, width: F32, height: F32, cloth: Rgb }

const books: List<Book> = shelf(-1, 2) + shelf(1, 16)

fn shelf(side: F32, seed: Int) -> List<Book> {
  var row = List<Book>(), edge = half_length
  for k in seed..seed + 14 {
    width = 1.5 + random(k) * 1.1
    cloth = bright(k * 3).mix(ink, 0.55)
    row.push(Book { x: side * (edge + width / 2), width, height: 14 + random(k + 50) * 3, cloth })
    edge += width
  }

  row
}

pub fn draw(edit pass: RenderPass, light: Light) {
  pass.draw_quads(
    gpu.Buffer.of(books),
    :premultiplied,
    book => Quad.rectangle(vec2(book.x, book.height / 2), vec2(book.width, book.height) + 0.2, 0),
    (pixel, book) => book.color_at(pixel.position_2d(), light),
  )
}

fn Book.color_at(self, at: Vec2, light: Light) -> Rgba {
  p = at - vec2(@x, @height / 2)
  var paint = light.blank()
  paint.piece(box(p, 0, 0, @width + 0.04, @height, 0.22), @cloth * (0.92 + noise(at * 14) * 0.16))
  paint.stain(band(abs(abs(p.y) - @height / 2 + 1.3), 0.2, 0.12), brass, 0.8)

  label = box(p, 0, 2.2, @width - 0.6, 4.4, 0.2)
  paint.darken(label, 0.5)
  paint.stain(abs(label) - 0.03, brass, 0.8)
  diamonds = (abs(p.x) + abs(repeat(p.y - 2.2, 1.1)) - 0.28) * 0.707
  paint.stain(max(diamonds, abs(p.y - 2.2) - 1.6), brass, 0.8)
  paint.light(light.at(at) * (1.1 - (p.x / @width + 0.12).powi(2) * 1.7))
  paint.color
}
