// Lets a test look at the picture. Places are in the street, in meters.
import shading { direction, vec2 }
import test_tabs { BrowserTab, css, wait }
import ./helpers { on_canvas }

// What a pixel looks like, roughly.
pub type Hue = red | yellow | green | blue | white | dark | other

// Lets some time pass, and then draws two frames to look at.
pub fn play_for(tab: BrowserTab, time: Duration) {
  wait(time)
  tab.set_gpu_drawing(true)
  wait(140ms)
  tab.set_gpu_drawing(false)
}

pub fn hue_at(tab: BrowserTab, x: F32, y: F32) -> Hue {
  (across, down) = on_canvas(tab, x, y)
  color = tab.color_at(css("canvas"), across, down)
  (r, g, b) = (Int(color.r), Int(color.g), Int(color.b))
  if max(r, max(g, b)) < 80 { return :dark }
  if min(r, min(g, b)) > 195 { return :white }
  if r > 170 and g > 150 and b < g - 60 { return :yellow }
  if r > max(g, b) + 70 { return :red }
  if b > r + 50 and b > g { return :blue }
  if g > r + 25 and g > b { :green } else { :other }
}

// How many of 20 places up a line look like water. So do the sky and a blue house, so choose a line
// that has neither behind it.
pub fn wetness(tab: BrowserTab, x: F32, from: F32, to: F32) -> Int {
  List
    .filled_by(20, k => hue_at(tab, x, from + (to - from) * F32(k) / 20))
    .count(hue => hue is :blue | :white)
}

// The hues on a ring around a place.
pub fn hues_around(tab: BrowserTab, x: F32, y: F32, radius: F32) -> List<Hue> {
  List.filled_by(12, k => {
    at = vec2(x, y) + direction(F32(k) * 0.52) * radius
    hue_at(tab, at.x, at.y)
  })
}

pub fn shows_beach_ball(tab: BrowserTab, x: F32, y: F32) -> Bool {
  hues = hues_around(tab, x, y, 0.55)
  hues.has(:red) and hues.has(:yellow)
}
