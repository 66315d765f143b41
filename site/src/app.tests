import shading { direction, vec2 }
import test_tabs { BrowserTab, css, open_blank_tab, open_tab, wait }
import ./art/framing

with test_tabs

const width = 800
const height = 500

// What a pixel looks like, roughly.
type Hue = red | yellow | green | blue | white | dark | other

fn open_game() -> BrowserTab {
  tab = open_blank_tab()
  tab.add_gpu()
  tab.resize(width, height)
  tab.visit("/")
  tab.set_frame_rate(15)
  play_for(tab, 100ms)
  tab
}

// The tests' GPU is slow, so only the last frames are drawn.
fn play_for(tab: BrowserTab, time: Duration) {
  tab.set_gpu_drawing(false)
  wait(time)
  tab.set_gpu_drawing(true)
  wait(140ms)
}

fn on_canvas(x: F32, y: F32) -> (F64, F64) {
  place = framing.to_window(F32(width) / F32(height), vec2(x, y))
  (F64(place.x) * width, F64(place.y) * height)
}

fn hue_at(tab: BrowserTab, x: F32, y: F32) -> Hue {
  (across, down) = on_canvas(x, y)
  color = tab.color_at(css("canvas"), across, down)
  (r, g, b) = (Int(color.r), Int(color.g), Int(color.b))
  if max(r, max(g, b)) < 80 { return :dark }
  if min(r, min(g, b)) > 195 { return :white }
  if r > 170 and g > 150 and b < g - 60 { return :yellow }
  if r > max(g, b) + 70 { return :red }
  if b > r + 50 and b > g { return :blue }
  if g > r + 25 and g > b { :green } else { :other }
}

// How many of 20 places up a line look like water.
fn wetness(tab: BrowserTab, x: F32, from: F32, to: F32) -> Int {
  List
    .filled_by(20, k => hue_at(tab, x, from + (to - from) * F32(k) / 20))
    .count(hue => hue is :blue | :white)
}

test "a browser with no GPU is told so" {
  tab = open_tab("/")
  wait(100ms)
  expect tab.is_visible("This page needs a browser with WebGPU.")
}

test "water runs along the main, and up from each hole" {
  set_time_limit(120s)
  tab = open_game()
  play_for(tab, 1s)
  expect not tab.is_visible("This page needs a browser with WebGPU.")
  expect hue_at(tab, -10, -3.3) == :blue and hue_at(tab, -10, -2) != :blue
  expect hue_at(tab, -8.3, 13.6) == :yellow and hue_at(tab, 2.5, 18.5) == :blue
  for x in [F32(-5), 0, 5] { expect wetness(tab, x, 0.4, 2) > 16 }
  expect wetness(tab, 2, -1, 0.5) < 5
}

// The hues on a ring around a place.
fn hues_around(tab: BrowserTab, x: F32, y: F32, radius: F32) -> List<Hue> {
  List.filled_by(12, k => {
    at = vec2(x, y) + direction(F32(k) * 0.52) * radius
    hue_at(tab, at.x, at.y)
  })
}

fn shows_beach_ball(tab: BrowserTab, x: F32, y: F32) -> Bool {
  hues = hues_around(tab, x, y, 0.55)
  hues.has(:red) and hues.has(:yellow)
}

test "the balls ride on their jets" {
  set_time_limit(120s)
  tab = open_game()
  play_for(tab, 6s)
  expect shows_beach_ball(tab, 5, 7.7) and not shows_beach_ball(tab, -5, 7.7)
  expect (hues_around(tab, -5, 7.7, 0.15) + hues_around(tab, -5, 7.7, 0.55)).has(:dark)
}

test "the houses stand between the books, and each marked roof shows its own toy" {
  set_time_limit(120s)
  tab = open_game()
  expect hue_at(tab, -18.8, 8) == :green and hue_at(tab, 18.8, 5) == :red
  expect hue_at(tab, 11.5, 0.7) == :red and hue_at(tab, -15.7, 7.8) == :yellow
  expect shows_beach_ball(tab, 10.3, 6.9) and not shows_beach_ball(tab, -10.3, 8.3)
}

fn point_at(tab: BrowserTab, x: F32, y: F32) {
  (across, down) = on_canvas(x, y)
  tab.point_at(css("canvas"), across, down)
}

fn drag(tab: BrowserTab, from: F32, to: F32) {
  point_at(tab, from, 3)
  tab.pointer_down()
  point_at(tab, to, 3)
  tab.pointer_up()
}

test "a tap puts a lid on a hole, and the other jets lift their balls higher" {
  set_time_limit(120s)
  tab = open_game()
  expect tab.texts(css(".valve")) == ["10", "10", "10"] and hue_at(tab, 0, 0.07) != :red
  drag(tab, 0, 0)
  play_for(tab, 9s)
  expect tab.texts(css(".sum")) == ["15 + 0 + 15 = 30 drops a tick"]
  expect hue_at(tab, 0, 0.07) == :red and wetness(tab, 0, 0.2, 1) < 5
  expect shows_beach_ball(tab, 5, 10.8)

  tab.set_gpu_drawing(false)
  tab.click("Cover hole 1")
  wait(100ms)
  expect tab.texts(css(".valve")) == ["0", "0", "30"]
  tab.press("3")
  wait(100ms)
  expect tab.texts(css(".valve")) == ["10", "10", "10"]
}

test "a drag leans a jet, and dots show its aim" {
  set_time_limit(120s)
  tab = open_game()
  drag(tab, 0, 9)
  play_for(tab, 3s)
  expect wetness(tab, 1.1, 1.6, 2.4) > 12 and wetness(tab, -0.3, 0.6, 1) < 5

  tab.press("up")
  play_for(tab, 3s)
  expect List.filled_by(20, k => hue_at(tab, 0, 1 + F32(k) * 0.06)).has(:yellow)
}
