// What the page's tests share: opening the game, working it, and reading it back.
import shading { vec2 }
import test_tabs { BrowserTab, css, open_blank_tab, wait }
import ../art/framing
import ../game/streets

pub const upright_phone = (390, 800)
pub const sideways_phone = (800, 390)

// Opens Puddle Lane, in a small window with a mouse or else on a touch screen of the given size.
// The tests' GPU is slow, so it draws only in `play_for`, and the page gets as few frames as will
// let the street keep up with the clock.
pub fn open_game(phone: (Int, Int)? = none) -> BrowserTab {
  (width, height) = phone else (800, 500)
  tab = open_blank_tab()
  tab.add_gpu()
  if phone is not none { tab.add_touch_screen() }
  tab.resize(width, height)
  tab.visit("/")
  tab.set_frame_rate(15)
  tab.set_gpu_drawing(false)
  next_frame()
  tab
}

// The game obeys an order, and shows what came of it, in its next frame.
pub fn next_frame() { wait(100ms) }

// Working the controls. Each whole action ends by waiting for the page to show what it did.

pub fn go_to(tab: BrowserTab, street: Size) {
  tab.click("Street")
  tab.click(css("[role=option]", showing: "{street + 1}. {streets.all[street].name}"))
  next_frame()
}

pub fn press_each(tab: BrowserTab, keys: [Str]) {
  for key in keys { tab.press(key) }
  next_frame()
}

// The keyboard repeats a key that's held down. The wait is long enough for five frames a second.
pub fn hold(tab: BrowserTab, key: Str, repeats: Int) {
  tab.key_down(key)
  for _ in 0..repeats { tab.key_repeat(key) }
  tab.key_up(key)
  wait(200ms)
}

pub fn click_each(tab: BrowserTab, buttons: [Str]) {
  for button in buttons { tab.click(button) }
  next_frame()
}

// The hole is numbered as on the page, from 1.
pub fn narrow(tab: BrowserTab, hole: Int, quarters: Int) {
  for _ in 0..quarters { tab.click("Narrow hole {hole}") }
  next_frame()
}

// Puts a finger on the middle of a button, and keeps it there, so there's nothing to wait for yet.
pub fn touch(tab: BrowserTab, button: Str, finger: Int) {
  box = tab.bounding_box(button)
  tab.finger_down(button, box.width / 2, box.height / 2, finger: finger)
}

// Reading the page. None of these lets any time pass.

// The number on each dial.
pub fn valves(tab: BrowserTab) -> List<Text> { tab.texts(css(".valve")) }

// What a screen reader is told of each valve.
pub fn settings(tab: BrowserTab) -> List<Text> { tab.texts(css(".hole [aria-live]")) }

pub fn clock(tab: BrowserTab) -> Text { tab.texts(css(".clock")).join(" ") }

// What's said of each toy that has to be delivered.
pub fn news(tab: BrowserTab) -> List<Text> { tab.texts(css(".parcels li")) }

pub fn is_plumber_on(tab: BrowserTab, street: Str) -> Bool {
  tab.has_text("Street", street)
    and tab.is_visible("The plumber is at work. Touch a jet to take over.")
}

// Places in the street, which are given in meters.

// The pixel that shows a place.
pub fn on_canvas(tab: BrowserTab, x: F32, y: F32) -> (F64, F64) {
  canvas = tab.bounding_box(css("canvas"))
  place = framing.to_window(F32(canvas.width) / F32(canvas.height), vec2(x, y))
  (F64(place.x) * canvas.width, F64(place.y) * canvas.height)
}

pub fn point_at(tab: BrowserTab, x: F32, y: F32) {
  (across, down) = on_canvas(tab, x, y)
  tab.point_at(css("canvas"), across, down)
}

// Drags the mouse sideways, three meters above the road.
pub fn drag(tab: BrowserTab, from: F32, to: F32) {
  point_at(tab, from, 3)
  tab.pointer_down()
  point_at(tab, to, 3)
  tab.pointer_up()
}
