import shading { Vec2, direction, vec2 }
import test_tabs {
  BoundingBox, BrowserTab, becomes_true, css, open_blank_tab, open_tab, role, wait,
}
import ./art/framing
import ./art/signs { sign_height }

with test_tabs

const width = 800
const height = 500

// The keyboard repeats a key that's held down.
fn hold(tab: BrowserTab, key: Str, repeats: Int) {
  tab.key_down(key)
  for _ in 0..repeats { tab.key_repeat(key) }
  tab.key_up(key)
  wait(200ms)
}

fn valves_after(tab: BrowserTab, presses: [Str]) -> List<Text> {
  for key in presses { tab.press(key) }
  wait(100ms)
  tab.texts(css(".valve"))
}

// What a screen reader is told of each valve.
fn settings(tab: BrowserTab) -> List<Text> { tab.texts(css(".hole [aria-live]")) }

fn open_phone(across: Int, down: Int) -> BrowserTab {
  tab = open_blank_tab()
  tab.add_gpu()
  tab.add_touch_screen()
  tab.resize(across, down)
  tab.visit("/")
  tab.set_frame_rate(10)
  tab.set_gpu_drawing(false)
  wait(200ms)
  tab
}

fn pick(tab: BrowserTab, street: Str) {
  tab.click("Street")
  tab.click(role(:option, street))
  wait(200ms)
}

const windows = [
  (390, 800), (800, 390), (360, 640), (667, 375), (768, 1024), (800, 500), (1024, 768), (1280, 720),
]

fn is_inside(box: BoundingBox, across: Int, down: Int) -> Bool {
  0 <= box.x <= F64(across) - box.width and 0 <= box.y <= F64(down) + 0.5 - box.height
}

// Bin Day's holes are the closest together.
test "in any window, the controls are in sight, clear of each other, and big enough to touch" {
  set_time_limit(5m)
  tab = open_phone(390, 800)
  for street in ["3. Bin Day", "9. Playground"] {
    pick(tab, street)
    for (across, down) in windows {
      tab.resize(across, down)
      wait(200ms)
      expect tab.bounding_boxes(css(".hole button")).all(box => min(box.width, box.height) > 27)
      boxes = tab.bounding_boxes(css("button, .sum, .hint span, .turn-phone"))
      for k, box in boxes {
        expect is_inside(box, across, down) and not boxes[..k].any(other => other.overlaps(box))
      }
    }
  }
}

test "only an upright phone is asked to turn" {
  set_time_limit(5m)
  tab = open_phone(390, 800)
  expect tab.is_visible("Turn your phone sideways for a bigger street.")
  for (across, down) in [(800, 390), (568, 320), (768, 1024)] {
    tab.resize(across, down)
    expect not tab.is_visible("Turn your phone sideways for a bigger street.")
  }
}

// Where a part of the street is in the window.
fn box_around(tab: BrowserTab, top_left: Vec2, bottom_right: Vec2) -> BoundingBox {
  canvas = tab.bounding_box(css("canvas"))
  size = vec2(F32(canvas.width), F32(canvas.height))
  from = framing.to_window(size.x / size.y, top_left) * size
  span = framing.to_window(size.x / size.y, bottom_right) * size - from
  BoundingBox { x: F64(from.x), y: F64(from.y), width: F64(span.x), height: F64(span.y) }
}

// A sideways phone has little height left once its browser has shown its own bars.
const short_windows = [(568, 320), (844, 290), (740, 360), (915, 412), (932, 430), (640, 480)]

test "in any window, no control hides any of a lid or a cap" {
  set_time_limit(5m)
  tab = open_phone(390, 800)
  pick(tab, "9. Playground")
  for (across, down) in windows[..] + short_windows {
    tab.resize(across, down)
    wait(200ms)
    holes = box_around(tab, vec2(-12.1, 0.4), vec2(12.1, -0.35))
    controls = tab.bounding_boxes(css(".hole button, .sum"))
    expect controls.size == 19
    expect controls.all(box => is_inside(box, across, down) and not box.overlaps(holes))
  }
}

test "in any window, the toy box is clear of whatever an upright jet holds up" {
  set_time_limit(5m)
  tab = open_phone(390, 800)
  pick(tab, "9. Playground")
  for (across, down) in windows {
    tab.resize(across, down)
    wait(200ms)

    // This takes in a car on the tallest jet, at either of the outer holes.
    jets = box_around(tab, vec2(-13, 17), vec2(13, 0))
    toys = tab.bounding_boxes(css(".toy-box button"))
    expect toys.size == 8 and not toys.any(toy => toy.overlaps(jets))
  }
}

fn touch(tab: BrowserTab, button: Str, finger: Int) {
  box = tab.bounding_box(button)
  tab.finger_down(button, box.width / 2, box.height / 2, finger: finger)
}

// A phone that's given enough frames for the street to keep up with the clock.
fn open_street(across: Int, down: Int, street: Size) -> BrowserTab {
  tab = open_phone(across, down)
  tab.set_frame_rate(15)
  pick(tab, "{street + 1}. {streets.all[street].name}")
  tab
}

// Everything that lies over the picture.
const overlays = "button, .clock, .parcels li, .hint span, .sum, .turn-phone"

fn roof_signs(tab: BrowserTab, street: Size) -> List<BoundingBox> {
  streets.all[street].errands.filter_map(errand => {
    house = streets.all[street].houses[try errand.roof]
    middle = vec2(house.x, house.height + sign_height)
    some(box_around(tab, middle + vec2(-1.2, 1.2), middle + vec2(1.2, -1.2)))
  })
}

fn are_clear(some_boxes: [BoundingBox], others: [BoundingBox]) -> Bool {
  not some_boxes.any(box => others.any(other => other.overlaps(box)))
}

test "on a sideways phone, the duck and the signs are in sight, and a tap under it covers its jet" {
  set_time_limit(5m)
  tab = open_street(667, 375, 6)
  for hole in [3, 4] { tab.tap("Cover hole {hole}") }
  wait(8.2s)
  duck = box_around(tab, vec2(-10.5, 11.5), vec2(-7.5, 8.5))
  expect are_clear(tab.bounding_boxes(css("{overlays}, .panel")), roof_signs(tab, 6) + [duck])

  tab.finger_down(css("canvas"), 199, 140)
  tab.finger_up()
  expect valves_after(tab, []) == ["0", "30", "0", "0"] and tab.texts(css(".clock")) == ["0:08"]
  wait(1s)
  expect tab.texts(css(".clock")) == ["0:09"]
}

test "on a sideways phone, Start again stays where it is while the plumber's news changes" {
  set_time_limit(10m)
  tab = open_street(800, 390, each(4, 6))
  place = tab.bounding_box("Start again")
  tab.tap("Watch")
  for _ in 0..200 {
    wait(500ms)
    expect tab.bounding_box("Start again") == place
    if tab.is_visible("All delivered!") { break }
  }

  expect tab.is_visible("All delivered!")
}

// The corners of the range of sideways phones, some common ones, and those whose street just fits.
const sideways_phones = [
  (568, 320), (568, 370), (568, 430), (640, 320), (640, 400), (667, 375), (690, 430), (740, 360),
  (800, 390), (844, 290), (932, 320), (932, 430),
]

// How much taller the news could get, which is by taking a row for each toy.
fn growth_of_news(tab: BrowserTab) -> F64 {
  if tab.count(css(".parcels li")) == 0 { return 0 }
  rows = tab.bounding_boxes(css(".parcels li"))
  rows.sum(row => row.height + 2) - tab.bounding_box(css(".parcels")).height
}

fn are_apart_and_inside(boxes: [BoundingBox], across: Int, down: Int) -> Bool {
  for k, box in boxes {
    if not (is_inside(box, across, down) and are_clear([box], boxes[..k])) { return false }
  }

  true
}

test "whatever the street and the news, a sideways phone's jets, signs and controls are clear" {
  set_time_limit(20m)
  tab = open_phone(800, 390)
  var first_places = List<BoundingBox>()
  for number, street in streets.all {
    pick(tab, "{number + 1}. {street.name}")
    for k, (across, down) in sideways_phones {
      tab.resize(across, down)
      wait(100ms)
      boxes = tab.bounding_boxes(css(overlays))
      expect are_apart_and_inside(boxes, across, down)

      // This takes in a car on any street's outer jets, all the way up the window.
      jets = box_around(tab, vec2(-13, 30), vec2(13, 0))
      expect are_clear(tab.bounding_boxes(css(".top-bar .panel")), [jets])

      // Other news may take up any of the width that's kept for it, and push the hint down.
      news = tab.bounding_box(css(".hint"))
      most_news = BoundingBox { ..news, y: 0, height: news.y + news.height + growth_of_news(tab) }
      expect are_clear(boxes + [most_news], roof_signs(tab, number))
      expect are_clear(tab.bounding_boxes(css("button, .clock")), [most_news])

      // Each street has other news, and none of it moves the panel.
      if number == 0 { first_places.push(tab.bounding_box(css(".tools"))) }
      expect tab.bounding_box(css(".tools")) == first_places[k]
    }
  }
}

// These streets have the longest hint, the highest sign and the most news.
test "in other windows too, nothing hides a roof's sign" {
  set_time_limit(10m)
  tab = open_phone(390, 800)
  for number in [0, 4, 6] {
    pick(tab, "{number + 1}. {streets.all[number].name}")
    for (across, down) in windows[..] + [(375, 553), (320, 568), (640, 480), (700, 510)] {
      tab.resize(across, down)
      wait(100ms)
      expect are_clear(tab.bounding_boxes(css("{overlays}, .panel")), roof_signs(tab, number))
    }
  }
}

test "on a small sideways phone, the finish shows its time, and Next street takes a tap" {
  set_time_limit(10m)
  (across, down) = each((667, 375), (568, 320), (844, 290))
  tab = open_street(across, down, 0)
  wait(4s)
  for (choice, lean) in [("d", "left"), ("a", "right")] {
    tab.press(choice)
    hold(tab, lean, 7)
  }

  wait(9.6s)
  for key in ["1", "3"] { tab.press(key) }
  expect becomes_true(20s, () => tab.is_visible("All delivered!"))
  time = tab.texts(css(".clock"))[0]
  expect tab.is_visible("That took {time}, and your best is {time}.")
  expect are_clear([tab.bounding_box(css(".finished"))], tab.bounding_boxes(css(".hole button")))
  touch(tab, "Next street", 1)
  tab.finger_up()
  expect valves_after(tab, []) == ["6", "6", "6", "6", "6"]
  expect tab.has_text("Street", "2. Relay Road")
}

test "every street's finish is whole and clear on any sideways phone, whatever the news" {
  set_time_limit(20m)
  tab = open_street(568, 320, each(0..8))
  tools = tab.bounding_box(css(".tools"))
  tab.tap("Watch")
  expect becomes_true(90s, () => tab.is_visible("All delivered!"))
  expect tab.bounding_box(css(".tools")) == tools

  // The plumber would go on to the next street, and has a shorter hint.
  tab.tap("Watch")
  for (across, down) in sideways_phones {
    tab.resize(across, down)
    wait(100ms)
    panel = tab.bounding_box(css(".finished"))
    lowest = BoundingBox { ..panel, height: panel.height + growth_of_news(tab) }
    parts = tab.bounding_boxes(css(".finished > *"))
    others = tab.bounding_boxes(css(".group, .parcels li, .hint span, .hole button, .sum"))
    expect parts.size == 3 and are_apart_and_inside(parts + others, across, down)
    expect is_inside(lowest, across, down) and are_clear([lowest], others)
  }

  before = settings(tab)[0]
  tab.tap("Narrow hole 1")
  wait(100ms)
  expect settings(tab)[0] != before and tab.is_visible("Next street")
}
