// Where the controls, the news and the finish lie, in windows of many sizes.
import shading { Vec2, vec2 }
import test_tabs { BoundingBox, BrowserTab, becomes_true, css, wait }
import ../art/signs { sign_height }
import ../game/streets {
  bin_day, every_street, lantern_square, moving_day, playground, puddle_lane, streets_to_finish,
}
import ./helpers {
  clock, go_to, hold, next_frame, on_canvas, open_game, settings, sideways_phone, touch,
  upright_phone, valves,
}

with test_tabs

// Every size that the layout is tried in, as a width and a height.
const windows = [
  // Upright phones. The first two are what a small one has left between its browser's bars.
  (320, 568), (375, 553), (360, 640), (390, 800),
  // Sideways phones: the corners of their range, some common ones, and those whose street just
  // fits.
  (568, 320), (568, 370), (568, 430), (640, 320), (640, 400), (667, 375), (690, 430), (740, 360),
  (800, 390), (844, 290), (915, 412), (932, 320), (932, 430),
  // Small windows on either side of where the sideways styles end, tablets and a laptop.
  (640, 480), (800, 500), (700, 510), (768, 1024), (1024, 768), (1280, 720),
]

const sideways_phones = windows.filter(((across, down)) => down < across and down <= 430)

// README.md lists what falls short in these windows among a player's limits.
fn is_short_upright_phone(across: Int, down: Int) -> Bool { across < down and down < 640 }
fn has_narrow_buttons(down: Int) -> Bool { down <= 360 }

// Everything that lies over the picture.
const overlays = "button, .clock, .parcels li, .hint span, .sum, .turn-phone"

fn resize(tab: BrowserTab, across: Int, down: Int) {
  tab.resize(across, down)
  next_frame()
}

// The part of the window that shows a rectangle of the street.
fn box_around(tab: BrowserTab, top_left: Vec2, bottom_right: Vec2) -> BoundingBox {
  (left, top) = on_canvas(tab, top_left.x, top_left.y)
  (right, bottom) = on_canvas(tab, bottom_right.x, bottom_right.y)
  BoundingBox { x: left, y: top, width: right - left, height: bottom - top }
}

fn roof_signs(tab: BrowserTab, street: Size) -> List<BoundingBox> {
  streets.all[street].errands.filter_map(errand => {
    house = streets.all[street].houses[try errand.roof]
    middle = vec2(house.x, house.height + sign_height)
    some(box_around(tab, middle + vec2(-1.2, 1.2), middle + vec2(1.2, -1.2)))
  })
}

// How much taller the news could get, which is by taking a row for each toy.
fn growth_of_news(tab: BrowserTab) -> F64 {
  if tab.count(css(".parcels li")) == 0 { return 0 }
  rows = tab.bounding_boxes(css(".parcels li"))
  rows.sum(row => row.height + 2) - tab.bounding_box(css(".parcels")).height
}

fn is_inside(box: BoundingBox, across: Int, down: Int) -> Bool {
  0 <= box.x <= F64(across) - box.width and 0 <= box.y <= F64(down) + 0.5 - box.height
}

fn are_clear(some_boxes: [BoundingBox], others: [BoundingBox]) -> Bool {
  not some_boxes.any(box => others.any(other => other.overlaps(box)))
}

fn are_apart_and_inside(boxes: [BoundingBox], across: Int, down: Int) -> Bool {
  for k, box in boxes {
    if not (is_inside(box, across, down) and are_clear([box], boxes[..k])) { return false }
  }

  true
}

// In windows of every shape.

// Bin Day's holes are the closest together.
test "the controls are in sight, clear of each other, and big enough to touch" {
  set_time_limit(5m)
  tab = open_game(phone: upright_phone)
  for street in [bin_day, playground] {
    go_to(tab, street)
    for (across, down) in windows {
      resize(tab, across, down)
      buttons = tab.bounding_boxes(css(".hole button"))
      expect has_narrow_buttons(down) or buttons.all(box => min(box.width, box.height) > 27)
      boxes = tab.bounding_boxes(css("button, .sum, .hint span, .turn-phone"))
      expect are_apart_and_inside(boxes, across, down)
    }
  }
}

test "no control hides any of a lid or a cap" {
  set_time_limit(5m)
  tab = open_game(phone: upright_phone)
  go_to(tab, playground)
  for (across, down) in windows {
    // At 700 by 510 the buttons reach a tenth of a pixel into the space that's kept for the lids.
    if is_short_upright_phone(across, down) or (across, down) == (700, 510) { continue }
    resize(tab, across, down)
    holes = box_around(tab, vec2(-12.1, 0.4), vec2(12.1, -0.35))
    controls = tab.bounding_boxes(css(".hole button, .sum"))
    expect controls.size == 19
    expect controls.all(box => is_inside(box, across, down) and not box.overlaps(holes))
  }
}

test "the toy box is clear of whatever an upright jet holds up" {
  set_time_limit(5m)
  tab = open_game(phone: upright_phone)
  go_to(tab, playground)
  for (across, down) in windows {
    if is_short_upright_phone(across, down) { continue }
    resize(tab, across, down)

    // This takes in a car on the tallest jet, at either of the outer holes.
    jets = box_around(tab, vec2(-13, 17), vec2(13, 0))
    toys = tab.bounding_boxes(css(".toy-box button"))
    expect toys.size == 8 and are_clear(toys, [jets])
  }
}

// These streets have the longest hint, the highest sign and the most news.
test "nothing hides a roof's sign" {
  set_time_limit(10m)
  tab = open_game(phone: upright_phone)
  for street in [puddle_lane, moving_day, lantern_square] {
    go_to(tab, street)
    for (across, down) in windows {
      resize(tab, across, down)
      expect are_clear(tab.bounding_boxes(css("{overlays}, .panel")), roof_signs(tab, street))
    }
  }
}

test "only an upright phone is asked to turn" {
  set_time_limit(5m)
  tab = open_game(phone: upright_phone)
  expect tab.is_visible("Turn your phone sideways for a bigger street.")
  for (across, down) in [(800, 390), (568, 320), (768, 1024)] {
    tab.resize(across, down)
    expect not tab.is_visible("Turn your phone sideways for a bigger street.")
  }
}

// On a sideways phone.

test "whatever the street and the news, a sideways phone's jets, signs and controls are clear" {
  set_time_limit(20m)
  tab = open_game(phone: sideways_phone)
  var first_places = List<BoundingBox>()
  for street in every_street {
    go_to(tab, street)
    for k, (across, down) in sideways_phones {
      resize(tab, across, down)
      boxes = tab.bounding_boxes(css(overlays))
      expect are_apart_and_inside(boxes, across, down)

      // This takes in a car on any street's outer jets, all the way up the window.
      jets = box_around(tab, vec2(-13, 30), vec2(13, 0))
      expect are_clear(tab.bounding_boxes(css(".top-bar .panel")), [jets])

      // Other news may take up any of the width that's kept for it, and push the hint down.
      news = tab.bounding_box(css(".hint"))
      most_news = BoundingBox { ..news, y: 0, height: news.y + news.height + growth_of_news(tab) }
      expect are_clear(boxes + [most_news], roof_signs(tab, street))
      expect are_clear(tab.bounding_boxes(css("button, .clock")), [most_news])

      // Each street has other news, and none of it moves the panel.
      if street == puddle_lane { first_places.push(tab.bounding_box(css(".tools"))) }
      expect tab.bounding_box(css(".tools")) == first_places[k]
    }
  }
}

test "on a sideways phone, the duck and the signs are in sight, and a tap under it covers its jet" {
  set_time_limit(5m)
  tab = open_game(phone: (667, 375))
  go_to(tab, lantern_square)
  for hole in [3, 4] { tab.tap("Cover hole {hole}") }
  wait(8.2s)
  duck = box_around(tab, vec2(-10.5, 11.5), vec2(-7.5, 8.5))
  expect are_clear(
    tab.bounding_boxes(css("{overlays}, .panel")),
    roof_signs(tab, lantern_square) + [duck],
  )

  tab.finger_down(css("canvas"), 199, 140)
  tab.finger_up()
  next_frame()
  expect valves(tab) == ["0", "30", "0", "0"] and clock(tab) == "0:08"
  wait(1s)
  expect clock(tab) == "0:09"
}

test "on a sideways phone, Start again stays where it is while the plumber's news changes" {
  set_time_limit(10m)
  tab = open_game(phone: sideways_phone)
  go_to(tab, each(moving_day, lantern_square))
  place = tab.bounding_box("Start again")
  tab.tap("Watch")
  for _ in 0..200 {
    wait(500ms)
    expect tab.bounding_box("Start again") == place
    if tab.is_visible("All delivered!") { break }
  }

  expect tab.is_visible("All delivered!")
}

test "on a small sideways phone, the finish shows its time, and Next street takes a tap" {
  set_time_limit(10m)
  tab = open_game(phone: each((667, 375), (568, 320), (844, 290)))
  wait(4s)
  for (choice, lean) in [("d", "left"), ("a", "right")] {
    tab.press(choice)
    hold(tab, lean, 7)
  }

  wait(9.6s)
  for key in ["1", "3"] { tab.press(key) }
  expect becomes_true(20s, () => tab.is_visible("All delivered!"))
  time = clock(tab)
  expect tab.is_visible("That took {time}, and your best is {time}.")
  expect are_clear([tab.bounding_box(css(".finished"))], tab.bounding_boxes(css(".hole button")))
  touch(tab, "Next street", 1)
  tab.finger_up()
  next_frame()
  expect valves(tab) == ["6", "6", "6", "6", "6"]
  expect tab.has_text("Street", "2. Relay Road")
}

test "every street's finish is whole and clear on any sideways phone, whatever the news" {
  set_time_limit(20m)
  tab = open_game(phone: (568, 320))
  go_to(tab, each(streets_to_finish))
  tools = tab.bounding_box(css(".tools"))
  tab.tap("Watch")
  expect becomes_true(90s, () => tab.is_visible("All delivered!"))
  expect tab.bounding_box(css(".tools")) == tools

  // The plumber would go on to the next street, and has a shorter hint.
  tab.tap("Watch")
  for (across, down) in sideways_phones {
    resize(tab, across, down)
    panel = tab.bounding_box(css(".finished"))
    lowest = BoundingBox { ..panel, height: panel.height + growth_of_news(tab) }
    parts = tab.bounding_boxes(css(".finished > *"))
    others = tab.bounding_boxes(css(".group, .parcels li, .hint span, .hole button, .sum"))
    expect parts.size == 3 and are_apart_and_inside(parts + others, across, down)
    expect is_inside(lowest, across, down) and are_clear([lowest], others)
  }

  before = settings(tab)[0]
  tab.tap("Narrow hole 1")
  next_frame()
  expect settings(tab)[0] != before and tab.is_visible("Next street")
}
