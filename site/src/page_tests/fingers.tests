// Working the valves by touch, with one finger or several.
import test_tabs { BrowserTab, becomes_true, css, wait }
import ../game/streets { playground }
import ./helpers {
  click_each, go_to, narrow, next_frame, on_canvas, open_game, press_each, settings, sideways_phone,
  touch, upright_phone, valves,
}

with test_tabs

// What's said of each valve, and then whether each has a lid.
fn after_touching(tab: BrowserTab, button: Str) -> (List<Text>, List<Bool>) {
  tab.tap(button)
  next_frame()
  lids = List.filled_by(6, k => tab.attribute("Cover hole {k + 1}", "aria-pressed") == "true")
  (settings(tab), lids)
}

test "either way up, a finger works just the control that it's on, for all six holes" {
  set_time_limit(5m)
  tab = open_game(phone: each(upright_phone, sideways_phone))
  go_to(tab, playground)
  var said = settings(tab), lids: List<Bool> = [false, true, false, true, false, true]
  for k in 0..6 {
    said[k] = "Valve {k + 1} is three quarters open"
    expect after_touching(tab, "Narrow hole {k + 1}") == (said, lids)
    said[k] = "Valve {k + 1} is fully open"
    expect after_touching(tab, "Widen hole {k + 1}") == (said, lids)
    for _ in 0..2 {
      lids[k] = not lids[k]
      expect after_touching(tab, "Cover hole {k + 1}") == (said, lids)
    }
  }
}

fn touch_street(tab: BrowserTab, x: F32, y: F32, finger: Int) {
  (across, down) = on_canvas(tab, x, y)
  tab.finger_down(css("canvas"), across, down, finger: finger)
}

fn slide_on_street(tab: BrowserTab, x: F32, y: F32, finger: Int) {
  (across, down) = on_canvas(tab, x, y)
  tab.finger_move(css("canvas"), across, down, finger: finger)
}

test "a second finger turns a valve while the first goes on leaning a jet, or turns another" {
  set_time_limit(5m)
  tab = open_game(phone: each(upright_phone, sideways_phone))
  wait(5s)
  touch_street(tab, 5, 3, 1)
  slide_on_street(tab, 5, 6, 1)
  touch(tab, "Narrow hole 1", 2)
  tab.finger_up(finger: 2)
  next_frame()
  expect valves(tab) == ["8.2", "10.9", "10.9"]
  slide_on_street(tab, 10, 6, 1)
  expect becomes_true(20s, () => tab.is_visible("Beach ball is being splashed"))
  tab.finger_up(finger: 1)

  tab.tap("Start again")
  next_frame()
  expect valves(tab) == ["10", "10", "10"]
  for finger in 1..=2 { touch(tab, "Narrow hole {finger}", finger) }
  for finger in 1..=2 { tab.finger_up(finger: finger) }
  next_frame()
  expect valves(tab) == ["9", "9", "12"]
}

// What another finger may be doing while one taps a valve.
type Bystander = away | holding_a_jet | landing_meanwhile | lifting_meanwhile | on_a_dial

fn tap_beside(tab: BrowserTab, button: Str, other: Bystander) {
  if other is :holding_a_jet | :lifting_meanwhile { touch_street(tab, 15, 3, 2) }
  if other == :holding_a_jet { slide_on_street(tab, 15, 6, 2) }
  if other == :on_a_dial { touch(tab, "Cover hole 3", 2) }
  touch(tab, button, 1)
  if other == :landing_meanwhile { touch_street(tab, 15, 3, 2) }
  if other == :lifting_meanwhile { tab.finger_up(finger: 2) }
  if other == :on_a_dial { slide_on_street(tab, 15, 3, 2) }
  tab.finger_up(finger: 1)
  if other is not (:away | :lifting_meanwhile) { tab.finger_up(finger: 2) }
}

test "whatever another finger is doing, each tap on a valve's control counts just once" {
  set_time_limit(5m)
  tab = open_game(phone: each(upright_phone, sideways_phone))
  narrow(tab, 1, quarters: 1)
  expect valves(tab) == ["8.2", "10.9", "10.9"]
  for other in Bystander.all {
    for (button, shown) in [
      ("Narrow hole 1", "6 12 12"),
      ("Cover hole 2", "10 0 20"),
      ("Widen hole 1", "12.9 0 17.1"),
      ("Cover hole 2", "8.2 10.9 10.9"),
    ] {
      tap_beside(tab, button, other)
      next_frame()
      expect valves(tab).join(" ") == shown
    }
  }

  for finger in 1..=2 { touch(tab, "Narrow hole 1", finger) }
  for finger in 1..=2 { tab.finger_up(finger: finger) }
  next_frame()
  expect valves(tab) == ["3.4", "13.3", "13.3"]
}

test "a finger that slides off a valve's control, or is interrupted, does nothing" {
  set_time_limit(5m)
  tab = open_game(phone: sideways_phone)
  narrow(tab, 1, quarters: 1)
  before = valves(tab)
  for button in ["Narrow hole 1", "Cover hole 1", "Widen hole 1"] {
    box = tab.bounding_box(button)
    (x, y) = (box.width / 2, box.height / 2)
    for path in [[(x + 36, y), (x + 37, y)], [(x, y - 36), (x, y - 90)], [(x - 60, y), (x, y)]] {
      touch(tab, button, 1)
      for (across, down) in path { tab.finger_move(button, across, down) }
      tab.finger_up()
      next_frame()
      expect valves(tab) == before
    }

    touch(tab, button, 1)
    tab.cancel_touch()
    next_frame()
    expect valves(tab) == before
  }
}

test "a tap on a valve's control may wobble, even over its edge" {
  set_time_limit(5m)
  tab = open_game(phone: sideways_phone)
  for (from, to, shown) in [(10.0, 22.0, "8.2"), (3.0, -3.0, "6")] {
    tab.finger_down("Narrow hole 1", from, 16)
    tab.finger_move("Narrow hole 1", to, 16)
    tab.finger_up()
    next_frame()
    expect valves(tab)[0] == shown
  }
}

test "after a finger, the keys and the mouse work a valve once, and a click can be dragged off" {
  set_time_limit(5m)
  tab = open_game(phone: sideways_phone)
  tab.tap("Narrow hole 1")
  tab.press_in("Narrow hole 1", "enter")
  next_frame()
  expect valves(tab) == ["6", "12", "12"]
  press_each(tab, ["space"])
  expect valves(tab) == ["3.4", "13.3", "13.3"]

  tab.tap("Widen hole 1")
  tab.hover("Widen hole 1")
  tab.pointer_down()
  tab.point_at(css("canvas"), 400, 150)
  tab.pointer_up()
  next_frame()
  expect valves(tab) == ["6", "12", "12"]
  click_each(tab, ["Widen hole 1"])
  expect valves(tab) == ["8.2", "10.9", "10.9"]
}
