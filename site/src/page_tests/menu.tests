// The street menu: picking from it, and leaving it with the run and the keys as they were.
import test_tabs { BrowserTab, css, role, wait }
import ../game/streets { puddle_lane }
import ../views/keys
import ./helpers { clock, go_to, open_game, press_each, valves }

with test_tabs

fn is_menu_open(tab: BrowserTab) -> Bool { tab.count(css("[role=option]")) > 0 }

test "a street can be picked with the keyboard alone, and then played" {
  set_time_limit(5m)
  tab = open_game()
  for key in ["1", "tab", each("enter", "space", "down"), "down", "enter"] { tab.press(key) }
  wait(1.5s)
  expect valves(tab) == ["6", "6", "6", "6", "6"]
  expect tab.has_text("Street", "2. Relay Road") and clock(tab) == "0:00"
  press_each(tab, ["1"])
  expect valves(tab) == ["0", "7.5", "7.5", "7.5", "7.5"]
}

test "picking the street that's open keeps its lids and its clock" {
  set_time_limit(5m)
  tab = open_game()
  tab.press("1")
  wait(5.2s)
  go_to(tab, puddle_lane)
  expect not is_menu_open(tab) and valves(tab) == ["0", "15", "15"]
  expect clock(tab) == "0:05"
  tab.press("1")
  wait(1s)
  expect valves(tab) == ["10", "10", "10"] and clock(tab) == "0:06"
}

test "picking the street that's open leaves the plumber at work" {
  set_time_limit(5m)
  tab = open_game()
  tab.click("Watch")
  go_to(tab, puddle_lane)
  expect not is_menu_open(tab)
  expect tab.is_visible("The plumber is at work. Touch a jet to take over.")
}

test "whatever key the game has just had, the menu opens at this street, and its own keys work" {
  set_time_limit(20m)
  tab = open_game()
  tab.press("tab")
  for command in keys.commands(3) {
    for opener in ["enter", "space", "down"] {
      for key in [command.keys, opener] { tab.press(key) }
      expect tab.texts(css("[role=option]:focus")) == ["1. Puddle Lane"]
      tab.press("3")
      expect tab.texts(css("[role=option]:focus")) == ["3. Bin Day"]
      tab.press("escape")
    }
  }
}

// An open menu lays a backdrop over the whole page, which is what a pointer then hits.
fn click_over(tab: BrowserTab, target: Str) {
  box = tab.bounding_box(target)
  tab.point_at(css(".floating-backdrop"), box.x + box.width / 2, box.y + box.height / 2)
  tab.pointer_down()
  tab.pointer_up()
}

test "a hole's key works after Escape has closed the street menu" {
  set_time_limit(5m)
  tab = open_game()
  tab.press("1")
  tab.click("Street")
  expect is_menu_open(tab)
  press_each(tab, ["escape", "2"])
  expect not is_menu_open(tab) and valves(tab) == ["0", "0", "30"]
}

test "R starts again after a click outside has closed the street menu" {
  set_time_limit(5m)
  tab = open_game()
  tab.press("1")
  wait(1.5s)
  tab.click("Street")
  click_over(tab, css("canvas"))
  expect clock(tab) == "0:01"
  press_each(tab, ["r"])
  expect not is_menu_open(tab) and valves(tab) == ["10", "10", "10"]
  expect clock(tab) == "0:00"
}

type WayOut = keys(List<Text>) | pick(Text) | click_on(Text) | pointer_away_then_tab

const ways_out: List<WayOut> = [
  :keys(["escape"]),
  :keys(["2", "w", "r", "left", "escape", "escape"]),
  :keys(["enter"]),
  :keys(["tab"]),
  :keys(["shift+tab"]),
  :pointer_away_then_tab,
  :pick("1. Puddle Lane"),
  :click_on("Street"),
  :click_on("Start again"),
  :click_on("Cover hole 1"),
  :click_on(css("canvas")),
]

fn visit_menu(tab: BrowserTab, way_out: WayOut) {
  tab.click("Street")
  expect is_menu_open(tab)
  match way_out {
    :keys(presses) => for key in presses { tab.press(key) }
    :pick(street) => tab.click(role(:option, street))
    :click_on(target) => click_over(tab, target)
    :pointer_away_then_tab => {
      tab.hover("3. Bin Day")
      tab.point_at(css(".floating-backdrop"), 400, 250)
      tab.press("tab")
    }
  }
}

// The plumber is at work, so that every key of the game changes what's shown, even a lean.
fn shown_after(tab: BrowserTab, way_out: WayOut?, key: Str) -> List<Text> {
  tab.click("Start again")
  tab.click("Watch")
  wait(200ms)
  if way_out is some(way) { visit_menu(tab, way) }
  tab.press(key)
  wait(200ms)
  tab.texts(css(".top-bar, .valve, [role=option]"))
}

test "however the menu is left, the run is as it was, and each key does what it would have done" {
  set_time_limit(40m)
  tab = open_game()
  tab.set_frame_rate(5)

  // This street has no fourth hole, so that key does nothing.
  untouched = shown_after(tab, none, "4")
  for way in ways_out { expect shown_after(tab, way, "4") == untouched }

  for command in keys.commands(3) {
    usual = shown_after(tab, none, command.keys)
    expect usual != untouched
    for way in ways_out { expect shown_after(tab, way, command.keys) == usual }
  }
}
