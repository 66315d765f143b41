// Turning the valves and moving the lids, by their buttons and keys, and what the page then says.
import test_tabs { css, role, wait }
import ../game/streets { no_parking, relay_road }
import ./helpers { click_each, clock, go_to, narrow, news, open_game, press_each, settings, valves }

with test_tabs

test "the valves show each hole's average, even where the supply doesn't divide evenly" {
  set_time_limit(5m)
  tab = open_game()
  go_to(tab, relay_road)
  click_each(tab, ["Cover hole 2"])
  expect valves(tab) == ["7.5", "0", "7.5", "7.5", "7.5"]
  expect tab.texts(css(".sum")) == ["7.5 + 0 + 7.5 + 7.5 + 7.5 = 30 drops a tick"]
  expect tab.attribute("Cover hole 2", "aria-pressed") == "true"
  expect tab.attribute("Cover hole 3", "aria-pressed") == "false"
}

test "valves that are narrowed alike share the main evenly" {
  set_time_limit(5m)
  tab = open_game()
  for hole in 1..=3 { narrow(tab, hole, quarters: 2) }
  expect valves(tab) == ["10", "10", "10"]
  expect settings(tab) == List.filled_by(3, k => "Valve {k + 1} is half open")
}

test "Q narrows the first valve until it's shut, and E widens it again" {
  set_time_limit(5m)
  tab = open_game()
  press_each(tab, ["q"])
  expect valves(tab) == ["8.2", "10.9", "10.9"]
  wait(1s)
  expect clock(tab) == "0:01"
  press_each(tab, ["q"])
  expect valves(tab) == ["6", "12", "12"]
  press_each(tab, ["q"])
  expect valves(tab) == ["3.4", "13.3", "13.3"]
  for _ in 0..2 {
    press_each(tab, ["q"])
    expect valves(tab) == ["0", "15", "15"] and settings(tab)[0] == "Valve 1 is shut"
    expect tab.count(css(".valve[aria-pressed=true]")) == 0
    expect tab.attribute("Cover hole 1", "style") is some(ring) and ring.contains("--quarters: 0")
  }

  press_each(tab, ["e"])
  expect valves(tab) == ["3.4", "13.3", "13.3"]
  expect settings(tab)[0] == "Valve 1 is a quarter open"
  press_each(tab, ["e", "e", "e"])
  expect valves(tab) == ["10", "10", "10"]
  press_each(tab, ["e"])
  expect valves(tab) == ["10", "10", "10"]
}

test "a button narrows its own valve, and covers nothing" {
  set_time_limit(5m)
  tab = open_game()
  go_to(tab, relay_road)
  click_each(tab, ["Narrow hole 2", "Narrow hole 2"])
  expect valves(tab) == ["6.7", "3.3", "6.7", "6.7", "6.6"]
  expect tab.texts(css(".sum")) == ["6.7 + 3.3 + 6.7 + 6.7 + 6.6 = 30 drops a tick"]
  expect tab.count(css(".valve[aria-pressed=true]")) == 0
  expect settings(tab)[..2] == ["Valve 1 is fully open", "Valve 2 is half open"]
  expect tab.attribute("Cover hole 2", "style") is some(ring) and ring.contains("--quarters: 2")
}

test "a button shuts its own valve, which then counts as nothing" {
  set_time_limit(5m)
  tab = open_game()
  go_to(tab, relay_road)
  narrow(tab, 2, quarters: 4)
  narrow(tab, 4, quarters: 2)
  expect tab.texts(css(".sum")) == ["8.6 + 0 + 8.6 + 4.3 + 8.5 = 30 drops a tick"]
}

test "the last jet's valve can't be shut" {
  set_time_limit(5m)
  tab = open_game()
  narrow(tab, 1, quarters: 4)
  narrow(tab, 2, quarters: 4)
  narrow(tab, 3, quarters: 4)
  expect valves(tab) == ["0", "0", "30"]
  expect settings(tab) == ["Valve 1 is shut", "Valve 2 is shut", "Valve 3 is a quarter open"]
}

test "a covered valve can be turned, and keeps its setting until the street starts again" {
  set_time_limit(5m)
  tab = open_game()
  click_each(tab, ["Narrow hole 1", "Narrow hole 1", "Cover hole 1"])
  expect valves(tab) == ["0", "15", "15"]
  click_each(tab, ["Widen hole 1"])
  expect valves(tab) == ["0", "15", "15"]
  expect settings(tab)[0] == "Valve 1 is three quarters open"
  click_each(tab, ["Cover hole 1"])
  expect valves(tab) == ["8.2", "10.9", "10.9"]
  click_each(tab, ["Cover hole 2", "Cover hole 3"])
  expect valves(tab) == ["30", "0", "0"]
  click_each(tab, ["Cover hole 1"])
  expect valves(tab) == ["8.2", "10.9", "10.9"]
  press_each(tab, ["r"])
  expect valves(tab) == ["10", "10", "10"]
  expect settings(tab) == List.filled_by(3, k => "Valve {k + 1} is fully open")
}

test "a valve can be shut under its lid, and is still shut once that's off" {
  set_time_limit(5m)
  tab = open_game()
  tab.click("Cover hole 3")
  narrow(tab, 3, quarters: 4)
  expect valves(tab) == ["15", "15", "0"]
  click_each(tab, ["Cover hole 3"])
  expect valves(tab) == ["15", "15", "0"]
  click_each(tab, ["Widen hole 3"])
  expect valves(tab) == ["13.4", "13.3", "3.3"]
}

test "a shut valve stays shut when the lids blow off, until the street starts again" {
  set_time_limit(5m)
  tab = open_game()
  narrow(tab, 1, quarters: 4)
  click_each(tab, ["Cover hole 1"])
  expect valves(tab) == ["0", "15", "15"]
  click_each(tab, ["Cover hole 2"])
  expect valves(tab) == ["0", "0", "30"]
  expect tab.count(css(".valve[aria-pressed=true]")) == 2
  click_each(tab, ["Cover hole 3"])
  expect valves(tab) == ["0", "15", "15"]
  expect tab.count(css(".valve[aria-pressed=true]")) == 0 and settings(tab)[0] == "Valve 1 is shut"
  press_each(tab, ["r"])
  expect valves(tab) == ["10", "10", "10"]
}

test "the dial's tip doesn't take a click that's meant for the button beneath it" {
  set_time_limit(5m)
  tab = open_game()
  tab.hover("Cover hole 1")
  wait(500ms)
  expect tab.bounding_box(role(:tooltip)).overlaps(tab.bounding_box("Narrow hole 1"))
  click_each(tab, ["Narrow hole 1"])
  expect valves(tab) == ["8.2", "10.9", "10.9"]
}

test "the car needs more water until it has most of the main" {
  set_time_limit(5m)
  tab = open_game()
  go_to(tab, no_parking)
  expect news(tab) == ["Car to deliver"]
  wait(3s)
  expect news(tab) == ["Car needs more water"]
  press_each(tab, ["1", "d", "a", "q", "q", "q"])
  expect valves(tab) == ["0", "24", "6"]
  wait(5s)
  expect news(tab) == ["Car to deliver"]
}

test "the car no longer needs more water once its valve is shut" {
  set_time_limit(5m)
  tab = open_game()
  go_to(tab, no_parking)
  wait(3s)
  expect news(tab) == ["Car needs more water"]
  narrow(tab, 2, quarters: 4)
  expect valves(tab) == ["15", "0", "15"]
  for time in [0s, 5s] {
    wait(time)
    expect news(tab) == ["Car to deliver"]
  }
}
