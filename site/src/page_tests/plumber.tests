// Watch, which hands the street to the plumber.
import test_tabs { becomes_true, wait }
import ../game/streets { moving_day, no_parking, rush_hour }
import ./helpers {
  click_each, clock, go_to, is_plumber_on, narrow, news, next_frame, open_game, press_each, valves,
}
import ./pixels { hue_at, play_for }

with test_tabs

test "the plumber parks the car on the roof, and that sets no record" {
  set_time_limit(5m)
  tab = open_game()
  go_to(tab, no_parking)
  play_for(tab, 0s)
  expect hue_at(tab, -2.8, 0.9) == :red
  tab.click("Watch")
  expect becomes_true(60s, () => tab.is_visible("Car delivered"))
  expect tab.is_visible("The plumber helped, so this time isn't a record.")
  expect tab.stored(:local, "records") is none

  // Anything green in the sky is confetti.
  play_for(tab, 400ms)
  expect List
    .filled_by(200, k => hue_at(tab, 6 + F32(k % 25) * 0.2, 8 + F32(k / 25) * 0.3))
    .has(:green)

  click_each(tab, ["Start again"])
  expect tab.is_visible("Car to deliver") and clock(tab) == "0:00"
  tab.click("How to play")
  expect tab.is_visible("Cover or open hole 3")
}

test "the plumber takes over narrowed valves and finishes, and leaves at a turn" {
  set_time_limit(5m)
  tab = open_game()
  go_to(tab, moving_day)
  press_each(tab, ["q", "q", "q", "d", "d", "q", "q"])
  expect valves(tab) == ["4.3", "8.6", "17.1"]
  tab.click("Watch")
  expect becomes_true(60s, () => tab.is_visible("All delivered!"))

  click_each(tab, ["Start again", "Watch"])
  expect tab.attribute("Watch", "aria-pressed") == "true"
  press_each(tab, ["q"])
  expect tab.attribute("Watch", "aria-pressed") == "false"
}

test "the plumber takes over shut valves and finishes" {
  set_time_limit(5m)
  tab = open_game()
  go_to(tab, moving_day)
  narrow(tab, 1, quarters: 4)
  narrow(tab, 2, quarters: 4)
  expect valves(tab) == ["0", "0", "30"]
  tab.click("Watch")
  expect becomes_true(60s, () => tab.is_visible("All delivered!"))
}

test "the plumber shares Rush Hour's main between the ball and the car, and delivers both" {
  set_time_limit(5m)
  tab = open_game()
  go_to(tab, rush_hour)
  expect news(tab) == ["Car to deliver", "Beach ball to deliver"]
  tab.click("Watch")
  for time in [2s, 3s] {
    wait(time)
    expect valves(tab) == ["6", "0", "24"]
  }

  expect becomes_true(60s, () => tab.is_visible("All delivered!"))
  expect news(tab) == ["Car delivered", "Beach ball delivered"]
}

test "after the last street the plumber goes back to the first, but Next street is the playground" {
  set_time_limit(10m)
  tab = open_game()
  go_to(tab, rush_hour)
  tab.click("Watch")
  expect becomes_true(60s, () => tab.is_visible("All delivered!"))
  if each(false, true) {
    wait(5.5s)
    expect is_plumber_on(tab, "1. Puddle Lane")
  } else {
    tab.tap("Next street")
    next_frame()
    expect tab.has_text("Street", "9. Playground")
    expect tab.attribute("Watch", "aria-pressed") == "false"
    expect valves(tab) == ["10", "0", "10", "0", "10", "0"]
  }
}
