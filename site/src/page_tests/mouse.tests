// What the mouse does to the jets. game/hands.tests has more on which hole a press takes.
import test_tabs { css, wait }
import ./helpers {
  click_each, clock, drag, hold, next_frame, open_game, point_at, press_each, settings, valves,
}
import ./pixels { hue_at, play_for, shows_beach_ball, wetness }

with test_tabs

test "a tap puts a lid on a hole, and the other jets lift their balls higher" {
  set_time_limit(5m)
  tab = open_game()
  play_for(tab, 0s)
  expect valves(tab) == ["10", "10", "10"] and hue_at(tab, 0, 0.07) != :red
  drag(tab, 0, 0)
  play_for(tab, 9s)
  expect tab.texts(css(".sum")) == ["15 + 0 + 15 = 30 drops a tick"]
  expect hue_at(tab, 0, 0.07) == :red and wetness(tab, 0, 0.2, 1) < 5
  expect shows_beach_ball(tab, 5, 10.8)

  click_each(tab, ["Cover hole 1"])
  expect valves(tab) == ["0", "0", "30"]
  press_each(tab, ["3"])
  expect valves(tab) == ["10", "10", "10"]
}

test "a drag leans a jet, and dots show its aim" {
  set_time_limit(5m)
  tab = open_game()
  drag(tab, 0, 9)
  play_for(tab, 3s)
  expect wetness(tab, 3.4, 4.1, 4.7) > 12 and wetness(tab, -0.3, 0.6, 1) < 5

  // Once the jet is upright again, the place that it leaned through is dry.
  tab.press("up")
  play_for(tab, 3s)
  expect wetness(tab, 3.4, 4.1, 4.7) < 5
  expect List.filled_by(20, k => hue_at(tab, 0, 1 + F32(k) * 0.06)).has(:yellow)
}

test "the mouse leans a jet back by its falling water, or covers it there" {
  set_time_limit(5m)
  tab = open_game()
  tab.resize(1280, 720)
  press_each(tab, ["1", "3", "d", "d"])
  expect valves(tab) == ["0", "30", "0"]
  hold(tab, "right", 4)
  wait(7s)
  tab.point_at(css("canvas"), 944, 354)
  tab.pointer_down()
  if each(false, true) {
    tab.point_at(css("canvas"), 744, 354)
    tab.pointer_up()
    press_each(tab, ["q"])
    expect valves(tab) == ["0", "30", "0"]
    expect settings(tab)[1..] == ["Valve 2 is three quarters open", "Valve 3 is fully open"]
  } else {
    tab.pointer_up()
    next_frame()
    expect valves(tab) == ["10", "10", "10"]
  }
}

test "a right click works no jet or valve, and doesn't start the clock" {
  set_time_limit(5m)
  tab = open_game()
  wait(1s)
  point_at(tab, 0, 3)
  for target in [css("canvas"), "Narrow hole 1"] {
    tab.right_click(target)
    wait(1.5s)
    expect valves(tab) == ["10", "10", "10"] and clock(tab) == "0:00"
  }
}
