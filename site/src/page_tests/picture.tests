// What the picture shows.
import test_tabs { css }
import ../game/crowd
import ../game/streets { lantern_square, playground }
import ./helpers { go_to, narrow, open_game, press_each, valves }
import ./pixels { hue_at, hues_around, play_for, shows_beach_ball, wetness }

with test_tabs

test "water runs along the main, and up from each hole" {
  set_time_limit(5m)
  tab = open_game()
  play_for(tab, 1s)
  expect not tab.is_visible("This page needs a browser with WebGPU.")
  expect hue_at(tab, -10, -3.3) == :blue and hue_at(tab, -10, -2) != :blue
  expect hue_at(tab, -8.3, 12.5) == :yellow and hue_at(tab, 2.5, 18.5) == :blue
  for x in [F32(-5), 0, 5] { expect wetness(tab, x, 0.4, 2) > 16 }
  expect wetness(tab, 2, -1, 0.5) < 5
}

test "a narrowed jet is drawn thinner" {
  set_time_limit(5m)
  tab = open_game()
  play_for(tab, 1s)
  expect wetness(tab, -0.4, 0.4, 1) > 16
  press_each(tab, ["d", "d", "q", "q", "q"])
  expect valves(tab) == ["13.4", "3.3", "13.3"]

  // The chosen jet has dots drawn over it.
  tab.press("d")
  play_for(tab, 1s)
  expect wetness(tab, -0.4, 0.4, 1) < 5 and wetness(tab, 0, 0.4, 1) > 12
}

test "a shut hole has a cap and no water, and has a lid only once it's covered" {
  set_time_limit(5m)
  tab = open_game()
  narrow(tab, 2, quarters: 4)
  expect valves(tab) == ["15", "0", "15"]
  play_for(tab, 1s)
  expect hue_at(tab, 0, 0.1) == :white
  expect wetness(tab, 0, 0.4, 1) < 5 and wetness(tab, 5, 0.4, 1) > 16
  expect tab.count(css(".valve.shut")) == 1

  tab.press("2")
  play_for(tab, 100ms)
  expect hue_at(tab, 0, 0.1) == :red
}

test "the balls ride on their jets" {
  set_time_limit(5m)
  tab = open_game()
  play_for(tab, 6s)
  expect shows_beach_ball(tab, 5, 7.7) and not shows_beach_ball(tab, -5, 7.7)
  expect (hues_around(tab, -5, 7.7, 0.15) + hues_around(tab, -5, 7.7, 0.55)).has(:dark)
}

test "the playground shows its toys, and one that's dropped in" {
  set_time_limit(5m)
  tab = open_game()
  go_to(tab, playground)
  play_for(tab, 0s)
  expect hue_at(tab, -10.4, 1.2) == :yellow and hue_at(tab, 6.6, 1.2) == :green

  for key in ["3", "5"] { tab.press(key) }
  tab.click("Car")
  play_for(tab, 10ms)
  expect hue_at(tab, -11, 15.9) == :red
}

test "the houses stand between the books, and each marked roof shows its own toy" {
  set_time_limit(5m)
  tab = open_game()
  play_for(tab, 0s)
  expect hue_at(tab, -18.8, 8) == :green and hue_at(tab, 18.8, 5) == :red
  expect hue_at(tab, 11.5, 0.7) == :red and hue_at(tab, -15.7, 7.8) == :yellow
  expect shows_beach_ball(tab, 10.3, 6.9) and not shows_beach_ball(tab, -10.3, 8.3)
}

test "people are out by day, and the lamps are lit under a dark sky at night" {
  set_time_limit(5m)
  tab = open_game()
  play_for(tab, 0s)
  expect hue_at(tab, crowd.gather()[9].x, 1) == :yellow
  go_to(tab, lantern_square)
  play_for(tab, 0s)
  expect hue_at(tab, 2.5, 17.5) == :dark and hue_at(tab, 3, 4.3) is :white | :yellow
}
