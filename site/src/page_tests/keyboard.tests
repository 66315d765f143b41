// Pressing and holding keys, and How to play, which lists them.
import test_tabs { css, wait }
import ../views/keys
import ./helpers { click_each, clock, hold, open_game, press_each, valves }
import ./pixels { play_for, wetness }

with test_tabs

test "the choice of jet comes around to the first, and calling the plumber forgets it" {
  set_time_limit(5m)
  tab = open_game()
  press_each(tab, ["d", "d", "d", "d", "q"])
  expect valves(tab) == ["8.2", "10.9", "10.9"]

  click_each(tab, ["Start again"])
  expect valves(tab) == ["10", "10", "10"]
  press_each(tab, ["d", "d", "d", "w", "w", "q"])
  expect valves(tab) == ["8.2", "10.9", "10.9"]
}

test "holding a hole's key leaves it covered, and holding an arrow goes on leaning a jet" {
  set_time_limit(5m)
  tab = open_game()
  hold(tab, "1", 1)
  expect valves(tab) == ["0", "15", "15"]

  for key in ["1", "d", "d"] { tab.press(key) }
  hold(tab, "right", 0)
  play_for(tab, 1s)
  expect wetness(tab, -0.3, 0.6, 1) > 16
  hold(tab, "right", 12)
  play_for(tab, 2s)
  expect wetness(tab, -0.3, 0.6, 1) < 5
}

test "whatever the key, holding it shows the same as pressing it once" {
  set_time_limit(5m)
  tab = open_game()
  for command in keys.commands(3) {
    var screens = List<Text>()
    for repeats in 0..3 {
      hold(tab, "r", 0)
      hold(tab, command.keys, repeats)
      screens.push(tab.screen())
    }

    expect screens[1] == screens[0] and screens[2] == screens[0]
  }
}

test "the first hint says to keep the water off, and the help covers the valves" {
  set_time_limit(5m)
  tab = open_game()
  expect tab.has_text(css(".hint"), "keep the water off a toy that has landed.")
  tab.click("How to play")
  expect ["Turn a valve", "Narrow its valve", "Widen its valve"].all(words => tab.is_visible(words))
  expect tab.has_text(css("dialog"), "Shut a valve by narrowing it past a quarter.")
  expect tab.has_text(css("dialog"), "the last jet can't be shut.")
}

test "the help opens at its top, even in a window that's too short for it" {
  set_time_limit(5m)
  tab = open_game()
  tab.click("How to play")
  expect tab.bounding_box(css("dialog h2")).y > 0
}

test "the game takes no keys while the help is open, and takes them again once it's closed" {
  set_time_limit(5m)
  tab = open_game()
  tab.click("How to play")
  press_each(tab, ["1", "q", "w", "escape"])
  wait(1.5s)
  expect valves(tab) == ["10", "10", "10"] and clock(tab) == "0:00"
  press_each(tab, ["1"])
  expect valves(tab) == ["0", "15", "15"]
}
