// A browser that has no GPU, or takes it away for a while.
import test_tabs { css, open_tab, wait }
import ../views/keys
import ./helpers { hold, next_frame, open_game, point_at, valves }
import ./pixels { hue_at, play_for, wetness }

with test_tabs

test "a browser with no GPU is told so" {
  tab = open_tab("/")
  next_frame()
  expect tab.is_visible("This page needs a browser with WebGPU.")
}

test "the game goes on with the sound on, and after the GPU has been away" {
  set_time_limit(5m)
  tab = open_game()
  tab.click("Sound")
  tab.press("2")
  wait(200ms)
  expect tab.attribute("Sound", "aria-pressed") == "true"
  tab.lose_gpu(missing_for: 1s)
  play_for(tab, 3s)
  expect valves(tab) == ["15", "0", "15"] and hue_at(tab, -10, -3.3) == :blue

  tab.click("Sound")
  expect tab.attribute("Sound", "aria-pressed") == "false"
}

test "a jet that's let go while the GPU is away doesn't go on following the mouse" {
  set_time_limit(5m)
  tab = open_game()
  point_at(tab, 0, 3)
  tab.pointer_down()
  point_at(tab, 0, 5)
  next_frame()
  tab.lose_gpu(missing_for: 1s)
  wait(1s)
  tab.pointer_up()
  wait(3s)
  point_at(tab, 9, 3)
  play_for(tab, 2s)
  expect wetness(tab, -0.3, 0.6, 1) > 16
}

test "whatever the key, it's obeyed even while the GPU is away" {
  set_time_limit(20m)
  tab = open_game()
  tab.set_frame_rate(5)
  for command in keys.commands(3) {
    var shown = List<List<Text>>()
    for is_away in [false, true] {
      hold(tab, "r", 0)
      if is_away { tab.lose_gpu(missing_for: 1s) }
      wait(200ms)
      hold(tab, command.keys, 0)
      if is_away { wait(2s) }
      shown.push(tab.texts(css(".hint")) + tab.texts(css("[aria-pressed=true]")))
    }

    expect shown[1] == shown[0]
  }
}
