// Which times are saved, and where they're shown.
import test_tabs { BrowserTab, becomes_true, css, wait }
import ../game/streets { no_parking }
import ./helpers {
  click_each, clock, drag, go_to, is_plumber_on, news, next_frame, open_game, press_each,
}
import ./pixels { hue_at, play_for }

with test_tabs

fn menu_rows(tab: BrowserTab) -> List<Text> {
  tab.click("Street")
  rows = tab.texts(css("[role=option]"))
  tab.press("escape")
  rows
}

test "a player delivers both balls, gets a record and goes on to the next street" {
  set_time_limit(5m)
  tab = open_game()
  wait(4s)
  expect news(tab) == ["Beach ball to deliver", "Football to deliver"]
  drag(tab, 5, 10)
  drag(tab, -5, -10)
  wait(9.6s)
  expect not tab.is_visible("All delivered!")
  for key in ["1", "3"] { tab.press(key) }
  play_for(tab, 12s)
  expect news(tab) == ["Beach ball delivered", "Football delivered"]
  expect hue_at(tab, 10.1, 7.4) == :green and hue_at(tab, -10.5, 8.8) == :green
  expect tab.is_visible("All delivered!") and clock(tab) == "0:12"
  expect tab.is_visible("That took 0:12, and your best is 0:12.")

  click_each(tab, ["Next street"])
  expect tab.texts(css(".sum")) == ["6 + 6 + 6 + 6 + 6 = 30 drops a tick"]
  expect tab.has_text(css(".hint"), "Pass the ball from jet to jet.")
  tab.reload()
  tab.click("Street")
  expect tab.texts(css("[role=option]"))[..2] == ["1. Puddle Lane best 0:12", "2. Relay Road"]
}

// Finishes No Parking unhelped, just after `go_to`. With these very waits, that takes 0:09.
fn park_the_car(tab: BrowserTab) {
  wait(140ms)
  for key in ["1", "3", "d", "d"] { tab.press(key) }
  for _ in 0..9 { tab.press("right") }
  wait(5s)
  for key in ["1", "2"] { tab.press(key) }
  wait(5s)
}

test "a best time is shown beside the street where it was made, and no other" {
  set_time_limit(5m)
  tab = open_game()
  go_to(tab, no_parking)

  // This leaves the focus on the menu's button, so all of the keys go by way of that.
  var rows = menu_rows(tab)
  expect rows.size == 9 and not rows.any(row => row.contains("best"))
  park_the_car(tab)
  expect tab.is_visible("That took 0:09, and your best is 0:09.")

  rows[5] = "6. No Parking best 0:09"
  expect menu_rows(tab) == rows
  go_to(tab, no_parking)
  expect tab.is_visible("That took 0:09, and your best is 0:09.")
  tab.reload()
  expect menu_rows(tab) == rows
}

test "a slower finish leaves the best time, and so does calling the plumber after it" {
  set_time_limit(5m)
  tab = open_game()
  tab.store(:local, "records", `{"best_seconds": {"No Parking": 5}}`)
  go_to(tab, no_parking)
  park_the_car(tab)
  expect tab.is_visible("That took 0:09, and your best is 0:05.")
  press_each(tab, ["w"])
  expect tab.is_visible("That took 0:09, and your best is 0:05.")

  wait(6s)
  expect is_plumber_on(tab, "7. Lantern Square")
  tab.reload()
  expect menu_rows(tab).filter(row => row.contains("best")) == ["6. No Parking best 0:05"]
}

test "best times that can't be read count as none, and the next finish is saved over them" {
  set_time_limit(5m)
  tab = open_game()
  tab.store(:local, "records", "not json")
  tab.reload()
  next_frame()
  rows = menu_rows(tab)
  expect rows.size == 9 and not rows.any(row => row.contains("best"))

  go_to(tab, no_parking)
  park_the_car(tab)
  expect tab.is_visible("That took 0:09, and your best is 0:09.")
  tab.reload()
  expect menu_rows(tab).filter(row => row.contains("best")) == ["6. No Parking best 0:09"]
}

test "each time that has been saved is read back for its own street" {
  set_time_limit(5m)
  tab = open_game()
  tab.store(
    :local,
    "records",
    `{"best_seconds": {"Lantern Square": 77, "Bin Day": 33, "Moving Day": 55, "Puddle Lane": 11, `
      + `"No Parking": 66, "Duck Crossing": 44, "Relay Road": 22}}`,
  )
  tab.reload()
  expect menu_rows(tab) == [
    "1. Puddle Lane best 0:11",
    "2. Relay Road best 0:22",
    "3. Bin Day best 0:33",
    "4. Duck Crossing best 0:44",
    "5. Moving Day best 0:55",
    "6. No Parking best 1:06",
    "7. Lantern Square best 1:17",
    "8. Rush Hour",
    "9. Playground",
  ]
}

test "sending the plumber away just before the finish sets no record" {
  set_time_limit(5m)
  tab = open_game()
  go_to(tab, no_parking)
  tab.click("Watch")
  expect becomes_true(60s, () => tab.is_visible("Car is settling"))
  click_each(tab, ["Watch"])
  expect tab.attribute("Watch", "aria-pressed") == "false" and not tab.is_visible("All delivered!")
  expect becomes_true(10s, () => tab.is_visible("All delivered!"))
  expect tab.is_visible("The plumber helped, so this time isn't a record.")
  expect tab.stored(:local, "records") is none
}
