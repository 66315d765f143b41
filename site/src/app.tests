// The street that README.md plays, step by step. Change the two together. The page's other tests
// are in page_tests/, by subject.
import test_tabs { becomes_true, wait }
import ./page_tests/helpers { click_each, clock, news, open_game, press_each, valves }

with test_tabs

test "the README's steps finish Puddle Lane" {
  set_time_limit(10m)
  tab = open_game()
  wait(5s)
  for (choice, lean) in [("d", "left"), ("a", "right")] {
    press_each(tab, [choice])
    for _ in 0..10 { press_each(tab, [lean]) }
  }

  landed: List<Text> = ["Beach ball is being splashed", "Football is being splashed"]
  expect becomes_true(15s, () => news(tab) == landed)
  press_each(tab, ["1", "3"])
  expect valves(tab) == ["0", "30", "0"]
  expect becomes_true(6s, () => tab.is_visible("All delivered!"))
  expect tab.is_visible("That took {clock(tab)}, and your best is {clock(tab)}.")
  click_each(tab, ["Next street"])
  expect tab.has_text("Street", "2. Relay Road")
}
