import test_tabs { BrowserTab, css, wait }

import ../helpers { color, figure, hex, new_game, open_stand, point, stage }

with test_tabs

fn clock(tab: BrowserTab) -> Text { tab.texts(css(".clock h2"))[0] }

test "the clock runs at three minutes a second, and can be paused or sped up" {
  tab = new_game()
  open_stand(tab)
  wait(2s)
  tab.click("Pause")
  wait(3s)
  expect clock(tab) == "6:06 pm"
  tab.click("4×")
  wait(2s)
  expect clock(tab) == "6:30 pm"
}

test "the price stops at each end of its range" {
  tab = new_game()
  tab.click("Raise the price")
  open_stand(tab)
  expect tab.texts(css(".price b")) == ["$9.00"]
  tab.type("Price of a kebab", "300")
  tab.click("Lower the price")
  expect tab.texts(css(".price b")) == ["$3.00"]
  tab.type("Price of a kebab", "1600")
  tab.click("Raise the price")
  expect tab.texts(css(".price b")) == ["$16.00"]
}

test "each knob works its own burner, and the gauges show how the tiers are doing" {
  tab = new_game()
  tab.type("Price of a kebab", "1600")
  open_stand(tab)
  tab.click("All burners off")
  expect figure(tab, "The outside cooks") == "0 an hour" and figure(tab, "0 in line") == "no orders"
  expect figure(tab, "The outside is") == "100% chicken" and figure(tab, "Meat left") == "6,800 g"
  tab.click("Top burner high")
  tab.click("Middle burner medium")
  tab.click("4×")
  wait(2750ms)
  tab.click("Pause")
  expect [118.5, 242.5, 366.5].map(y => hex(color(tab, 100.0, y + 2.0)))
    == ["ff4b33", "8fdc8a", "24140f"]
}

fn swipe(tab: BrowserTab) {
  point(tab, 300.0, 118.0)
  tab.pointer_down()
  point(tab, 300.0, 366.0)
  tab.pointer_up()
}

test "a swipe shaves just the tiers that are cooked, and nothing while the game is paused" {
  tab = new_game()
  tab.type("Price of a kebab", "1600")
  open_stand(tab)
  tab.click("Top burner high")
  swipe(tab)
  expect figure(tab, "Shaved, in the tray") == "0 g"

  // After 18 minutes, only the three tiers on the high flame are ready.
  tab.click("4×")
  wait(1500ms)
  swipe(tab)
  expect figure(tab, "Shaved, in the tray") == "180 g"
  tab.click("Pause")
  swipe(tab)
  expect figure(tab, "Shaved, in the tray") == "180 g"
  tab.click("Resume")
  tab.press_in(stage(), "left")
  expect figure(tab, "Shaved, in the tray") == "240 g"
}
