import test_tabs { css }

import ../helpers { color, figure, hex, new_game, point, stage, touch }

with test_tabs

test "layers are weighed, priced and drawn in the order that they were wrapped" {
  tab = new_game()
  tab.click("Start bare")
  for meat in ["Beef", "Lamb", "Chicken"] {
    tab.click(css(".meat", showing: meat))
    tab.click("Wrap a layer")
  }

  expect tab.texts(css(".figures dd")) == ["1,620 g", "12 kebabs", "19 an hour", "30 an hour"]
  expect tab.is_enabled("Bet $35.64 and open")
  expect [258.0, 270.0, 282.0].map(x => hex(color(tab, x, 242.0))) == ["b3323c", "e9868f", "f6cfa0"]
  tab.click("Peel a layer")
  expect figure(tab, "Weight") == "900 g" and hex(color(tab, 282.0, 242.0)) != "f6cfa0"
}

test "one quick drag shapes every tier that it crosses, and one Undo takes it back" {
  tab = new_game()
  tab.click("Start bare")
  point(tab, 360.0, 118.0)
  tab.pointer_down()
  point(tab, 264.0, 366.0)
  tab.pointer_up()

  // The tiers have from 9 layers down to 1.
  expect figure(tab, "Weight") == "4,200 g"
  point(tab, 390.0, 366.0)
  expect figure(tab, "Weight") == "4,200 g"
  tab.click("Undo")
  expect figure(tab, "Weight") == "0 g"
}

test "a second finger is ignored, and an interrupted touch doesn't block the next" {
  tab = new_game()
  tab.click("Start bare")
  touch(tab, 276.0, 118.0)
  touch(tab, 390.0, 366.0, finger: 2)
  tab.cancel_touch()
  expect figure(tab, "Weight") == "100 g"
  touch(tab, 264.0, 366.0)
  tab.finger_up()
  expect figure(tab, "Weight") == "140 g"
}

test "the arrow keys shape the cone" {
  tab = new_game()
  tab.click("Start bare")
  for key in ["right", "right", "right", "left", "down", "right"] { tab.press_in(stage(), key) }
  expect figure(tab, "Weight") == "140 g"
  for key in ["up", "right"] { tab.press_in(stage(), key) }
  expect figure(tab, "Weight") == "220 g"
}

test "the stand won't open on a bare spit, or on more meat than the cash box covers" {
  tab = new_game()
  tab.click("Start bare")
  expect tab.is_disabled("Bet $0.00 and open")
  for _ in 0..10 { tab.click("Wrap a layer") }
  expect tab.is_disabled("Bet $234.00 and open")
  expect tab.is_visible("That's $34.00 more than the cash box holds.")
  tab.click("Undo")
  tab.click("Bet $194.40 and open")
  expect tab.texts(css(".cash b")) == ["$5.60"]
}
