import test_tabs { BrowserTab, css, wait }

import ./helpers {
  buy_second_spit, choose_meat, click_start_over, close_early, color, drag, figure, game_with, hex,
  new_game, open_at, open_stand, point, stage, swipe, touch,
}

with test_tabs

// Shaping

test "one quick drag shapes every tier that it crosses, and one Undo takes it back" {
  tab = new_game()
  tab.click("Start bare")
  drag(tab, [(360.0, 118.0), (264.0, 366.0)])

  // The tiers have from 9 layers down to 1.
  expect figure(tab, "Weight") == "4,200 g"
  point(tab, 390.0, 366.0)
  expect figure(tab, "Weight") == "4,200 g"
  tab.click("Undo")
  expect figure(tab, "Weight") == "0 g"
}

test "a second finger is ignored, and an interrupted touch doesn't block the next" {
  tab = new_game()
  tab.click("Start bare")
  touch(tab, 276.0, 118.0)
  touch(tab, 390.0, 366.0, finger: 2)
  tab.cancel_touch()
  expect figure(tab, "Weight") == "100 g"
  touch(tab, 264.0, 366.0)
  tab.finger_up()
  expect figure(tab, "Weight") == "140 g"
}

test "the arrow keys shape the cone" {
  tab = new_game()
  tab.click("Start bare")
  for key in ["right", "right", "right", "left", "down", "right"] { tab.press_in(stage(), key) }
  expect figure(tab, "Weight") == "140 g"
  for key in ["up", "right"] { tab.press_in(stage(), key) }
  expect figure(tab, "Weight") == "220 g"
}

// Swapping

fn swap_to(tab: BrowserTab, meat: Str) {
  choose_meat(tab, meat)
  tab.click("Swap meat")
}

fn bet(tab: BrowserTab) -> Text {
  tab.texts(css("button", showing: "and open"))[0].words().list()[1]
}

test "a press swaps the layer under it and no other, and Undo brings it back" {
  set_time_limit(120s)
  tab = new_game()
  swap_to(tab, "Lamb")

  // These are the two edges of the bottom tier's innermost layer, and its far side.
  x = each(253.5, 262.5, 238.0)
  drag(tab, [(x, 366.5)])
  expect (figure(tab, "Weight"), bet(tab)) == ("6,800 g", "$158.12")
  expect hex(color(tab, 258.0, 366.5)) == "e9868f"

  // Beyond the tier's outside, under the cone, over it and on the spit, there's nothing to swap.
  for miss in [(314.0, 366.5), (306.0, 390.0), (258.0, 95.0), (248.0, 118.5)] { drag(tab, [miss]) }
  expect (figure(tab, "Weight"), bet(tab)) == ("6,800 g", "$158.12")
  tab.click("Undo")
  expect bet(tab) == "$157.68" and hex(color(tab, 258.0, 366.5)) == "b3323c"
  expect tab.is_disabled("Undo")
}

test "one quick drag swaps every layer that it crosses, and one Undo takes it back" {
  tab = new_game()
  swap_to(tab, "Lamb")

  // It comes in along the bottom tier, with 220 g of chicken, and goes up nine cores of beef.
  drag(tab, [(380.0, 366.5), (258.0, 366.5), (258.0, 20.0)])
  expect (figure(tab, "Weight"), bet(tab)) == ("6,800 g", "$163.40")
  tab.click("Undo")
  expect bet(tab) == "$157.68" and tab.is_disabled("Undo")
}

test "a drag swaps on both spits, and a press just beyond the widest tier swaps nothing" {
  tab = game_with([100_000])
  tab.click("Start bare")
  buy_second_spit(tab)
  for button in ["Cone", "Wrap right"] { tab.click(button) }
  drag(tab, [(228.0, 118.5)])
  swap_to(tab, "Beef")
  drag(tab, [(231.0, 118.5)])
  expect (figure(tab, "Weight"), bet(tab)) == ("2,160 g", "$43.20")

  // That's the 260 g on the outside of the left cone's top tier, and 40 g on the right.
  drag(tab, [(225.0, 118.5), (400.0, 118.5)])
  expect (figure(tab, "Weight"), bet(tab)) == ("2,160 g", "$42.30")
}

test "the arrow keys choose a layer without changing it, and Enter or Space swaps it" {
  tab = new_game()
  swap_to(tab, "Lamb")
  for key in ["right", "right", "up"] + List.filled(6, "left") { tab.press_in(stage(), key) }
  expect (figure(tab, "Weight"), bet(tab)) == ("6,800 g", "$157.68")
  expect [265.0, 277.0].map(x => hex(color(tab, x, 366.5)) == "ffffff") == [true, false]
  tab.press_in(stage(), "enter")
  expect bet(tab) == "$158.12"
  for key in ["right", "right", "right", "space"] { tab.press_in(stage(), key) }
  expect (figure(tab, "Weight"), bet(tab)) == ("6,800 g", "$158.92")
}

test "nothing is swapped once the stand opens, and the switch is off the next morning" {
  tab = game_with([])
  swap_to(tab, "Lamb")
  expect tab.is_checked("Swap meat")
  point(tab, 380.0, 366.5)
  tab.pointer_down()
  tab.press_in(css("button", showing: "and open"), "enter")
  point(tab, 258.0, 118.5)
  tab.pointer_up()
  tab.press_in(stage(), "enter")
  expect figure(tab, "The outside is") == "100% chicken"
  close_early(tab)
  tab.click("Next morning")
  wait(1s)
  expect not tab.is_checked("Swap meat") and bet(tab) == "$93.00"
  tab.click("Swap meat")
  click_start_over(tab)
  expect not tab.is_checked("Swap meat")
}

// Shaving

test "a swipe shaves just the tiers that are cooked, and nothing while the game is paused" {
  tab = new_game()
  open_at(tab, 1600)
  tab.click("Top burner high")
  swipe(tab)
  expect figure(tab, "Shaved, in the tray") == "0 g"

  // After 18 minutes, only the three tiers on the high flame are ready.
  tab.click("4×")
  wait(1500ms)
  swipe(tab)
  expect figure(tab, "Shaved, in the tray") == "180 g"
  tab.click("Pause")
  swipe(tab)
  expect figure(tab, "Shaved, in the tray") == "180 g"
  tab.click("Resume")
  tab.press_in(stage(), "left")
  expect figure(tab, "Shaved, in the tray") == "240 g"
}

test "a knife that's held down doesn't cut again as it moves sideways" {
  tab = new_game()
  open_at(tab, 1600)
  tab.click("Top burner high")
  tab.click("4×")
  wait(1500ms)
  drag(tab, [(300.0, 118.0), (340.0, 118.0)])
  expect figure(tab, "Shaved, in the tray") == "60 g"
}

// With any tool

test "a new game can be played with the pointer resting where the old one's second spit was" {
  tab = game_with([25_000])
  buy_second_spit(tab)
  open_stand(tab)
  close_early(tab)
  point(tab, 400.0, 118.0)
  tab.press_in("Start over", "enter")
  tab.press_in(css("button", showing: "and open"), "enter")
  wait(2s)
  expect tab.texts(css(".clock h2")) == ["6:06 pm"]
}

test "the browser's own shortcuts, such as Alt+Left for Back, leave the cone alone" {
  tab = new_game()
  for key in ["left", "right"] {
    for modifier in ["alt", "ctrl", "meta"] {
      tab.press_in(stage(), "{modifier}+{key}")
      expect figure(tab, "Weight") == "6,800 g"
    }
  }
}
