import test_tabs { BrowserTab, css, wait }

import ../helpers {
  buy_second_spit, choose_meat, click_start_over, close_early, color, drag, figure, figures,
  first_morning, game_with, hex, new_game, point, stage, touch,
}

with test_tabs

test "layers are weighed, priced and drawn in the order that they were wrapped" {
  tab = new_game()
  tab.click("Start bare")
  for meat in ["Beef", "Lamb", "Chicken"] {
    choose_meat(tab, meat)
    tab.click("Wrap a layer")
  }

  expect tab.texts(css(".figures dd")) == ["1,620 g", "12 kebabs", "19 an hour", "30 an hour"]
  expect tab.is_enabled("Bet $35.64 and open")
  expect [258.0, 270.0, 282.0].map(x => hex(color(tab, x, 242.0))) == ["b3323c", "e9868f", "f6cfa0"]
  tab.click("Peel a layer")
  expect figure(tab, "Weight") == "900 g" and hex(color(tab, 282.0, 242.0)) != "f6cfa0"
}

test "one quick drag shapes every tier that it crosses, and one Undo takes it back" {
  tab = new_game()
  tab.click("Start bare")
  drag(tab, [(360.0, 118.0), (264.0, 366.0)])

  // The tiers have from 9 layers down to 1.
  expect figure(tab, "Weight") == "4,200 g"
  point(tab, 390.0, 366.0)
  expect figure(tab, "Weight") == "4,200 g"
  tab.click("Undo")
  expect figure(tab, "Weight") == "0 g"
}

test "a second finger is ignored, and an interrupted touch doesn't block the next" {
  tab = new_game()
  tab.click("Start bare")
  touch(tab, 276.0, 118.0)
  touch(tab, 390.0, 366.0, finger: 2)
  tab.cancel_touch()
  expect figure(tab, "Weight") == "100 g"
  touch(tab, 264.0, 366.0)
  tab.finger_up()
  expect figure(tab, "Weight") == "140 g"
}

test "the arrow keys shape the cone" {
  tab = new_game()
  tab.click("Start bare")
  for key in ["right", "right", "right", "left", "down", "right"] { tab.press_in(stage(), key) }
  expect figure(tab, "Weight") == "140 g"
  for key in ["up", "right"] { tab.press_in(stage(), key) }
  expect figure(tab, "Weight") == "220 g"
}

test "the stand won't open on a bare spit, or on more meat than the cash box covers" {
  tab = new_game()
  tab.click("Start bare")
  expect tab.is_disabled("Bet $0.00 and open")
  for _ in 0..10 { tab.click("Wrap a layer") }
  expect tab.is_disabled("Bet $234.00 and open")
  expect tab.is_visible("That's $34.00 more than the cash box holds.")
  tab.click("Undo")
  tab.click("Bet $194.40 and open")
  expect tab.texts(css(".cash b")) == ["$5.60"]
}

test "the stand won't open on a cone that drips to less than a kebab" {
  tab = first_morning()
  tab.click("Start bare")
  drag(tab, [(264.0, 366.5), (264.0, 304.5)])
  expect figures(tab, ["Weight", "Makes up to"]) == ["120 g", "0 kebabs"]
  expect tab.is_visible("Wrap some meat round the spit first.")
  expect tab.is_disabled("Bet $2.40 and open")
  drag(tab, [(264.0, 273.5)])
  expect figures(tab, ["Weight", "Makes up to"]) == ["160 g", "1 kebab"]
  expect tab.is_enabled("Bet $3.20 and open")
}

fn swap_to(tab: BrowserTab, meat: Str) {
  choose_meat(tab, meat)
  tab.click("Swap meat")
}

fn bet(tab: BrowserTab) -> Text {
  tab.texts(css("button", showing: "and open"))[0].words().list()[1]
}

test "a press swaps the layer under it and no other, and Undo brings it back" {
  set_time_limit(120s)
  tab = new_game()
  swap_to(tab, "Lamb")

  // These are the two edges of the bottom tier's innermost layer, and its far side.
  x = each(253.5, 262.5, 238.0)
  drag(tab, [(x, 366.5)])
  expect (figure(tab, "Weight"), bet(tab)) == ("6,800 g", "$158.12")
  expect hex(color(tab, 258.0, 366.5)) == "e9868f"

  // Beyond the tier's outside, under the cone, over it and on the spit, there's nothing to swap.
  for miss in [(314.0, 366.5), (306.0, 390.0), (258.0, 95.0), (248.0, 118.5)] { drag(tab, [miss]) }
  expect (figure(tab, "Weight"), bet(tab)) == ("6,800 g", "$158.12")
  tab.click("Undo")
  expect bet(tab) == "$157.68" and hex(color(tab, 258.0, 366.5)) == "b3323c"
  expect tab.is_disabled("Undo")
}

test "one quick drag swaps every layer that it crosses, and one Undo takes it back" {
  tab = new_game()
  swap_to(tab, "Lamb")

  // It comes in along the bottom tier, with 220 g of chicken, and goes up nine cores of beef.
  drag(tab, [(380.0, 366.5), (258.0, 366.5), (258.0, 20.0)])
  expect (figure(tab, "Weight"), bet(tab)) == ("6,800 g", "$163.40")
  tab.click("Undo")
  expect bet(tab) == "$157.68" and tab.is_disabled("Undo")
}

test "a drag swaps on both spits, and a press just beyond the widest tier swaps nothing" {
  tab = game_with([100_000])
  tab.click("Start bare")
  buy_second_spit(tab)
  for button in ["Cone", "Wrap right"] { tab.click(button) }
  drag(tab, [(228.0, 118.5)])
  swap_to(tab, "Beef")
  drag(tab, [(231.0, 118.5)])
  expect (figure(tab, "Weight"), bet(tab)) == ("2,160 g", "$43.20")

  // That's the 260 g on the outside of the left cone's top tier, and 40 g on the right.
  drag(tab, [(225.0, 118.5), (400.0, 118.5)])
  expect (figure(tab, "Weight"), bet(tab)) == ("2,160 g", "$42.30")
}

test "the arrow keys choose a layer without changing it, and Enter or Space swaps it" {
  tab = new_game()
  swap_to(tab, "Lamb")
  for key in ["right", "right", "up"] + List.filled(6, "left") { tab.press_in(stage(), key) }
  expect (figure(tab, "Weight"), bet(tab)) == ("6,800 g", "$157.68")
  expect [265.0, 277.0].map(x => hex(color(tab, x, 366.5)) == "ffffff") == [true, false]
  tab.press_in(stage(), "enter")
  expect bet(tab) == "$158.12"
  for key in ["right", "right", "right", "space"] { tab.press_in(stage(), key) }
  expect (figure(tab, "Weight"), bet(tab)) == ("6,800 g", "$158.92")
}

test "nothing is swapped once the stand opens, and the switch is off the next morning" {
  tab = game_with([])
  swap_to(tab, "Lamb")
  expect tab.is_checked("Swap meat")
  point(tab, 380.0, 366.5)
  tab.pointer_down()
  tab.press_in(css("button", showing: "and open"), "enter")
  point(tab, 258.0, 118.5)
  tab.pointer_up()
  tab.press_in(stage(), "enter")
  expect figure(tab, "The outside is") == "100% chicken"
  close_early(tab)
  tab.click("Next morning")
  wait(1s)
  expect not tab.is_checked("Swap meat") and bet(tab) == "$93.00"
  tab.click("Swap meat")
  click_start_over(tab)
  expect not tab.is_checked("Swap meat")
}
