import test_tabs { css, wait }

import ../rules/helpers as rule_helpers { count_missed, first_street, play, set_burners }
import ../helpers {
  clock, close_early, color, figure, game_with, hex, new_game, open_at, open_stand, shave_a_mix,
  tray,
}
import ../rules/night { Night }
import ../rules/stack { house_cone }
import ../rules/street { Street }
import ../rules/units { dollars }

with test_tabs

test "the clock runs at three minutes a second, and can be paused or sped up" {
  tab = new_game()
  open_stand(tab)
  wait(2s)
  tab.click("Pause")
  wait(3s)
  expect clock(tab) == "6:06 pm"
  tab.click("4×")
  wait(2s)
  expect clock(tab) == "6:30 pm"
}

test "the price stops at each end of its range" {
  tab = new_game()
  tab.click("Raise the price")
  open_stand(tab)
  expect tab.texts(css(".price b")) == ["$9.00"]
  tab.type("Price of a kebab", "300")
  tab.click("Lower the price")
  expect tab.texts(css(".price b")) == ["$3.00"]
  tab.type("Price of a kebab", "1600")
  tab.click("Raise the price")
  expect tab.texts(css(".price b")) == ["$16.00"]
}

test "a night's last price and speed don't carry over to the next" {
  tab = game_with([20_000])
  open_stand(tab)
  tab.type("Price of a kebab", "300")
  tab.click("4×")
  close_early(tab)
  tab.click("Next morning")
  wait(1s)
  open_stand(tab)
  wait(1s)
  expect tab.texts(css(".price b")) == ["$8.50"] and clock(tab) == "6:03 pm"
}

test "deciding to stay open leaves a paused night paused" {
  tab = new_game()
  open_stand(tab)
  for button in ["Pause", "Close early", "Stay open"] { tab.click(button) }
  wait(1s)
  expect clock(tab) == "6:00 pm" and tab.is_visible("Resume")
}

test "each knob works its own burner, and the gauges show how the tiers are doing" {
  tab = new_game()
  open_at(tab, 1600)
  tab.click("All burners off")
  expect figure(tab, "The outside cooks") == "0 an hour" and figure(tab, "0 in line") == "no orders"
  expect figure(tab, "The outside is") == "100% chicken" and figure(tab, "Meat left") == "6,800 g"
  expect tab.texts(css(".burners span")) == ["Top", "Middle", "Bottom"]
  tab.click("Top burner high")
  tab.click("Middle burner medium")
  tab.click("4×")
  wait(2750ms)
  tab.click("Pause")
  expect [118.5, 242.5, 366.5].map(y => hex(color(tab, 100.0, y + 2.0)))
    == ["ff4b33", "8fdc8a", "24140f"]
}

test "the panel gives the tray's grams of each meat, which a reload keeps" {
  tab = shave_a_mix()
  expect tray(tab) == ["Chicken 60 g", "Beef 0 g", "Lamb 120 g"]
  tab.reload()
  expect tray(tab) == ["Chicken 60 g", "Beef 0 g", "Lamb 120 g"]
}

test "those who give up are counted with those who wouldn't wait" {
  set_time_limit(120s)
  var model = Night(first_street(), :old, house_cone(1, 10_000, 99), 300)
  play(edit model, 96)
  set_burners(edit model, :off)
  play(edit model, 144)
  tab = game_with([])
  open_at(tab, 300)
  tab.click("4×")
  wait(2s)
  tab.click("All burners off")
  wait(3s)
  expect model.served() == 2
    and count_missed(model, :gave_up) > 0
    and count_missed(model, :too_slow) > 0
  expect tab.texts(css(".tally dd")) == ["2", "0", "{model.visits.size - 2}"]
}

test "in the office rush, the page shows the same night as the rules give without it" {
  set_time_limit(120s)
  stack = house_cone(1, 10_000, 99)
  var model = Night(Street { seed: 1, day: 2, corner: :alley }, :old, stack, 700)
  play(edit model, 384)
  tab = game_with([0])
  open_stand(tab)
  tab.type("Price of a kebab", "700")
  tab.click("4×")
  wait(8s)
  tab.click("Pause")

  tally = [model.served(), count_missed(model, :too_dear), count_missed(model, :too_slow)]
  expect Set.of(tally).size == 3 and tab.texts(css(".tally dd")) == tally.map(count => "{count}")
  expect model.tips() > 0
  expect tab.texts(css(".cash b")) == [dollars(20_000 - 9300 + 700 * model.served() + model.tips())]
  ticks = model.quoted_wait() else panic("the stand should be taking orders")
  expect model.line.size > 0
  expect figure(tab, "{model.line.size} in line") == "{(ticks + 3) / 4} min wait"
  grill = model.grill
  expect figure(tab, "Meat left")
    == "{(stack.grams() - grill.sold - grill.dripped).with_commas()} g"

  // Each tier is drawn as wide as its layers. Meat is never as dark as the burner's plate.
  for tier in [1, 4, 7] {
    (edge, y) = (244.0 - 12.0 * F64(grill.tiers[tier].layers.size), 361.0 - 31.0 * F64(tier))
    expect color(tab, edge + 17.0, y).g > 50 and color(tab, edge - 7.0, y).g < 40
  }
}
