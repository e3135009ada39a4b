import test_tabs { BrowserTab, css, wait }

import ../rules/helpers as rule_helpers { count_missed, first_street, play, set_burners }
import ../helpers {
  buy_both_corners, buy_second_spit, choose_meat, clock, close_early, color, drag, figure,
  game_with, hex, new_game, open_at, open_before_tips, open_stand, saved_game, stage, swipe, tray,
}
import ../rules/night { Night }
import ../rules/stack { house_cone }
import ../rules/street { Street }
import ../rules/units { dollars }

with test_tabs

test "the clock runs at three minutes a second, and can be paused or sped up" {
  tab = new_game()
  open_stand(tab)
  wait(2s)
  tab.click("Pause")
  wait(3s)
  expect clock(tab) == "6:06 pm"
  tab.click("4×")
  wait(2s)
  expect clock(tab) == "6:30 pm"
}

test "the price stops at each end of its range" {
  tab = new_game()
  tab.click("Raise the price")
  open_stand(tab)
  expect tab.texts(css(".price b")) == ["$9.00"]
  tab.type("Price of a kebab", "300")
  tab.click("Lower the price")
  expect tab.texts(css(".price b")) == ["$3.00"]
  tab.type("Price of a kebab", "1600")
  tab.click("Raise the price")
  expect tab.texts(css(".price b")) == ["$16.00"]
}

test "a night's last price and speed don't carry over to the next" {
  tab = game_with([20_000])
  open_stand(tab)
  tab.type("Price of a kebab", "300")
  tab.click("4×")
  close_early(tab)
  tab.click("Next morning")
  wait(1s)
  open_stand(tab)
  wait(1s)
  expect tab.texts(css(".price b")) == ["$8.50"] and clock(tab) == "6:03 pm"
}

test "deciding to stay open leaves a paused night paused" {
  tab = new_game()
  open_stand(tab)
  for button in ["Pause", "Close early", "Stay open"] { tab.click(button) }
  wait(1s)
  expect clock(tab) == "6:00 pm" and tab.is_visible("Resume")
}

// A row of pixels through the price on the board, and one through the wait.
fn board(tab: BrowserTab) -> List<List<Text>> {
  [139.0, 169.0].map(y => List.filled_by(12, step => hex(color(tab, 500.0 + 3.0 * F64(step), y))))
}

test "the board that people read follows the price and the wait" {
  set_time_limit(120s)
  tab = new_game()
  open_stand(tab)
  tab.click("Pause")
  usual = board(tab)
  tab.type("Price of a kebab", "1600")
  dear = board(tab)
  tab.click("All burners off")
  cold = board(tab)
  expect dear[0] != usual[0] and dear[1] == usual[1]
  expect cold[0] == dear[0] and cold[1] != dear[1]
}

test "each knob works its own burner, and the gauges show how the tiers are doing" {
  tab = new_game()
  open_at(tab, 1600)
  tab.click("All burners off")
  expect figure(tab, "The outside cooks") == "0 an hour" and figure(tab, "0 in line") == "no orders"
  expect figure(tab, "The outside is") == "100% chicken" and figure(tab, "Meat left") == "6,800 g"
  expect tab.texts(css(".burners span")) == ["Top", "Middle", "Bottom"]
  tab.click("Top burner high")
  tab.click("Middle burner medium")
  tab.click("4×")
  wait(2750ms)
  tab.click("Pause")
  expect [118.5, 242.5, 366.5].map(y => hex(color(tab, 100.0, y + 2.0)))
    == ["ff4b33", "8fdc8a", "24140f"]
}

test "with two spits, each column of burners has its side's name over it" {
  tab = game_with([100_000])
  buy_second_spit(tab)
  open_stand(tab)
  for side in ["Left", "Right"] {
    heading = tab.bounding_box(css(".burners span", text: side))
    first = tab.bounding_box("Top {side.lower_ascii()} burner off")
    last = tab.bounding_box("Top {side.lower_ascii()} burner high")
    expect first.x < heading.x + heading.width / 2.0 < last.x and heading.y < first.y
  }
}

test "a phone shows the whole cone and the warning of burning at once, and no control moves" {
  set_time_limit(120s)
  (width, height) = each((390, 800), (360, 640), (320, 568), (800, 390))
  tab = new_game()
  tab.resize(width, height)
  open_at(tab, 1600)
  tab.press("3")
  tab.scroll_by(css(".forecast"), 0.0, -2000.0)
  wait(500ms)
  expect clock(tab) == "6:01 pm"
  (controls, warning) = (css("button, input, canvas"), css("p", showing: "It's about to burn!"))
  places = tab.bounding_boxes(controls)
  wait(9500ms)
  expect clock(tab) == "6:30 pm" and tab.bounding_boxes(controls) == places

  // The cone and the tray end 424 units down the scene.
  (scene, shown) = (tab.bounding_box(stage()), tab.bounding_box(warning))
  expect scene.y >= 0.0 and scene.y + scene.height <= F64(height)
  expect shown.y + shown.height <= F64(height) and shown.y >= scene.y + scene.height * 424.0 / 560.0
  tab.press("1")
  expect tab.count(warning) == 0 and tab.bounding_boxes(controls) == places
}

test "a swipe shaves just the tiers that are cooked, and nothing while the game is paused" {
  tab = new_game()
  open_at(tab, 1600)
  tab.click("Top burner high")
  swipe(tab)
  expect figure(tab, "Shaved, in the tray") == "0 g"

  // After 18 minutes, only the three tiers on the high flame are ready.
  tab.click("4×")
  wait(1500ms)
  swipe(tab)
  expect figure(tab, "Shaved, in the tray") == "180 g"
  tab.click("Pause")
  swipe(tab)
  expect figure(tab, "Shaved, in the tray") == "180 g"
  tab.click("Resume")
  tab.press_in(stage(), "left")
  expect figure(tab, "Shaved, in the tray") == "240 g"
}

// The top three tiers have chicken, lamb and lamb on the outside, and are shaved once each.
fn shave_a_mix() -> BrowserTab {
  tab = new_game()
  choose_meat(tab, "Lamb")
  for key in ["down", "down", "right", "down", "right"] { tab.press_in(stage(), key) }
  open_at(tab, 1600)
  tab.click("Top burner high")
  tab.click("4×")
  wait(1750ms)
  swipe(tab)
  tab.click("Pause")
  tab
}

test "the panel gives the tray's grams of each meat, which a reload keeps" {
  tab = shave_a_mix()
  expect tray(tab) == ["Chicken 60 g", "Beef 0 g", "Lamb 120 g"]
  tab.reload()
  expect tray(tab) == ["Chicken 60 g", "Beef 0 g", "Lamb 120 g"]
}

test "the picture of the tray has pale chicken at the left, and twice as much pink lamb" {
  set_time_limit(120s)
  tab = shave_a_mix()
  colors = [206.0, 220.0, 240.0, 262.0, 284.0].map(x => color(tab, x, 402.0))
  expect colors.all(it => it.r > 190)
  expect colors.map(it => it.g > 150) == [true, true, false, false, false]
}

test "a knife that's held down doesn't cut again as it moves sideways" {
  tab = new_game()
  open_at(tab, 1600)
  tab.click("Top burner high")
  tab.click("4×")
  wait(1500ms)
  drag(tab, [(300.0, 118.0), (340.0, 118.0)])
  expect figure(tab, "Shaved, in the tray") == "60 g"
}

test "those who give up are counted with those who wouldn't wait" {
  set_time_limit(120s)
  var model = Night(first_street(), :old, house_cone(1, 10_000, 99), 300)
  play(edit model, 96)
  set_burners(edit model, :off)
  play(edit model, 144)
  tab = game_with([])
  open_at(tab, 300)
  tab.click("4×")
  wait(2s)
  tab.click("All burners off")
  wait(3s)
  expect model.served() == 2
    and count_missed(model, :gave_up) > 0
    and count_missed(model, :too_slow) > 0
  expect tab.texts(css(".tally dd")) == ["2", "0", "{model.visits.size - 2}"]
}

test "in the office rush, the page shows the same night as the rules give without it" {
  set_time_limit(120s)
  stack = house_cone(1, 10_000, 99)
  var model = Night(Street { seed: 1, day: 2, corner: :alley }, :old, stack, 700)
  play(edit model, 384)
  tab = game_with([0])
  open_stand(tab)
  tab.type("Price of a kebab", "700")
  tab.click("4×")
  wait(8s)
  tab.click("Pause")

  tally = [model.served(), count_missed(model, :too_dear), count_missed(model, :too_slow)]
  expect Set.of(tally).size == 3 and tab.texts(css(".tally dd")) == tally.map(count => "{count}")
  expect model.tips() > 0
  expect tab.texts(css(".cash b")) == [dollars(20_000 - 9300 + 700 * model.served() + model.tips())]
  ticks = model.quoted_wait() else panic("the stand should be taking orders")
  expect model.line.size > 0
  expect figure(tab, "{model.line.size} in line") == "{(ticks + 3) / 4} min wait"
  grill = model.grill
  expect figure(tab, "Meat left")
    == "{(stack.grams() - grill.sold - grill.dripped).with_commas()} g"

  // Each tier is drawn as wide as its layers. Meat is never as dark as the burner's plate.
  for tier in [1, 4, 7] {
    (edge, y) = (244.0 - 12.0 * F64(grill.tiers[tier].layers.size), 361.0 - 31.0 * F64(tier))
    expect color(tab, edge + 17.0, y).g > 50 and color(tab, edge - 7.0, y).g < 40
  }
}

test "nothing covers the tray's label in a Saturday rush at the arena" {
  set_time_limit(180s)
  tab = game_with([100_000, 100_000, 0, 0, 0])
  buy_both_corners(tab)
  open_stand(tab)
  tab.click("All burners low")
  tab.click("4×")
  wait(26s)
  expect clock(tab) == "11:12 pm"

  // This row of the label is just above its letters.
  scale = tab.bounding_box(stage()).height / 560.0
  for _ in 0..6 {
    wait(250ms)
    for x in 218..=278 by 5 {
      expect hex(tab.color_at(stage(), F64(x) * scale, 407.0 * scale)) == "dde2e6"
    }
  }
}

test "the scene tags a regular who tips, and not a concertgoer who gets the same beef" {
  (crowd, is_tagged) = each(("regulars", true), ("concert", false))
  tab = saved_game(
    open_before_tips.replace(`1132,"crowd":"regulars"`, `1132,"crowd":"` + "{crowd}\"")
  )
  tab.click("Resume")
  wait(250ms)
  tab.click("Pause")
  expect figure(tab, "Served") == "14"

  // This is just above the tag's letters, on someone who has stepped away from the hatch.
  expect (hex(color(tab, 520.0, 493.0)) == "ffd23f") == is_tagged
}
