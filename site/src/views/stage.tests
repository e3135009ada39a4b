// What the scene draws, read back a pixel at a time.
import test_tabs { BrowserTab, wait }

import ../helpers {
  before_coupons, buy_both_corners, clock, color, figure, first_coupon_at_nine_dollars, game_with,
  hex, new_game, open_before_tips, open_stand, saved_game, shave_a_mix, stage,
}

with test_tabs

// A row of pixels through the price on the board, and one through the wait.
fn board(tab: BrowserTab) -> List<List<Text>> {
  [139.0, 169.0].map(y => List.filled_by(12, step => hex(color(tab, 500.0 + 3.0 * F64(step), y))))
}

test "the board that people read follows the price and the wait" {
  set_time_limit(120s)
  tab = new_game()
  open_stand(tab)
  tab.click("Pause")
  usual = board(tab)
  tab.type("Price of a kebab", "1600")
  dear = board(tab)
  tab.click("All burners off")
  cold = board(tab)
  expect dear[0] != usual[0] and dear[1] == usual[1]
  expect cold[0] == dear[0] and cold[1] != dear[1]
}

test "the picture of the tray has pale chicken at the left, and twice as much pink lamb" {
  set_time_limit(120s)
  tab = shave_a_mix()
  colors = [206.0, 220.0, 240.0, 262.0, 284.0].map(x => color(tab, x, 402.0))
  expect colors.all(it => it.r > 190)
  expect colors.map(it => it.g > 150) == [true, true, false, false, false]
}

test "nothing covers the tray's label in a Saturday rush at the arena" {
  set_time_limit(180s)
  tab = game_with([100_000, 100_000, 0, 0, 0])
  buy_both_corners(tab)
  open_stand(tab)
  tab.click("All burners low")
  tab.click("4×")
  wait(26s)
  expect clock(tab) == "11:12 pm"

  // This row of the label is just above its letters.
  scale = tab.bounding_box(stage()).height / 560.0
  for _ in 0..6 {
    wait(250ms)
    for x in 218..=278 by 5 {
      expect hex(tab.color_at(stage(), F64(x) * scale, 407.0 * scale)) == "dde2e6"
    }
  }
}

test "the scene tags a regular who tips, and not a concertgoer who gets the same beef" {
  (crowd, is_tagged) = each(("regulars", true), ("concert", false))
  tab = saved_game(
    open_before_tips.replace(`1132,"crowd":"regulars"`, `1132,"crowd":"` + "{crowd}\"")
  )
  tab.click("Resume")
  wait(250ms)
  tab.click("Pause")
  expect figure(tab, "Served") == "14"

  // This is just above the tag's letters, on someone who has stepped away from the hatch.
  expect (hex(color(tab, 520.0, 493.0)) == "ffd23f") == is_tagged
}

test "the scene shows a coupon on someone in line who used one, and not on those who didn't" {
  set_time_limit(120s)
  is_used = each(true, false)
  tab = if is_used { first_coupon_at_nine_dollars() } else { saved_game(before_coupons) }

  // A reload puts the line in its places. This is just left of the letters, on whoever is first.
  tab.reload()
  expect (hex(color(tab, 530.0, 528.0)) == "8ff0e4") == is_used
}
