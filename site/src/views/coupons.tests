import test_tabs { BrowserTab, css, role, wait }

import ../helpers {
  before_coupons, close_early, color, crowd_rows, figures, first_morning, hex, new_game, open_at,
  open_stand, saved_game, wrap_cone,
}

with test_tabs

const switch = "Hand out coupons"

// Whether the switch is on, and what's shown beside it.
fn coupons(tab: BrowserTab) -> (Bool, Text) {
  (tab.is_checked(switch), tab.texts(css(".coupons b"))[0])
}

test "the switch works while paused, survives a reload, and is off again the next night" {
  set_time_limit(120s)
  tab = first_morning()
  expect not tab.is_visible(switch)
  open_stand(tab)
  tab.click("Pause")
  expect coupons(tab) == (false, "10 left")
  for is_on in [true, false, true] {
    tab.click(switch)
    tab.reload()
    expect coupons(tab) == (is_on, "10 left") and tab.is_visible("Resume")
  }

  tab.click("Raise the price")
  tab.click("4×")
  wait(3250ms)
  expect coupons(tab) == (true, "9 left")
  close_early(tab)
  tab.click("Next morning")
  wrap_cone(tab, "Chicken", 1)
  open_stand(tab)
  expect coupons(tab) == (false, "10 left")
}

test "the keys still work after the switch has been pressed" {
  set_time_limit(120s)
  tab = new_game()
  open_stand(tab)
  tab.click(switch)
  for key in ["w", "p", "space"] { tab.press(key) }
  expect tab.texts(css(".price b")) == ["$9.00"] and tab.is_visible("Resume")
  expect not tab.is_checked(switch)
}

// Plays until an office worker has joined the line with the first coupon, just after 6:36 pm.
// That's between two of the saves that go by the clock.
fn first_coupon_at_nine_dollars() -> BrowserTab {
  tab = first_morning()
  open_at(tab, 900)
  tab.click(switch)
  tab.click("4×")
  wait(3s)
  expect coupons(tab) == (true, "10 left")
  tab.click("1×")
  wait(250ms)
  expect coupons(tab) == (true, "9 left")
  tab
}

test "a reload doesn't bring back a coupon that has just been used" {
  set_time_limit(120s)
  tab = first_coupon_at_nine_dollars()
  tab.reload()
  expect coupons(tab) == (true, "9 left")
}

test "the scene shows a coupon on someone in line who used one, and not on those who didn't" {
  set_time_limit(120s)
  is_used = each(true, false)
  tab = if is_used { first_coupon_at_nine_dollars() } else { saved_game(before_coupons) }

  // A reload puts the line in its places. This is just left of the letters, on whoever is first.
  tab.reload()
  expect (hex(color(tab, 530.0, 528.0)) == "8ff0e4") == is_used
}

test "two tabs share the switch and the ten coupons" {
  set_time_limit(120s)
  first = first_coupon_at_nine_dollars()
  second = new_game()
  expect coupons(second) == (true, "9 left")
  second.click(switch)
  wait(1s)
  for tab in [first, second] { expect coupons(tab) == (false, "9 left") }
}

test "a night from before coupons opens with ten and the switch off, and its line pays as agreed" {
  set_time_limit(120s)
  tab = saved_game(before_coupons)
  expect tab.count(role(:alert)) == 0 and coupons(tab) == (false, "10 left")

  // With the switch on, a coupon goes to a newcomer, who isn't served in time.
  used = each(0, 1)
  if used == 1 { tab.click(switch) }
  tab.click("4×")
  wait(750ms)
  close_early(tab)
  expect figures(tab, ["Served", "Takings", "Coupons used"]) == ["13", "$110.50", "{used}"]
}

test "the first coupon's holder pays $8 after the price goes up, or nothing if the stand closes" {
  set_time_limit(120s)
  is_served = each(true, false)
  tab = first_coupon_at_nine_dollars()
  tab.click("Pause")
  tab.type("Price of a kebab", "1200")
  tab.click(switch)
  if is_served {
    tab.click("Resume")
    wait(500ms)
  }

  // Four have paid $9 already.
  close_early(tab)
  expect figures(tab, ["Served", "Takings", "Coupons used"])
    == if is_served { ["5", "$44.00", "1"] } else { ["4", "$36.00", "1"] }
  expect crowd_rows(tab)[0]
    == "Office workers {if is_served { "5 5 0 0 45" } else { "4 4 0 0 46" }} 3 to 2"
}

test "a reload at 9 pm finds the switch on and no coupon left, and the night ends the same" {
  set_time_limit(180s)
  tab = first_morning()
  wrap_cone(tab, "Beef", 8)
  open_stand(tab)
  tab.click(switch)
  tab.click("4×")
  wait(15s)
  tab.reload()
  expect tab.is_visible("9:00 pm") and coupons(tab) == (true, "0 left")
  tab.click("4×")
  wait(22s)
  expect tab.is_visible("The meat ran out at 1:18 am.")
  expect figures(tab, ["Coupons used", "Served", "Takings", "Tips", "Profit"])
    == ["10", "47", "$389.50", "$7.00", "$219.96"]
}

test "the night's panel and the report fit a laptop with no scrolling, and a phone's width" {
  set_time_limit(120s)
  (width, height) = each((1366, 768), (390, 800), (320, 568))
  tab = saved_game(before_coupons)
  tab.resize(width, height)
  for is_closed in [false, true] {
    if is_closed { close_early(tab) }
    expect not tab.overflows_horizontally(css("html, .panel, .coupons, .headline"))
    lowest = tab.bounding_box(css(".panel > :has(+ .last)"))
    expect lowest.y + lowest.height <= tab.bounding_box(css(".last")).y
  }
}

test "How to play explains coupons" {
  tab = new_game()
  tab.click("How to play")
  for words in ["Each night has 10, free", "too high by $1 or less gets $1 off"] {
    expect tab.has_text(css(".steps"), words)
  }
}
