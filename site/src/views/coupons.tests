import test_tabs { wait }

import ../helpers {
  close_early, coupon_switch, coupons, crowd_rows, figures, first_coupon_at_nine_dollars,
  first_morning, open_stand, wrap_cone,
}

with test_tabs

test "the coupons' switch works while paused, survives a reload, and is off again the next night" {
  set_time_limit(120s)
  tab = first_morning()
  expect not tab.is_visible(coupon_switch)
  open_stand(tab)
  tab.click("Pause")
  expect coupons(tab) == (false, "10 left")
  for is_on in [true, false, true] {
    tab.click(coupon_switch)
    tab.reload()
    expect coupons(tab) == (is_on, "10 left") and tab.is_visible("Resume")
  }

  tab.click("Raise the price")
  tab.click("4×")
  wait(3250ms)
  expect coupons(tab) == (true, "9 left")
  close_early(tab)
  tab.click("Next morning")
  wrap_cone(tab, "Chicken", 1)
  open_stand(tab)
  expect coupons(tab) == (false, "10 left")
}

test "a reload doesn't bring back a coupon that has just been used" {
  set_time_limit(120s)
  tab = first_coupon_at_nine_dollars()
  tab.reload()
  expect coupons(tab) == (true, "9 left")
}

test "the first coupon's holder pays $8 after the price goes up, or nothing if the stand closes" {
  set_time_limit(120s)
  is_served = each(true, false)
  tab = first_coupon_at_nine_dollars()
  tab.click("Pause")
  tab.type("Price of a kebab", "1200")
  tab.click(coupon_switch)
  if is_served {
    tab.click("Resume")
    wait(500ms)
  }

  // Four have paid $9 already.
  close_early(tab)
  expect figures(tab, ["Served", "Takings", "Coupons used"])
    == if is_served { ["5", "$44.00", "1"] } else { ["4", "$36.00", "1"] }
  expect crowd_rows(tab)[0]
    == "Office workers {if is_served { "5 5 0 0 45" } else { "4 4 0 0 46" }} 3 to 2"
}

test "a reload at 9 pm finds the coupons' switch on and no coupon left, and the night ends the same" {
  set_time_limit(180s)
  tab = first_morning()
  wrap_cone(tab, "Beef", 8)
  open_stand(tab)
  tab.click(coupon_switch)
  tab.click("4×")
  wait(15s)
  tab.reload()
  expect tab.is_visible("9:00 pm") and coupons(tab) == (true, "0 left")
  tab.click("4×")
  wait(22s)
  expect tab.is_visible("The meat ran out at 1:18 am.")
  expect figures(tab, ["Coupons used", "Served", "Takings", "Tips", "Profit"])
    == ["10", "47", "$389.50", "$7.00", "$219.96"]
}
