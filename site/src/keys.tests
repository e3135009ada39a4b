import test_tabs { css, wait }

import ./helpers { coupon_switch, first_morning, new_game, open_stand }

with test_tabs

test "keys set the price and the burners, and pause the night" {
  tab = new_game()
  open_stand(tab)
  for key in ["w", "w", "s", "p"] { tab.press(key) }
  wait(1s)
  expect tab.texts(css(".price b")) == ["$9.00"] and tab.is_visible("6:00 pm")
  for key, name in ["Off", "Low", "Med", "High"] {
    tab.press("{key}")
    expect tab.texts(css(".knob [aria-pressed=true]")) == List<Text>.filled(4, name)
  }
}

test "in the morning, keys set the price, but neither the burners nor the pause" {
  tab = first_morning()
  for key in ["w", "w", "s", "0", "p"] { tab.press(key) }
  open_stand(tab)
  expect tab.texts(css(".price b")) == ["$9.00"]
  expect tab.texts(css(".knob [aria-pressed=true]")) == List<Text>.filled(4, "Med")
  wait(2s)
  expect tab.is_visible("6:06 pm")
}

test "the keys still work after the coupons' switch has been pressed" {
  set_time_limit(120s)
  tab = new_game()
  open_stand(tab)
  tab.click(coupon_switch)
  for key in ["w", "p", "space"] { tab.press(key) }
  expect tab.texts(css(".price b")) == ["$9.00"] and tab.is_visible("Resume")
  expect not tab.is_checked(coupon_switch)
}
