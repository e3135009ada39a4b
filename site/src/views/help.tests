import test_tabs { css, wait }

import ../helpers { game_with, new_game, open_stand, top_bar }

with test_tabs

test "How to play explains tips and stars" {
  tab = new_game()
  tab.click("How to play")
  for words in ["60 g of it, an office worker tips $1", "$3 for lamb", "above three adds $0.50"] {
    expect tab.has_text(css(".steps"), words)
  }
}

test "How to play explains coupons" {
  tab = new_game()
  tab.click("How to play")
  for words in ["Each night has 10, free", "too high by $1 or less gets $1 off"] {
    expect tab.has_text(css(".steps"), words)
  }
}

test "How to play says who counts as too late, and that a coupon can make someone too slow" {
  tab = new_game()
  tab.click("How to play")
  for sentence in [
    "If you close early or the meat runs out, anyone in line or yet to come counts as too late, whatever the price, which can cost you stars.",
    "Someone who'd get a coupon but won't wait uses none, and counts as too slow.",
  ] {
    expect tab.has_text(css(".steps"), sentence)
  }
}

test "a new game has to be confirmed, and can be started in the middle of a night" {
  tab = game_with([5000])
  open_stand(tab)
  tab.click("How to play")
  tab.click("New game")
  tab.click("Cancel")
  expect tab.texts(css(".day")) == ["Day 2 · Tuesday"]
  tab.click("New game")
  tab.click("Start over")
  wait(1s)
  expect top_bar(tab) == ["Day 1 · Monday", "Cash box $200.00"]
  expect tab.count(css("dialog")) == 0 and tab.is_visible("Stack tonight's cone")
}
