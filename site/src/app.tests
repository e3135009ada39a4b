import test_tabs { css, wait }

import ./helpers { game_with, new_game, open_stand }

with test_tabs

test "a new owner starts on Monday with $200" {
  tab = new_game()
  expect tab.texts(css(".top-bar p")) == ["Day 1 · Monday", "Cash box $200.00"]
}

test "keys set the price and the burners, and pause the night" {
  tab = new_game()
  open_stand(tab)
  for key in ["w", "w", "s", "p"] { tab.press(key) }
  wait(1s)
  expect tab.texts(css(".price b")) == ["$9.00"] and tab.is_visible("6:00 pm")
  for key, name in ["Off", "Low", "Med", "High"] {
    tab.press("{key}")
    expect tab.texts(css(".knob [aria-pressed=true]")) == List<Text>.filled(4, name)
  }
}

test "a new game has to be confirmed, and can be started in the middle of a night" {
  tab = game_with([5000])
  open_stand(tab)
  tab.click("How to play")
  tab.click("New game")
  tab.click("Cancel")
  expect tab.texts(css(".day")) == ["Day 2 · Tuesday"]
  tab.click("New game")
  tab.click("Start over")
  wait(1s)
  expect tab.texts(css(".top-bar p")) == ["Day 1 · Monday", "Cash box $200.00"]
  expect tab.count(css("dialog")) == 0 and tab.is_visible("Stack tonight's cone")
}

test "muting is remembered" {
  tab = new_game()
  expect tab.attribute("Mute", "aria-pressed") == "false"
  tab.click("Mute")
  tab.reload()
  expect tab.attribute("Mute", "aria-pressed") == "true"
}
