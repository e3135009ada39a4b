import test_tabs { css, wait }

import ./helpers {
  buy_second_spit, close_early, figure, game_with, new_game, open_stand, point, stage,
}

with test_tabs

test "a new game can be played with the pointer resting where the old one's second spit was" {
  tab = game_with([25_000])
  buy_second_spit(tab)
  open_stand(tab)
  close_early(tab)
  point(tab, 400.0, 118.0)
  tab.press_in("Start over", "enter")
  tab.press_in(css("button", showing: "and open"), "enter")
  wait(2s)
  expect tab.texts(css(".clock h2")) == ["6:06 pm"]
}

test "the browser's own shortcuts, such as Alt+Left for Back, leave the cone alone" {
  tab = new_game()
  for key in ["left", "right"] {
    for modifier in ["alt", "ctrl", "meta"] {
      tab.press_in(stage(), "{modifier}+{key}")
      expect figure(tab, "Weight") == "6,800 g"
    }
  }
}
