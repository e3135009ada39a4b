import test_tabs { css, role, wait }

import ./helpers { close_early, figure, game_with, new_game, open_stand, point, stage }

with test_tabs

test "a new game can be played with the pointer resting where the old one's second spit was" {
  tab = game_with([25_000])
  tab.click(role(:tab, "Shop (3)"))
  tab.click("Buy Second spit for $350")
  open_stand(tab)
  close_early(tab)
  point(tab, 400.0, 118.0)
  tab.press_in("Start over", "enter")
  tab.press_in(css("button", showing: "and open"), "enter")
  wait(2s)
  expect tab.texts(css(".clock h2")) == ["6:06 pm"]
}

test "the browser's own shortcuts, such as Alt+Left for Back, leave the cone alone" {
  tab = new_game()
  for key in ["left", "right"] {
    for modifier in ["alt", "ctrl", "meta"] {
      tab.press_in(stage(), "{modifier}+{key}")
      expect figure(tab, "Weight") == "6,800 g"
    }
  }
}
