import test_tabs { css, wait }

import ./helpers { close_early, figure, new_game, open_stand }

with test_tabs

test "a reload keeps the morning's stack and price" {
  tab = new_game()
  tab.click("Start bare")
  tab.click("Wrap a layer")
  tab.click("Raise the price")
  tab.reload()
  expect figure(tab, "Weight") == "360 g" and tab.texts(css(".price b")) == ["$9.00"]
}

test "a reload pauses the night, and neither refunds the meat nor charges the bills twice" {
  tab = new_game()
  open_stand(tab)
  wait(2s)
  (cash, figures) = (tab.texts(css(".cash b")), tab.texts(css("dd")))
  tab.reload()
  wait(1s)
  expect tab.is_visible("6:06 pm") and tab.is_visible("Resume")
  expect (tab.texts(css(".cash b")), tab.texts(css("dd"))) == (cash, figures)

  close_early(tab)
  report = tab.screen()
  tab.reload()
  expect tab.screen() == report
}

test "two tabs share one game, and only the one that was used last runs it" {
  (first, second) = (new_game(), new_game())
  open_stand(first)
  wait(2s)
  expect first.is_visible("Pause") and second.is_visible("Resume") and second.is_visible("6:06 pm")
  second.click("4×")
  wait(1s)
  expect first.is_visible("Resume") and second.is_visible("Pause") and first.is_visible("6:18 pm")
}

test "a save that can't be read, or whose books don't add up, starts a new game" {
  tab = new_game()
  tab.click("Start bare")
  text = tab.stored(:local, "game") else panic("nothing was saved")
  for damaged in [text[..40], text.replace(`"cash":20000`, `"cash":99999`)] {
    tab.store(:local, "game", damaged, is_heard: false)
    tab.reload()
    expect tab.texts(css(".cash b")) == ["$200.00"] and figure(tab, "Weight") == "6,800 g"
  }
}

test "the game goes on if it can't be saved, and says so" {
  tab = new_game()
  tab.set_storage_full(true)
  open_stand(tab)
  wait(2s)
  expect tab.is_visible("This browser isn't saving your game.") and tab.is_visible("6:06 pm")
}
