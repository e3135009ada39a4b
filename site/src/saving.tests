import test_tabs { BrowserTab, css, role, wait }

import ./helpers { close_early, figure, game_with, new_game, open_stand }

with test_tabs

test "a reload keeps the morning's stack and price" {
  tab = new_game()
  tab.click("Start bare")
  tab.click("Wrap a layer")
  tab.click("Raise the price")
  tab.reload()
  expect figure(tab, "Weight") == "360 g" and tab.texts(css(".price b")) == ["$9.00"]
}

test "a reload pauses the night, and neither refunds the meat nor charges the bills twice" {
  tab = new_game()
  open_stand(tab)
  wait(2s)
  (cash, figures) = (tab.texts(css(".cash b")), tab.texts(css("dd")))
  tab.reload()
  wait(1s)
  expect tab.is_visible("6:06 pm") and tab.is_visible("Resume")
  expect (tab.texts(css(".cash b")), tab.texts(css("dd"))) == (cash, figures)

  close_early(tab)
  report = tab.screen()
  tab.reload()
  expect tab.screen() == report
}

test "a reload loses under three minutes, and nothing from before a pause or a burner's turn" {
  tab = new_game()
  open_stand(tab)
  wait(1750ms)
  expect tab.is_visible("6:05 pm")
  tab.reload()
  expect tab.is_visible("6:03 pm")

  tab.click("Resume")
  wait(750ms)
  tab.click("Pause")
  paused_at = tab.texts(css(".clock h2"))
  tab.reload()
  expect paused_at != ["6:03 pm"] and tab.texts(css(".clock h2")) == paused_at

  tab.click("Top burner high")
  tab.reload()
  expect tab.attribute("Top burner high", "aria-pressed") == "true"
}

test "a night that two tabs both close is paid for once" {
  (first, second) = (new_game(), new_game())
  first.click("Start bare")
  first.click("Wrap a layer")
  open_stand(first)
  for button in ["Close early", "Close now"] {
    for tab in [first, second] { tab.click(button) }
  }

  for tab in [first, second] { expect tab.texts(css(".cash b")) == ["$172.80"] }
}

test "a yes to closing one night doesn't close the next, which another tab has opened" {
  set_time_limit(120s)
  (first, second) = (new_game(), new_game())
  first.click("Start bare")
  first.click("Wrap a layer")
  open_stand(first)
  first.click("Close early")
  close_early(second)
  second.click("Next morning")
  wait(1s)
  open_stand(second)
  first.click("Close now")
  for tab in [first, second] { expect tab.texts(css(".cash b")) == ["$165.60"] }
}

test "two tabs share one game, and only the one that was used last runs it" {
  (first, second) = (new_game(), new_game())
  open_stand(first)
  wait(2s)
  expect first.is_visible("Pause") and second.is_visible("Resume") and second.is_visible("6:06 pm")
  second.click("4×")
  wait(1s)
  expect first.is_visible("Resume") and second.is_visible("Pause") and first.is_visible("6:18 pm")
}

test "Resume takes the night over from another window that's running it" {
  set_time_limit(120s)
  (first, second) = (new_game(), new_game())
  open_stand(first)
  wait(500ms)
  second.click("Resume")
  wait(1s)
  expect first.is_visible("Resume") and second.is_visible("Pause")
}

test "whatever their speeds, the night runs in just the window that was last told to run it" {
  set_time_limit(180s)
  tabs = [new_game(), new_game()]
  open_stand(tabs[1])

  // Each speed takes over from each, at a different point between two saves.
  for turn, speed in [1, 2, 2, 4, 4, 1, 4, 2, 1] {
    (used, other) = (tabs[turn % 2], tabs[1 - turn % 2])
    used.click("{speed}×")
    for _ in 0..=turn % 3 {
      wait(250ms)
      expect used.is_visible("Pause") and other.is_visible("Resume")
    }
  }
}

test "a save that can't be read, or whose books don't add up, starts a new game" {
  tab = new_game()
  tab.click("Start bare")
  text = tab.stored(:local, "game") else panic("nothing was saved")
  for at, damaged in [text[..40], text.replace(`"cash":20000`, `"cash":99999`)] {
    tab.store(:local, "game", damaged, is_heard: false)
    tab.reload()
    expect tab.texts(css(".cash b")) == ["$200.00"] and figure(tab, "Weight") == "6,800 g"
    expect tab.stored(:local, ["game.unread", "game.unread.2"][at]) == damaged
  }
}

const refusal = "Your saved game couldn't be read, so a new one has started."

fn has_notice(tab: BrowserTab) -> Bool { tab.texts(role(:alert)).has(refusal) }

test "a refused save is announced until OK is pressed, and play goes on meanwhile" {
  tab = game_with([40_000, 40_000, 40_000])
  text = tab.stored(:local, "game") else panic("nothing was saved")
  tab.store(:local, "game", text[..40], is_heard: false)
  tab.reload()
  expect tab.texts(css(".top-bar p")) == ["Day 1 · Monday", "Cash box $200.00"]
  expect has_notice(tab) and tab.stored(:local, "game.unread") == text[..40]
  tab.click("Wrap a layer")
  wait(10s)
  expect figure(tab, "Weight") == "8,460 g" and has_notice(tab)
  tab.click("OK")
  expect not has_notice(tab)
  tab.reload()
  expect not has_notice(tab)
}

test "the game goes on if it can't be saved, and says so" {
  tab = new_game()
  tab.set_storage_full(true)
  open_stand(tab)
  wait(2s)
  expect tab.is_visible("This browser isn't saving your game.") and tab.is_visible("6:06 pm")
}
