// One game in several tabs.
import test_tabs { BrowserTab, css, wait }

import ./helpers {
  alerts, buy, click_start_over, close_early, coupon_switch, coupons, day_four, day_one,
  first_coupon_at_nine_dollars, fourth_morning, game_with, new_game, open_stand, refusal,
  reload_with_forged_cash, saved_game, saved_text, shows_refusal, top_bar, wrap_cone,
}

with test_tabs

test "two tabs share one game, and only the one that was used last runs it" {
  (first, second) = (new_game(), new_game())
  open_stand(first)
  wait(2s)
  expect first.is_visible("Pause") and second.is_visible("Resume") and second.is_visible("6:06 pm")
  second.click("4×")
  wait(1s)
  expect first.is_visible("Resume") and second.is_visible("Pause") and first.is_visible("6:18 pm")
}

test "Resume takes the night over from another window that's running it" {
  set_time_limit(120s)
  (first, second) = (new_game(), new_game())
  open_stand(first)
  wait(500ms)
  second.click("Resume")
  wait(1s)
  expect first.is_visible("Resume") and second.is_visible("Pause")
}

test "whatever their speeds, the night runs in just the window that was last told to run it" {
  set_time_limit(180s)
  tabs = [new_game(), new_game()]
  open_stand(tabs[1])

  // Each speed takes over from each, at a different point between two saves.
  for turn, speed in [1, 2, 2, 4, 4, 1, 4, 2, 1] {
    (used, other) = (tabs[turn % 2], tabs[1 - turn % 2])
    used.click("{speed}×")
    for _ in 0..=turn % 3 {
      wait(250ms)
      expect used.is_visible("Pause") and other.is_visible("Resume")
    }
  }
}

test "two tabs share the coupons' switch and the ten coupons" {
  set_time_limit(120s)
  first = first_coupon_at_nine_dollars()
  second = new_game()
  expect coupons(second) == (true, "9 left")
  second.click(coupon_switch)
  wait(1s)
  for tab in [first, second] { expect coupons(tab) == (false, "9 left") }
}

test "a night that two tabs both close is paid for once" {
  (first, second) = (new_game(), new_game())
  wrap_cone(first, "Chicken", 1)
  open_stand(first)
  for button in ["Close early", "Close now"] {
    for tab in [first, second] { tab.click(button) }
  }

  for tab in [first, second] { expect tab.texts(css(".cash b")) == ["$172.80"] }
}

test "a night that two tabs both close is rated once" {
  set_time_limit(120s)
  first = game_with([])
  second = new_game()
  open_stand(first)
  for button in ["Close early", "Close now"] {
    for tab in [first, second] { tab.click(button) }
  }

  for tab in [first, second] {
    expect tab.texts(css(".star-change")) == ["3 to 2", "3 to 2", "3 to 2"]
  }
}

test "a yes to closing one night doesn't close the next, which another tab has opened" {
  set_time_limit(120s)
  (first, second) = (new_game(), new_game())
  wrap_cone(first, "Chicken", 1)
  open_stand(first)
  first.click("Close early")
  close_early(second)
  second.click("Next morning")
  wait(1s)
  open_stand(second)
  first.click("Close now")
  for tab in [first, second] { expect tab.texts(css(".cash b")) == ["$165.60"] }
}

test "starting over in one tab starts both over, and with none open a damaged save is refused" {
  set_time_limit(120s)
  tabs = [fourth_morning(), new_game()]
  used = tabs[each(1, 0)]
  click_start_over(used)
  wait(1s)
  for tab in tabs { expect top_bar(tab) == day_one and alerts(tab).is_empty() }
  cut: Text = saved_text(used)[..40]
  for tab in tabs { tab.close() }
  third = saved_game(cut)
  wait(1s)
  expect top_bar(third) == day_one and shows_refusal(third)
  expect third.stored(:local, "game.unread") == cut
}

test "the notice of a refused save stays in its own tab, while another plays the new game" {
  set_time_limit(120s)
  first = new_game()
  reload_with_forged_cash(first)
  second = new_game()
  open_stand(second)
  wait(1s)
  expect first.is_visible("Resume") and shows_refusal(first) and not shows_refusal(second)
}

test "a second tab doesn't wipe out an open game whose save was cut short" {
  set_time_limit(120s)
  first = fourth_morning()
  first.store(:local, "game", saved_text(first)[..40], is_heard: each(true, false))
  second = new_game()
  wait(1s)
  for tab in [first, second] { expect top_bar(tab) == day_four and alerts(tab).is_empty() }
  for tab in [first, second] { tab.reload() }
  for tab in [first, second] { expect top_bar(tab) == day_four and alerts(tab).is_empty() }
}

test "a second tab doesn't wipe out a paused night whose save was cut short" {
  set_time_limit(120s)
  first = fourth_morning()
  open_stand(first)
  wait(2s)
  first.click("Pause")
  before = top_bar(first)
  first.store(:local, "game", saved_text(first)[..40], is_heard: each(true, false))
  second = new_game()
  wait(1s)
  for tab in [first, second] {
    expect tab.is_visible("6:06 pm") and top_bar(tab) == before and alerts(tab).is_empty()
  }
}

type Stage = untouched | stacked | running | closed | next_morning

fn game_at(stage: Stage) -> BrowserTab {
  tab = new_game()
  if stage != :untouched { tab.click("Peel a layer") }
  if stage is :running | :closed | :next_morning { open_stand(tab) }
  if stage is :closed | :next_morning { close_early(tab) }
  if stage == :next_morning { tab.click("Next morning") }
  tab
}

fn game_shown(tab: BrowserTab) -> List<Text> { tab.texts(css(".top-bar p, h2, dd")) }

test "whatever became of the save, opening a tab shows the open game and never changes it" {
  set_time_limit(180s)
  stage = Stage.all[each(0..Stage.all.size)]
  first = game_at(stage)

  // Without frames, a running night stays at the same minute.
  first.hide()
  (shown, text) = (game_shown(first), saved_text(first))
  damages: List<Text?> = [text[..40], text.replace(`"cash":`, `"cash":1`), "null", none]
  for damaged in damages {
    for is_heard in [true, false] {
      first.store(:local, "game", damaged, is_heard: is_heard)
      second = new_game()
      wait(1s)
      for tab in [first, second] { expect game_shown(tab) == shown and alerts(tab).is_empty() }

      // Two new games look alike, but a save begins with its seed.
      expect saved_text(first).starts_with(text[..40])
      second.reload()
      expect game_shown(second) == shown and first.is_visible("Pause") == (stage == :running)
      second.close()
    }
  }
}

const replacement = "The game that was open here has been replaced by another tab's."

// No test can put a tab to sleep. So the tab that finds the save damaged has a browser of its own,
// and the test carries each one's save to the other.
// A tab hears of a save as it wakes, or else has to look for itself.
fn wake(tab: BrowserTab, saved: Str, is_heard: Bool) {
  tab.hide()
  tab.store(:local, "game", saved, is_heard: is_heard)
  tab.show()
}

test "a tab that wakes gets its game back if no night has been opened in the new one" {
  set_time_limit(120s)
  (sleeper, other) = (fourth_morning(), saved_game("junk", browser: "apart"))
  was_touched = each(false, true)
  if was_touched { other.click("Raise the price") }
  wake(sleeper, saved_text(other), each(true, false))
  other.store(:local, "game", saved_text(sleeper))
  expect top_bar(sleeper) == day_four and top_bar(other) == day_four and alerts(sleeper).is_empty()
  expect alerts(other) == if was_touched { [replacement] } else { [] }
}

test "a purchase in the new game doesn't save it from a tab that wakes, but the player is told" {
  set_time_limit(120s)
  (sleeper, other) = (fourth_morning(), saved_game("junk", browser: "apart"))
  buy(other, ["Sharp knife"])
  expect alerts(other) == [refusal] and other.is_visible("Yours: Sharp knife.")
  wake(sleeper, saved_text(other), true)
  other.store(:local, "game", saved_text(sleeper))
  expect top_bar(other) == day_four and other.is_enabled("Buy Sharp knife for $90")
  expect alerts(other) == [replacement]
}

test "after a night is opened in the new game, or it's started over, a tab that wakes says so" {
  set_time_limit(120s)
  sleeper = if each(true, false) { fourth_morning() } else { game_at(:stacked) }

  other = saved_game("junk", browser: "apart")
  is_opened = each(true, false)
  if is_opened { open_stand(other) } else { click_start_over(other) }

  wake(sleeper, saved_text(other), is_opened)
  expect game_shown(sleeper) == game_shown(other) and alerts(sleeper) == [replacement]
  sleeper.click("OK")
  expect alerts(sleeper).is_empty()
}

test "a tab whose saves are failing doesn't go back to an older one when it wakes" {
  tab = fourth_morning()
  tab.set_storage_full(true)
  open_stand(tab)
  tab.hide()
  tab.show()
  expect tab.is_visible("Pause")
}
