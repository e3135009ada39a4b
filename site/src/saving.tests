import test_tabs { css, role, wait }

import ./helpers {
  before_coupons, click_start_over, close_early, closed_before_tips, coupon_switch, coupons,
  day_four, day_one, figure, figures, fourth_morning, new_game, open_before_tips, open_stand,
  reload_on, reload_with_forged_cash, saved_game, saved_text, shows_refusal, spoken_stars, top_bar,
  tray, wrap_cone,
}

with test_tabs

test "a reload keeps the morning's stack and price" {
  tab = new_game()
  wrap_cone(tab, "Chicken", 1)
  tab.click("Raise the price")
  tab.reload()
  expect figure(tab, "Weight") == "360 g" and tab.texts(css(".price b")) == ["$9.00"]
}

test "a reload pauses the night, and neither refunds the meat nor charges the bills twice" {
  tab = new_game()
  open_stand(tab)
  wait(2s)
  (cash, figures) = (tab.texts(css(".cash b")), tab.texts(css("dd")))
  tab.reload()
  wait(1s)
  expect tab.is_visible("6:06 pm") and tab.is_visible("Resume")
  expect (tab.texts(css(".cash b")), tab.texts(css("dd"))) == (cash, figures)

  close_early(tab)
  report = tab.screen()
  tab.reload()
  expect tab.screen() == report
}

test "a reload loses under three minutes, and nothing from before a pause or a burner's turn" {
  tab = new_game()
  open_stand(tab)
  wait(1750ms)
  expect tab.is_visible("6:05 pm")
  tab.reload()
  expect tab.is_visible("6:03 pm")

  tab.click("Resume")
  wait(750ms)
  tab.click("Pause")
  paused_at = tab.texts(css(".clock h2"))
  tab.reload()
  expect paused_at != ["6:03 pm"] and tab.texts(css(".clock h2")) == paused_at

  tab.click("Top burner high")
  tab.reload()
  expect tab.attribute("Top burner high", "aria-pressed") == "true"
}

test "a save that can't be read, or whose books don't add up, starts a new game" {
  tab = new_game()
  tab.click("Start bare")
  text = saved_text(tab)
  for at, damaged in [text[..40], text.replace(`"cash":20000`, `"cash":99999`)] {
    reload_on(tab, damaged)
    expect tab.texts(css(".cash b")) == ["$200.00"] and figure(tab, "Weight") == "6,800 g"
    expect tab.stored(:local, ["game.unread", "game.unread.2"][at]) == damaged
  }
}

test "a refused save is announced until OK is pressed, and play goes on meanwhile" {
  tab = fourth_morning()
  text = saved_text(tab)
  reload_on(tab, text[..40])
  expect top_bar(tab) == day_one
  expect shows_refusal(tab) and tab.stored(:local, "game.unread") == text[..40]
  tab.click("Wrap a layer")
  wait(10s)
  expect figure(tab, "Weight") == "8,460 g" and shows_refusal(tab)
  tab.click("OK")
  expect not shows_refusal(tab)
  tab.reload()
  expect not shows_refusal(tab)
}

test "whatever was saved, the page opens with a notice just if it has replaced the game" {
  set_time_limit(180s)
  tab = fourth_morning()
  open_stand(tab)
  text = saved_text(tab)
  good: List<Text> = [text, " {text}\n", text.replace(`"career":`, `"newer":1,"career":`)]
  damaged: List<Text> = [
    text[..text.size - 1],
    text + "x",
    text.replace(`"cash":140000`, `"cash":99999`),
    text.replace(`"burnt":0`, `"burnt":1`),
    text.replace(`["medium",`, "["),
    text.replace("lamb", "goat"),
    text.replace(`"profit":40000`, `"profit":` + "{Int.max_value()}"),
    "",
    "null",
    "0",
    "[]",
    `{}`,
  ]
  for saved in good + damaged {
    reload_on(tab, saved)
    is_replaced = tab.texts(css(".day")) != ["Day 4 · Thursday"]
    expect is_replaced == damaged.has(saved) and shows_refusal(tab) == is_replaced
  }
}

test "no save is said to be refused on a first visit, after a good save loads, or after starting over" {
  set_time_limit(120s)
  tab = new_game()
  expect not shows_refusal(tab)
  reload_with_forged_cash(tab)
  expect shows_refusal(tab)
  if each(true, false) {
    tab.reload()
    expect not shows_refusal(tab)
  }

  click_start_over(tab)
  expect not shows_refusal(tab)
}

test "a game that's open when its save is damaged goes on with no notice" {
  tab = fourth_morning()
  tab.store(:local, "game", "junk")
  expect top_bar(tab) == day_four and not shows_refusal(tab)
  tab.click("Raise the price")
  tab.reload()
  expect top_bar(tab) == day_four and not shows_refusal(tab)
}

test "the game goes on if it can't be saved, and says so" {
  tab = new_game()
  tab.set_storage_full(true)
  open_stand(tab)
  wait(2s)
  expect tab.is_visible("This browser isn't saving your game.") and tab.is_visible("6:06 pm")
}

test "a night from before tips opens with a tray of beef, and only those served since then tip" {
  tab = saved_game(open_before_tips)
  expect not shows_refusal(tab) and tab.texts(css(".cash b")) == ["$120.32"]
  expect tray(tab) == ["Chicken 0 g", "Beef 300 g", "Lamb 0 g"]
  tab.click("Resume")
  wait(250ms)
  tab.click("Pause")
  tab.reload()
  expect tab.texts(css(".cash b")) == ["$126.82"] and figure(tab, "Beef") == "180 g"
  close_early(tab)
  expect (figure(tab, "Takings"), figure(tab, "Tips")) == ("$84.00", "$0.50")
}

test "a night from before tips is rated from three stars, unless it had already closed" {
  is_closed = each(true, false)
  tab = saved_game(if is_closed { closed_before_tips } else { open_before_tips })
  if not is_closed { close_early(tab) }

  // Only one office worker is counted, since the rest found it too pricey.
  after = if is_closed { [3, 3, 3] } else { [3, 2, 2] }
  expect tab.texts(css(".star-change")) == after.map(stars => "3 to {stars}")
  expect figure(tab, "Tips") == "$0.00" and tab.texts(css(".cash b")) == ["$94.66"]
  tab.click("Next morning")
  expect spoken_stars(tab) == after.map(stars => "{stars} of 5 stars")
}

test "a night from before coupons opens with ten and the switch off, and its line pays as agreed" {
  set_time_limit(120s)
  tab = saved_game(before_coupons)
  expect tab.count(role(:alert)) == 0 and coupons(tab) == (false, "10 left")

  // With the switch on, a coupon goes to a newcomer, who isn't served in time.
  used = each(0, 1)
  if used == 1 { tab.click(coupon_switch) }
  tab.click("4×")
  wait(750ms)
  close_early(tab)
  expect figures(tab, ["Served", "Takings", "Coupons used"]) == ["13", "$110.50", "{used}"]
}
