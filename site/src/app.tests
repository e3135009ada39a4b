import json
import test_tabs { css }

import ./helpers {
  figure, figures, game_with, new_game, number, play_to_closing, saved_game, top_bar,
}
import ./rules/snapshot { Snapshot }
import ./rules/units { dollars }

with test_tabs

test "a new owner starts on Monday with $200" {
  tab = new_game()
  expect top_bar(tab) == ["Day 1 · Monday", "Cash box $200.00"]
}

test "the README's first night goes as it says, whatever the seed" {
  set_time_limit(180s)
  tab = saved_game(json.encode(Snapshot.first_morning(each(0, 4321, 999_999))))
  expect figure(tab, "Weight") == "6,800 g" and tab.texts(css(".price b")) == ["$8.50"]
  tab.click("Bet $157.68 and open")
  expect tab.texts(css(".cash b")) == ["$42.32"]
  tab.press("1")
  play_to_closing(tab)
  expect figures(tab, ["Meat", "Rent", "Discarded, burnt"]) == ["−$157.68", "−$20.00", "0 g"]
  expect ["Sold", "Dripped away", "Discarded at closing"].sum(name => number(tab, name)) == 6800
  profit = number(tab, "Profit") * (if figure(tab, "Profit").starts_with("−") { -1 } else { 1 })
  tab.click("Next morning")
  expect top_bar(tab) == ["Day 2 · Tuesday", "Cash box {dollars(20_000 + profit)}"]
}

test "the cash box and a profit are marked as a loss just when they're below zero" {
  set_time_limit(120s)
  cash = each(-100_000, -1, 0, 1, 19_999, 20_000)
  profit = cash - 20_000
  tab = game_with([profit])
  tab.click("Books")
  for (place, cents) in [(".cash", cash), ("tbody", profit)] {
    marks = (tab.count(css("{place} .bad")), tab.count(css("{place} .good")))
    expect marks == if cents < 0 { (1, 0) } else { (0, 1) }
  }
}

test "muting is remembered" {
  tab = new_game()
  expect tab.attribute("Mute", "aria-pressed") == "false"
  tab.click("Mute")
  tab.reload()
  expect tab.attribute("Mute", "aria-pressed") == "true"
}

test "random play doesn't break the page" {
  set_time_limit(180s)
  game_with([500_000]).run_random_steps(80)
}
