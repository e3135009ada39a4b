import test_tabs { BrowserTab, becomes_true, css, role, wait }

import ../helpers {
  advice_shown, choose_meat, close_early, color, coupon_switch, crowd_rows, day_one, drag, figure,
  figures, first_morning, fully_equipped, game_with, hex, new_game, number, open_at, open_stand,
  play_to_closing, top_bar, wrap_cone,
}

with test_tabs

test "closing early loses the cone, and the bills are paid once" {
  tab = new_game()
  wrap_cone(tab, "Chicken", 2)
  open_stand(tab)
  tab.click("Close early")
  wait(1s)
  tab.click("Stay open")
  expect tab.is_visible("6:00 pm")
  wait(1s)
  close_early(tab)

  // Three burners have been on for three minutes, at $1 an hour each.
  expect tab.texts(css(".money dd"))
    == ["$0.00", "$0.00", "−$18.00", "−$0.15", "−$20.00", "−$38.15"]
  expect tab.texts(css(".grams dd")) == ["0 g", "0 g", "0 g", "900 g", "900 g"]
  tab.double_click("Next morning")
  expect top_bar(tab) == ["Day 2 · Tuesday", "Cash box $161.85"]
  expect figure(tab, "Weight") == "900 g"
}

test "the cash box pays the rent that the report shows for a better corner" {
  tab = game_with([180_000])
  wrap_cone(tab, "Chicken", 2)
  for (purchase, rent, profit, cash) in [
    ("Buy Station Steps for $300", "−$60.00", "−$78.00", "$1,622.00"),
    ("Buy Arena Gate for $600", "−$140.00", "−$158.00", "$864.00"),
  ] {
    tab.click(role(:tab, "Shop (3)"))
    tab.click(purchase)
    open_stand(tab)
    close_early(tab)
    expect figure(tab, "Rent") == rent and figure(tab, "Profit") == profit
    expect tab.texts(css(".cash b")) == [cash]
    tab.click("Next morning")
  }
}

test "a cone that sells out ends the night, and the report adds up" {
  set_time_limit(120s)
  tab = new_game()
  wrap_cone(tab, "Chicken", 3)
  expect figure(tab, "Makes up to") == "12 kebabs"
  open_at(tab, 700)
  tab.click("4×")
  expect becomes_true(20s, () => tab.is_visible("Down to the spit!"))

  served = number(tab, "Served")
  expect served == 12
  expect (number(tab, "Takings"), number(tab, "Sold")) == (700 * served, 120 * served)
  fates = ["Sold", "Dripped away", "Discarded, burnt", "Discarded at closing"]
  expect fates.sum(name => number(tab, name)) == 1620 and number(tab, "Stacked") == 1620

  // All but one of them are office workers, whose favorite this is.
  expect crowd_rows(tab)[0].starts_with("Office workers 11 11 ")
  expect number(tab, "Tips") == 100 * 11
  expect number(tab, "Profit")
    == 700 * served + number(tab, "Tips") - 3240 - number(tab, "Gas") - 2000
  cash = 20_000 + number(tab, "Profit")
  expect tab.texts(css(".cash b")) == ["${cash / 100}.{(cash % 100).zero_pad(2)}"]
  expect number(tab, "Too late") > 50
  sold_share =
    tab.bounding_box(css(".shares .swatch-sold")).width / tab.bounding_box(css(".shares")).width
  expect sold_share.is_near(F64(120 * served) / 1620.0, 0.01)
}

fn play_until_meat_runs_out(tab: BrowserTab, price: Int, flame: Str) {
  open_at(tab, price)
  tab.click("All burners {flame}")
  tab.click("4×")
  expect becomes_true(20s, () => tab.has_text(css("hgroup"), "The meat ran out at"))
}

test "a cone that burns away goes up in smoke" {
  tab = new_game()
  wrap_cone(tab, "Chicken", 1)
  play_until_meat_runs_out(tab, 1600, "high")
  expect tab.texts(css(".grams dd")) == ["0 g", "61 g", "198 g", "101 g", "360 g"]
  expect tab.texts(css("hgroup > *")) == ["Up in smoke", "The meat ran out at 6:42 pm."]
}

test "a cone that drips away, with nothing sold and nothing burnt, goes up in smoke" {
  tab = new_game()
  tab.click("Start bare")
  choose_meat(tab, "Lamb")
  drag(tab, [(264.0, 366.5), (264.0, 273.5)])
  play_until_meat_runs_out(tab, 1600, "medium")
  expect tab.texts(css(".grams dd")) == ["0 g", "41 g", "0 g", "119 g", "160 g"]
  expect tab.texts(css("hgroup > *")) == ["Up in smoke", "The meat ran out at 7:11 pm."]
}

// A row of pixels through the words under "Closed".
fn sign(tab: BrowserTab) -> List<Text> {
  List.filled_by(8, step => hex(color(tab, 497.0 + 3.0 * F64(step), 169.0)))
}

test "the sign tells selling out from going up in smoke, even on the way out of business" {
  set_time_limit(120s)
  tab = game_with([-10_000])
  var signs = List<List<Text>>()
  for (price, flame, headline, sold, burnt) in [
    (300, "low", "Down to the spit!", 240, 0),
    (1600, "high", "Up in smoke", 0, 198),
    (1600, "high", "Out of business", 0, 198),
  ] {
    if not signs.is_empty() { tab.click("Next morning") }
    wait(1s)
    wrap_cone(tab, "Chicken", 1)
    play_until_meat_runs_out(tab, price, flame)
    expect (number(tab, "Sold"), number(tab, "Discarded, burnt")) == (sold, burnt)
    expect tab.texts(css("hgroup h2")) == [headline]
    signs.push(sign(tab))
  }

  expect signs[0] != signs[1] and signs[1] == signs[2]
}

test "losing the whole cash box ends the game" {
  tab = new_game()
  wrap_cone(tab, "Chicken", 9)
  open_stand(tab)
  close_early(tab)
  expect tab.is_visible("Out of business") and tab.texts(css(".cash b")) == ["−$14.40"]
  expect tab.texts(css(".bad")) == ["−$14.40", "−$214.40"]
  tab.click("Start over")
  expect tab.texts(css(".cash .good")) == ["$200.00"]
  expect top_bar(tab) == day_one
  expect tab.is_disabled("Undo")
}

test "the stand closes by itself at two, and what nobody bought is lost" {
  set_time_limit(180s)
  tab = new_game()
  wrap_cone(tab, "Chicken", 2)
  open_at(tab, 1600)
  tab.click("All burners low")
  tab.click("Top burner high")
  play_to_closing(tab)
  expect tab.is_visible("You closed at 2:00 am.")

  // Six tiers drip 4 g each and stay warm. The top three drip 11 g and then 7 g, and the rest
  // burns.
  expect tab.texts(css(".grams dd")) == ["0 g", "78 g", "246 g", "576 g", "900 g"]
  expect tab.texts(css(".money dd"))
    == ["$0.00", "$0.00", "−$18.00", "−$22.40", "−$20.00", "−$60.40"]
  tab.click("Next morning")
  expect top_bar(tab) == ["Day 2 · Tuesday", "Cash box $139.60"]
  tab.click("Books")
  expect tab.texts(css("dialog tbody tr", showing: "$")) == ["1 900 g 0 822 g −$60.40"]
}

test "a small cone on a rainy night is well judged" {
  set_time_limit(180s)
  tab = game_with(List.filled(7, 0))
  expect tab.texts(css("figcaption > *"))
    == ["Forecast: rain, so fewer people", "Office workers 23", "Concertgoers 21", "Regulars 26"]
  wrap_cone(tab, "Beef", 6)
  open_at(tab, 800)
  tab.click("All burners low")
  play_to_closing(tab)
  expect tab.is_visible("You closed at 2:00 am.")
  expect figures(tab, ["Served", "Profit", "Discarded at closing"]) == ["33", "$160.28", "358 g"]
  expect advice_shown(tab) == "That was well judged: little was wasted, and few went hungry."
}

test "two spits that are left on Medium at the arena make a profit, but are blamed for burning" {
  set_time_limit(180s)
  tab = fully_equipped()
  for button in ["Cone", "Start bare"] { tab.click(button) }
  for (meat, button) in [("Lamb", "Wrap left"), ("Beef", "Wrap right")] {
    choose_meat(tab, meat)
    for _ in 0..10 { tab.click(button) }
  }

  expect figures(tab, ["Weight", "Makes up to"]) == ["23,400 g", "168 kebabs"]
  expect tab.is_enabled("Bet $526.50 and open")
  open_at(tab, 1100)
  tab.click(coupon_switch)
  play_to_closing(tab)
  expect tab.is_visible("You closed at 2:00 am.")
  expect figures(tab, ["Coupons used", "Takings", "Tips", "Gas", "Profit"])
    == ["10", "$914.00", "$113.50", "−$48.00", "$313.00"]
  expect tab.texts(css(".grams dd")) == ["10,080 g", "5,257 g", "5,577 g", "2,486 g", "23,400 g"]
  expect advice_shown(tab)
    == "A lot of meat burnt. Turn the burners down to Low when the street is quiet."
  expect crowd_rows(tab) == [
    "Office workers 3 0 5 1 0 3 to 3",
    "Concertgoers 72 37 37 68 0 3 to 2",
    "Regulars 9 5 150 0 0 3 to 3",
  ]
}

test "people are too late once the last of the meat is spoken for, and the report blames that" {
  set_time_limit(120s)
  tab = first_morning()
  wrap_cone(tab, "Chicken", 1)
  open_at(tab, 300)
  wait(8s)
  expect tab.is_visible("6:24 pm")
  expect tab.texts(css(".tally > *")) == ["Served 0", "Too pricey 0", "Too slow 1"]
  wait(1s)
  expect tab.is_visible("6:27 pm") and figures(tab, ["Served", "Too late"]) == ["1", "1"]
  wait(2s)
  expect tab.is_visible("The meat ran out at 6:31 pm.")
  expect figures(tab, ["Served", "Too late", "Profit"]) == ["2", "132", "−$22.75"]
  expect advice_shown(tab) == "Many came after the meat had gone. Stack more, or charge more."
}

test "the house cone on Low is too slow, as the advice and then the report say" {
  set_time_limit(180s)
  tab = first_morning()
  open_at(tab, 850)
  for button in ["All burners low", "4×"] { tab.click(button) }
  wait(6s)
  expect tab.is_visible("7:12 pm")
  expect advice_shown(tab) == "People won't wait this long. Turn up the burners, or charge more."
  play_to_closing(tab)
  expect tab.is_visible("You closed at 2:00 am.")
  expect figures(tab, ["Too slow", "Discarded at closing"]) == ["49", "1,736 g"]
  expect advice_shown(tab)
    == "Many wouldn't wait. Keep the cone fat for the rush, turn up the heat, or get a better knife."
}
