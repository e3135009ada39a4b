import test_tabs { css, role }

import ../helpers { color, drag, figure, fully_equipped, game_with, hex, new_game, open_stand }

with test_tabs

test "a new owner can afford only the knife, and is told how far off the rest are" {
  tab = new_game()
  tab.click(role(:tab, "Shop (1)"))
  expect tab.texts(css(".shop small")) == ["$200 to go", "$250 to go", "$3,900 to go"]
  expect tab.is_disabled("Buy Second spit for $350")
  tab.click("Buy Sharp knife for $90")
  expect tab.texts(css(".cash b")) == ["$110.00"] and tab.is_disabled("Bet $157.68 and open")
  tab.click(role(:tab, "Cone"))
  tab.click("House cone")
  expect figure(tab, "Sharp knife shaves") == "55 an hour"
  expect tab.is_enabled(css("button", showing: "and open"))
}

test "a double click buys one corner, which brings its own crowd and rent" {
  tab = game_with([200_000])
  tab.click(role(:tab, "Shop (3)"))
  tab.double_click("Buy Station Steps for $300")
  expect tab.texts(css(".cash b")) == ["$1,900.00"]
  expect tab.texts(css("figcaption span"))
    == ["Office workers 91", "Concertgoers 29", "Regulars 55"]
  expect tab.is_visible("Gas and $60 rent are due at closing.")
}

test "a second spit has a cone and burners of its own, and Undo can't take it away" {
  tab = game_with([50_000])
  tab.click("Start bare")
  tab.click(role(:tab, "Shop (3)"))
  tab.click("Buy Second spit for $350")
  tab.click(role(:tab, "Cone"))
  expect tab.is_disabled("Undo")
  tab.click("Wrap left")
  drag(tab, [(446.0, 118.0)])
  expect figure(tab, "Weight") == "2,160 g" and hex(color(tab, 442.5, 118.0)) == "f6cfa0"
  tab.click("Peel right")
  expect figure(tab, "Weight") == "1,900 g"
  tab.click("Wrap right")
  expect figure(tab, "Weight") == "2,480 g"
  for _ in 0..2 { tab.click("Undo") }

  open_stand(tab)
  tab.click("All burners off")
  tab.click("Middle right burner high")
  expect figure(tab, "The outside cooks") == "0 an hour"
  tab.click("Top right burner high")
  expect figure(tab, "The outside cooks") == "8 an hour"
}

test "buying the restaurant wins the game, which can then go on" {
  tab = game_with([300_000, 120_000])
  tab.click(role(:tab, "Shop (4)"))
  tab.click("Buy Your own restaurant for $4,000")
  expect tab.is_visible("From a back alley to a restaurant of your own in 2 nights.")
  expect tab.texts(css("dd")) == ["30", "6,000 g", "900 g", "$3,000.00"]
  tab.click("Keep the stand going")
  expect tab.is_visible("Stack tonight's cone") and tab.texts(css(".cash b")) == ["$400.00"]
}

test "once all the gear is bought, the shop lists it and offers only the restaurant" {
  tab = fully_equipped()
  expect tab.texts(css(".cash b")) == ["$640.00"]
  expect tab.texts(css(".shop :is(b, small)")) == ["Your own restaurant", "$3,460 to go"]
  expect tab.is_visible(
    "Yours: Sharp knife, Electric carver, Station Steps, Second spit, Arena Gate."
  )
}
