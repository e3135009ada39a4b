import test_tabs { css }

import ../helpers { choose_meat, color, drag, figure, figures, first_morning, hex, new_game }

with test_tabs

test "layers are weighed, priced and drawn in the order that they were wrapped" {
  tab = new_game()
  tab.click("Start bare")
  for meat in ["Beef", "Lamb", "Chicken"] {
    choose_meat(tab, meat)
    tab.click("Wrap a layer")
  }

  expect tab.texts(css(".figures dd")) == ["1,620 g", "12 kebabs", "19 an hour", "30 an hour"]
  expect tab.is_enabled("Bet $35.64 and open")
  expect [258.0, 270.0, 282.0].map(x => hex(color(tab, x, 242.0))) == ["b3323c", "e9868f", "f6cfa0"]
  tab.click("Peel a layer")
  expect figure(tab, "Weight") == "900 g" and hex(color(tab, 282.0, 242.0)) != "f6cfa0"
}

test "the stand won't open on a bare spit, or on more meat than the cash box covers" {
  tab = new_game()
  tab.click("Start bare")
  expect tab.is_disabled("Bet $0.00 and open")
  for _ in 0..10 { tab.click("Wrap a layer") }
  expect tab.is_disabled("Bet $234.00 and open")
  expect tab.is_visible("That's $34.00 more than the cash box holds.")
  tab.click("Undo")
  tab.click("Bet $194.40 and open")
  expect tab.texts(css(".cash b")) == ["$5.60"]
}

test "the stand won't open on a cone that drips to less than a kebab" {
  tab = first_morning()
  tab.click("Start bare")
  drag(tab, [(264.0, 366.5), (264.0, 304.5)])
  expect figures(tab, ["Weight", "Makes up to"]) == ["120 g", "0 kebabs"]
  expect tab.is_visible("Wrap some meat round the spit first.")
  expect tab.is_disabled("Bet $2.40 and open")
  drag(tab, [(264.0, 273.5)])
  expect figures(tab, ["Weight", "Makes up to"]) == ["160 g", "1 kebab"]
  expect tab.is_enabled("Bet $3.20 and open")
}
