import test_tabs { css, role, wait }

import ../helpers {
  buy_both_corners, click_start_over, close_early, coupon_switch, crowd_rows, figure, first_morning,
  game_with, open_at, open_stand, play_to_closing, saved_text, spoken_stars,
}

with test_tabs

fn all_have(stars: Int) -> List<Text> { List.filled(3, "{stars} of 5 stars") }

test "the first morning gives each crowd's stars, tip and range" {
  tab = first_morning()
  expect crowd_rows(tab) == [
    "Office workers ★★★☆☆ 3 of 5 stars $1 $6 to $10",
    "Concertgoers ★★★☆☆ 3 of 5 stars $3 $6.50 to $11",
    "Regulars ★★★☆☆ 3 of 5 stars $0.50 $4.50 to $8.50",
  ]
  expect tab.count(css(".stars[aria-hidden=true]")) == 3
}

test "a crowd's range counts in the stars and the corner, as soon as that's bought" {
  tab = game_with([200_000])
  text = saved_text(tab)
  tab.store(:local, "game", text.replace(`"seed": 1,`, `"seed": 1, "stars": {"regulars": 1},`))
  expect crowd_rows(tab)[2] == "Regulars ★☆☆☆☆ 1 of 5 stars $0.50 $3.50 to $7.50"
  buy_both_corners(tab)
  tab.click(role(:tab, "Cone"))
  expect crowd_rows(tab)[2] == "Regulars ★☆☆☆☆ 1 of 5 stars $0.50 $5.25 to $9.25"
}

test "the report has the tips and a row for each crowd, and a reload moves no star again" {
  set_time_limit(180s)
  tab = first_morning()
  open_stand(tab)
  tab.click("All burners low")
  play_to_closing(tab)
  for _ in 0..2 {
    expect tab.texts(css(".money > div"))[..2] == ["Takings $314.50", "Tips $60.00"]
    expect figure(tab, "Profit") == "$187.22" and tab.texts(css(".cash b")) == ["$387.22"]
    expect tab.texts(css(".crowds th"))
      == ["Crowd", "Served", "Tipped", "Too pricey", "Too slow", "Too late", "Stars"]
    expect crowd_rows(tab) == [
      "Office workers 21 21 7 22 0 3 to 3",
      "Concertgoers 16 13 0 27 0 3 to 2",
      "Regulars 0 0 42 0 0 3 to 3",
    ]
    tab.reload()
  }

  tab.click("Next morning")
  expect spoken_stars(tab) == ["3 of 5 stars", "2 of 5 stars", "3 of 5 stars"]
  tab.click("Books")
  expect tab.texts(css("dialog tbody b")) == ["$187.22"]
}

test "closing at once costs a star from every crowd, and a new game has three again" {
  tab = first_morning()
  open_stand(tab)
  close_early(tab)
  expect figure(tab, "Tips") == "$0.00"
  expect crowd_rows(tab) == [
    "Office workers 0 0 0 0 50 3 to 2",
    "Concertgoers 0 0 0 0 43 3 to 2",
    "Regulars 0 0 0 0 42 3 to 2",
  ]
  tab.click("Next morning")
  expect spoken_stars(tab) == all_have(2)
  click_start_over(tab)
  expect spoken_stars(tab) == all_have(3)
}

test "the question before closing early warns of the stars, which it can cost at any price" {
  set_time_limit(180s)
  tab = first_morning()
  open_at(tab, 1100)
  tab.click("4×")
  wait(32500ms)
  expect tab.is_visible("12:30 am")
  tab.click("Close early")
  for sentence in [
    "All the meat that's left will be thrown away.",
    "Anyone in line or yet to come counts as too late, which can cost you stars.",
  ] {
    expect tab.has_text(css("dialog"), sentence)
  }

  tab.click("Close now")
  expect crowd_rows(tab) == [
    "Office workers 8 8 42 0 0 3 to 4",
    "Concertgoers 10 9 14 13 6 3 to 2",
    "Regulars 0 0 36 0 6 3 to 2",
  ]
}

test "coupons can cost a star, since those who won't wait count as too slow" {
  set_time_limit(180s)
  (is_on, profit, office) = each(
    (true, "$179.72", "Office workers 20 20 14 16 0 3 to 3"),
    (false, "$85.72", "Office workers 14 14 27 9 0 3 to 4"),
  )
  tab = first_morning()
  open_at(tab, 1000)
  if is_on { tab.click(coupon_switch) }
  tab.click("All burners low")
  play_to_closing(tab)
  expect figure(tab, "Profit") == profit and crowd_rows(tab)[0] == office
}
