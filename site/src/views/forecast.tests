import test_tabs { BrowserTab, css, wait }

import ../helpers { figure, game_with, hex, new_game, open_at, open_stand }
import ../rules/street { Street }

with test_tabs

// The color of each half hour's bar, at a height above the chart's floor.
fn colors_at(tab: BrowserTab, height: F64) -> List<Text> {
  wait(300ms)
  chart = tab.bounding_box(css("#chart"))
  List.filled_by(16, slot => {
    x = (F64(slot) + 0.15) * chart.width / 16.0
    hex(tab.color_at(css("#chart"), x, chart.height - 16.0 - height))
  })
}

test "the chart has the office rush early, and its peak when the concert is said to end" {
  tab = new_game()
  expect tab.texts(css("figcaption span"))
    == ["Office workers 33", "Concertgoers 30", "Regulars 37"]
  expect colors_at(tab, 40.0)[..4] == ["000000", "5fa8f5", "5fa8f5", "000000"]
  peak = colors_at(tab, 60.0).find("e26bd2") else panic("there's no concert")
  time = "{6 + peak / 2}:{(peak % 2 * 30).zero_pad(2)} pm"
  expect tab.name_of(css("#chart")).ends_with("lets out at {time}.")
}

test "the forecast's key has the colors of its bars" {
  tab = new_game()
  open_stand(tab)
  for at, color in ["95, 168, 245", "226, 107, 210", "108, 196, 124", "255, 200, 87"] {
    swatch = css("figcaption span:nth-of-type({at + 1}) .swatch")
    expect tab.attribute(swatch, "style") == "background-color: rgb({color});"
  }
}

test "sales are charted in their half hour, on the forecast's scale" {
  tab = new_game()
  open_at(tab, 1600)
  tab.click("4×")
  wait(2500ms)
  tab.type("Price of a kebab", "300")
  wait(2500ms)
  tab.click("Pause")
  wait(300ms)

  // The tallest bar is 69 pixels high, and stands for 16 or 17 people.
  served = figure(tab, "Served").to_float() else panic("that isn't a number")
  slot_width = tab.bounding_box(css("#chart")).width / 16.0
  points = [(0.5, 2.0), (1.5, 4.0 * served - 2.0), (1.5, 4.3 * served + 2.0), (2.5, 2.0)]
  colors = points.map(((slot, y)) => hex(tab.color_at(css("#chart"), slot * slot_width, 84.0 - y)))
  expect served > 3.0 and colors.map(color => color == "ffc857") == [false, true, false, false]
}

test "the time line never strikes through the number over its bar" {
  set_time_limit(120s)
  street = Street { seed: 1, day: 1, corner: :alley }
  totals = List.filled_by(16, slot => Crowd.all.sum(crowd => street.forecast(crowd, slot)))
  most = totals.max() else panic("there are no bars")
  tab = game_with([])
  tab.resize(each(1280, 390), 800)
  open_stand(tab)
  tab.click("4×")
  chart = tab.bounding_box(css("#chart"))
  floor = chart.height - 16.0

  // The office rush has short bars and tall ones. Each is looked at halfway through its half hour.
  for slot, total in totals[..4] {
    wait(1250ms)
    x = (F64(slot) + 0.5) * chart.width / 16.0
    top = floor - (floor - 15.0) * total / most
    rows = [top - 10.0, top - 7.0, top - 4.0, top + 3.0]
    is_line = rows.map(y => hex(tab.color_at(css("#chart"), x, y)) == "ffffff")
    expect is_line == [false, false, false, true]
    wait(1250ms)
  }
}
