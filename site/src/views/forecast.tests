import test_tabs { BrowserTab, css, wait }

import ../helpers { hex, new_game }

with test_tabs

// The color of each half hour's bar, at a height above the chart's floor.
fn colors_at(tab: BrowserTab, height: F64) -> List<Text> {
  wait(300ms)
  chart = tab.bounding_box(css("#chart"))
  List.filled_by(16, slot => {
    x = (F64(slot) + 0.15) * chart.width / 16.0
    hex(tab.color_at(css("#chart"), x, chart.height - 16.0 - height))
  })
}

test "the chart has the office rush early, and its peak when the concert is said to end" {
  tab = new_game()
  expect tab.texts(css("figcaption span"))
    == ["Office workers 33", "Concertgoers 30", "Regulars 37"]
  expect colors_at(tab, 40.0)[..4] == ["000000", "5fa8f5", "5fa8f5", "000000"]
  peak = colors_at(tab, 60.0).find("e26bd2") else panic("there's no concert")
  time = "{6 + peak / 2}:{(peak % 2 * 30).zero_pad(2)} pm"
  expect tab.name_of(css("#chart")).ends_with("lets out at {time}.")
}
