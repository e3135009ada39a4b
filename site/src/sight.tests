// What has to be in view, and what has to stay put, in windows of every size.
import test_tabs { BrowserTab, css, wait }

import ./helpers { close_early, first_save, saved_game, stage }

with test_tabs

// A window's width and height.
type Screen = (Int, Int)

fn device(saved: Str, screen: Screen, has_touch: Bool = true) -> BrowserTab {
  tab = saved_game(saved, has_touch: has_touch)
  tab.resize(screen.0, screen.1)
  tab
}

fn is_in_view(tab: BrowserTab, target: Str, screen: Screen) -> Bool {
  tab.bounding_boxes(target).all(
    box => 0.0 <= box.x <= F64(screen.0) - box.width and 0.0 <= box.y <= F64(screen.1) - box.height
  )
}

// Scrolls the page until it's this share of the way down.
fn scroll_page(tab: BrowserTab, share: F64, screen: Screen) {
  whole = tab.bounding_box(css("html"))
  tab.scroll_by(css("html"), 0.0, share * max(whole.height - F64(screen.1), 0.0) + whole.y)
}

test "on a phone, a night opens with the scene in view, and Pause too if it's upright" {
  set_time_limit(120s)
  screen = each((390, 800), (390, 664), (360, 640), (844, 390))
  tab = device(first_save(), screen)
  tab.type("Price of a kebab", "1600")
  scroll_page(tab, 1.0, screen)
  tab.tap("Bet $157.68 and open")
  expect is_in_view(tab, stage(), screen)
  if screen.0 < screen.1 { expect is_in_view(tab, "Pause", screen) }
}

test "the page stays where it's put in mid-night, and the next morning has the scene in view" {
  set_time_limit(120s)
  screen = (390, 800)
  tab = device(first_save(), screen)
  tab.tap("Bet $157.68 and open")
  tab.tap("4×")
  scroll_page(tab, 1.0, screen)
  scene = tab.bounding_box(stage())
  wait(5s)
  expect tab.is_visible("7:00 pm") and scene.y < 0.0 and tab.bounding_box(stage()) == scene
  close_early(tab)
  tab.tap("Next morning")
  expect is_in_view(tab, stage(), screen)
}
