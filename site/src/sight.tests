// The layout: what has to fit, what has to be in view and what has to stay put, in windows of every
// size.
import json
import test_tabs { BoundingBox, BrowserTab, becomes_true, css, wait }

import ./helpers {
  before_coupons, buy_both_corners, buy_second_spit, clock, close_early, closed_before_tips,
  crowd_rows, figure, first_save, game_with, new_game, open_at, open_stand, reload_with_forged_cash,
  save_with, saved_game, stage, wrap_cone,
}
import ./rules/advice { Advice, advice }
import ./rules/career { Career }
import ./rules/flame { Flame }
import ./rules/helpers as rule_helpers { house_night, play }
import ./rules/snapshot { Snapshot }
import ./rules/units { dollars }

with test_tabs

// A window's width and height.
type Screen = (Int, Int)

fn device(saved: Str, screen: Screen, has_touch: Bool = true) -> BrowserTab {
  tab = saved_game(saved, has_touch: has_touch)
  tab.resize(screen.0, screen.1)
  tab
}

fn is_in_view(tab: BrowserTab, target: Str, screen: Screen) -> Bool {
  tab.bounding_boxes(target).all(
    box => 0.0 <= box.x <= F64(screen.0) - box.width and 0.0 <= box.y <= F64(screen.1) - box.height
  )
}

// Scrolls the page until it's this share of the way down.
fn scroll_page(tab: BrowserTab, share: F64, screen: Screen) {
  whole = tab.bounding_box(css("html"))
  tab.scroll_by(css("html"), 0.0, share * max(whole.height - F64(screen.1), 0.0) + whole.y)
}

test "on a phone, a night opens with the scene in view, and Pause too if it's upright" {
  set_time_limit(120s)
  screen = each((390, 800), (390, 664), (360, 640), (844, 390))
  tab = device(first_save(), screen)
  tab.type("Price of a kebab", "1600")
  scroll_page(tab, 1.0, screen)
  tab.tap("Bet $157.68 and open")
  expect is_in_view(tab, stage(), screen)
  if screen.0 < screen.1 { expect is_in_view(tab, "Pause", screen) }
}

test "the page stays where it's put in mid-night, and the next morning has the scene in view" {
  set_time_limit(120s)
  screen = (390, 800)
  tab = device(first_save(), screen)
  tab.tap("Bet $157.68 and open")
  tab.tap("4×")
  scroll_page(tab, 1.0, screen)
  scene = tab.bounding_box(stage())
  wait(5s)
  expect tab.is_visible("7:00 pm") and scene.y < 0.0 and tab.bounding_box(stage()) == scene
  close_early(tab)
  tab.tap("Next morning")
  expect is_in_view(tab, stage(), screen)
}

// Phones and tablets both ways up, and windows on each side of the layout's change at 960.
const screens: List<Screen> = [
  (320, 568), (360, 640), (390, 800), (480, 640), (568, 320), (844, 390), (768, 1024), (960, 600),
  (961, 360), (1024, 768), (1366, 650), (1920, 500),
]

// The notice of a refused save sticks to the top of the window, over whatever is there.
fn is_in_clear_view(tab: BrowserTab, target: Str, screen: Screen) -> Bool {
  notice = css(".refusal")
  is_in_view(tab, target, screen)
    and not (tab.is_visible(notice) and tab.bounding_box(notice).overlaps(tab.bounding_box(target)))
}

test "in any window, every night and morning begins with the scene in view" {
  set_time_limit(180s)
  screen = screens[each(0..screens.size)]

  // The notice leaves the least room. It stays until the second night has lost the cash box.
  tab = device("junk", screen)
  for way_on in ["Next morning", "Start over"] {
    wrap_cone(tab, "Chicken", if way_on == "Next morning" { 8 } else { 1 })
    scroll_page(tab, 1.0, screen)
    open_stand(tab)
    expect is_in_clear_view(tab, stage(), screen)
    if 360 <= screen.0 < screen.1 { expect is_in_clear_view(tab, "Pause", screen) }
    close_early(tab)
    scroll_page(tab, 1.0, screen)
    tab.click(way_on)
    expect is_in_clear_view(tab, stage(), screen)
  }
}

const warning_text =
  "It's about to burn! Turn that burner down to Low, or swipe the meat into the tray."

fn paragraph(text: Str) -> Text { css("p", text: text) }

fn controls() -> Text { css("button, input, canvas") }

// Whether a sentence is whole and in view, and clear of the notice. Where the panel is beside the
// scene, it also has to be clear of the button that sticks to the panel's foot.
fn is_readable(tab: BrowserTab, text: Str, screen: Screen) -> Bool {
  shown = paragraph(text)
  is_in_clear_view(tab, shown, screen)
    and not tab.overflows_horizontally(shown)
    and (screen.0 <= 960 or not tab.bounding_box(shown).overlaps(tab.bounding_box("Close early")))
}

fn open_to_burn(tab: BrowserTab) {
  open_at(tab, 1600)
  tab.click("All burners high")
}

test "on a phone, the warning can be read with the page at its top, its bottom or halfway" {
  set_time_limit(180s)
  screen = each((390, 800), (390, 664), (360, 640), (844, 390))
  tab = device(first_save(), screen)
  open_to_burn(tab)
  tab.click("4×")
  wait(2500ms)
  expect tab.is_visible("6:30 pm")
  for share in [0.0, 1.0, 0.5] {
    scroll_page(tab, share, screen)
    expect is_readable(tab, warning_text, screen)
  }
}

test "on a small laptop, the advice and the warning can be read, and nothing moves for them" {
  set_time_limit(120s)
  screen = each((1366, 650), (1024, 768))
  tab = device(first_save(), screen, has_touch: false)
  open_to_burn(tab)
  wait(1s)
  warming = "Only the outside cooks. A tier can be shaved once it shows a green tick."
  expect tab.is_visible("6:03 pm") and is_readable(tab, warming, screen)
  places = tab.bounding_boxes(controls())
  wait(9s)
  expect tab.is_visible("6:30 pm") and is_readable(tab, warning_text, screen)
  expect is_in_view(tab, controls(), screen) and tab.bounding_boxes(controls()) == places
}

// For each piece of advice, a save of the first night at a moment that calls for it.
fn saves_for_advice() -> Map<Advice, Text> {
  var saves = Map<Advice, Text>()
  career = Career(1)
  stack = career.suggested_stack()
  for (price, flame) in [
    (1600, Flame.low),
    (1600, :off),
    (300, :high),
    (300, :low),
    (1600, :high),
  ] {
    var night = house_night(career, price, flame, 0)
    while not night.is_closed {
      if not saves.has(advice(night)) {
        saves[advice(night)] = json.encode(Snapshot { career, stack, opening_price: 850, night })
      }

      play(edit night, 1)
    }
  }

  saves
}

test "no advice moves a control, and with 500 pixels of height, all of it is in view and covers none" {
  set_time_limit(180s)
  saves = saves_for_advice()
  expect saves.size == Advice.all.size
  tab = saved_game(first_save(), has_touch: each(true, false))
  var places = Map<Screen, List<BoundingBox>>()
  for piece, saved in saves {
    tab.store(:local, "game", saved)
    for screen in screens {
      tab.resize(screen.0, screen.1)
      (shown, now) = (tab.bounding_box(paragraph(piece.text)), tab.bounding_boxes(controls()))
      expect places.get_or_insert(screen, now) == now
      if screen.1 >= 500 {
        expect is_readable(tab, piece.text, screen) and not now.any(box => box.overlaps(shown))
      }
    }
  }
}

test "in any window, the warning can be read wherever the page and the panel are scrolled" {
  set_time_limit(180s)
  tab = saved_game(each(first_save(), "junk"), has_touch: true)
  open_to_burn(tab)
  tab.click("4×")
  wait(2500ms)
  tab.click("Pause")
  for screen in screens {
    tab.resize(screen.0, screen.1)
    tab.scroll_by(css(".panel"), 0.0, 1000.0)
    for share in [1.0, 0.7, 0.3, 0.0] {
      scroll_page(tab, share, screen)
      expect is_readable(tab, warning_text, screen)
    }
  }
}

test "a tap on the warning reaches the control that has scrolled under it" {
  set_time_limit(120s)
  tab = device(first_save(), (844, 390))
  open_to_burn(tab)
  tab.click("4×")
  wait(2500ms)
  tab.scroll_by(css("html"), 0.0, tab.bounding_box("All burners low").y - 6.0)
  (warning, low) = (tab.bounding_box(paragraph(warning_text)), tab.bounding_box("All burners low"))
  expect warning.overlaps(BoundingBox { ..low, y: low.y + low.height / 2.0, height: 1.0 })
  tab.finger_down("All burners low", low.width / 2.0, low.height / 2.0)
  tab.finger_up()
  expect tab.count(paragraph(warning_text)) == 0 and tab.bounding_box("All burners low") == low
}

test "the cash box passing $100 moves neither the scene nor a control on a phone" {
  set_time_limit(120s)
  tab = device(first_save(), (360, 800))
  open_stand(tab)
  tab.click("4×")
  wait(3500ms)
  expect tab.is_visible("6:42 pm") and tab.texts(css(".cash b")) == ["$89.82"]
  places = tab.bounding_boxes(controls())
  wait(500ms)
  expect tab.is_visible("6:48 pm") and tab.texts(css(".cash b")) == ["$118.32"]
  expect tab.bounding_boxes(controls()) == places
}

test "the cash box passing $1,000 or $10,000 moves neither the scene nor a control on a phone" {
  set_time_limit(120s)
  (width, round_sum) = each((375, 1000), (390, 10_000))

  // The cone costs $93, which leaves the box $1 short of the round sum.
  tab = device(save_with([100 * (round_sum + 92) - 20_000]), (width, 800))
  open_stand(tab)
  expect tab.texts(css(".cash b")) == ["${(round_sum - 1).with_commas()}.00"]
  tab.click("4×")
  places = tab.bounding_boxes(controls())
  expect becomes_true(10s, () => figure(tab, "Served") != "0")
  expect tab.bounding_boxes(controls()) == places
}

// The second night, as it opens with this much in the cash box.
fn night_with_cash(cents: Int) -> Text {
  morning = json.decode<Snapshot>(save_with([cents + 9300 - 20_000]))
  json.encode(Snapshot { ..morning, night: morning.career.open(morning.stack, 850) })
}

test "at any width, the whole cash box can be read, and what's in it moves nothing" {
  set_time_limit(180s)
  tab = saved_game(night_with_cash(0), has_touch: each(true, false))
  var places = Map<Int, List<BoundingBox>>()
  for cents in [0, 99_999, 9_999_999] {
    tab.store(:local, "game", night_with_cash(cents))
    expect tab.texts(css(".cash b")) == [dollars(cents)]

    // These steps are a third of what the amount grows by.
    for width in 320..=1000 by 20 {
      tab.resize(width, 800)
      (amount, now) = (tab.bounding_box(css(".cash b")), tab.bounding_boxes(controls()))
      expect places.get_or_insert(width, now) == now and not now.any(box => box.overlaps(amount))
      expect not tab.overflows_horizontally(css("html, .top-bar, .cash"))
    }
  }
}

test "the sale that ends a night doesn't move the scene" {
  set_time_limit(120s)
  tab = device(first_save(), each((1366, 650), (360, 800)))
  wrap_cone(tab, "Chicken", 1)
  open_at(tab, 300)
  for button in ["All burners low", "4×"] { tab.click(button) }
  scene = tab.bounding_box(stage())
  expect becomes_true(10s, () => tab.is_visible("Down to the spit!"))
  expect tab.bounding_box(stage()) == scene
}

test "a phone shows the whole cone and the warning of burning at once, and no control moves" {
  set_time_limit(120s)
  (width, height) = each((390, 800), (360, 640), (320, 568), (800, 390))
  tab = new_game()
  tab.resize(width, height)
  open_at(tab, 1600)
  tab.press("3")
  tab.scroll_by(css(".forecast"), 0.0, -2000.0)
  wait(500ms)
  expect clock(tab) == "6:01 pm"
  warning = css("p", showing: "It's about to burn!")
  places = tab.bounding_boxes(controls())
  wait(9500ms)
  expect clock(tab) == "6:30 pm" and tab.bounding_boxes(controls()) == places

  // The cone and the tray end 424 units down the scene.
  (scene, shown) = (tab.bounding_box(stage()), tab.bounding_box(warning))
  expect scene.y >= 0.0 and scene.y + scene.height <= F64(height)
  expect shown.y + shown.height <= F64(height) and shown.y >= scene.y + scene.height * 424.0 / 560.0
  tab.press("1")
  expect tab.count(warning) == 0 and tab.bounding_boxes(controls()) == places
}

test "the notice of a refused save is in view on a phone, however far the page is scrolled" {
  tab = new_game()
  tab.resize(390, 800)
  reload_with_forged_cash(tab)
  for distance in [0.0, 2000.0] {
    tab.scroll_by(css(".forecast"), 0.0, distance)
    notice = tab.bounding_box(css(".refusal"))
    expect 0.0 <= notice.y <= 800.0 - notice.height and 0.0 <= notice.x <= 390.0 - notice.width
  }

  expect tab.bounding_box(css(".top-bar")).y < 0.0
}

test "every part of the day fits a phone, with two spits" {
  tab = game_with([100_000])
  tab.resize(360, 740)
  buy_second_spit(tab)
  tab.click("Cone")
  frames = css("html, .panel")
  expect not tab.overflows_horizontally(frames)
  open_stand(tab)
  expect not tab.overflows_horizontally(frames)
  close_early(tab)
  expect not tab.overflows_horizontally(frames)
}

test "the night's panel and the report fit a laptop with no scrolling, and a phone's width" {
  set_time_limit(120s)
  (width, height) = each((1366, 768), (390, 800), (320, 568))
  tab = saved_game(before_coupons)
  tab.resize(width, height)
  for is_closed in [false, true] {
    if is_closed { close_early(tab) }
    expect not tab.overflows_horizontally(css("html, .panel, .coupons, .headline"))
    lowest = tab.bounding_box(css(".panel > :has(+ .last)"))
    expect lowest.y + lowest.height <= tab.bounding_box(css(".last")).y
  }
}

test "no figure is cut off on a laptop or a phone, after a Saturday at the arena" {
  set_time_limit(120s)
  tab = game_with([100_000, 100_000, 0, 0, 0])
  tab.resize(each(1366, 390, 320), 700)
  buy_both_corners(tab)
  tab.click("Cone")
  wait(1s)
  frames = css("html, .panel, .crowds, .crowds :is(th, td)")
  expect not tab.overflows_horizontally(frames)
  open_stand(tab)
  close_early(tab)
  expect crowd_rows(tab).size == 3 and not tab.overflows_horizontally(frames)
}

test "the report's headings Served and Tipped stand apart, on a laptop and a phone" {
  set_time_limit(120s)
  tab = saved_game(closed_before_tips)
  for width in [1366, 390, 360, 320] {
    tab.resize(width, 768)
    served = tab.bounding_box(css(".crowds th *", text: "Served"))
    tipped = tab.bounding_box(css(".crowds th *", text: "Tipped"))
    expect tipped.x - (served.x + served.width) >= 10.0
    expect not tab.overflows_horizontally(css("html, .panel, .crowds"))
  }
}

test "with two spits, each column of burners has its side's name over it" {
  tab = game_with([100_000])
  buy_second_spit(tab)
  open_stand(tab)
  for side in ["Left", "Right"] {
    heading = tab.bounding_box(css(".burners span", text: side))
    first = tab.bounding_box("Top {side.lower_ascii()} burner off")
    last = tab.bounding_box("Top {side.lower_ascii()} burner high")
    expect first.x < heading.x + heading.width / 2.0 < last.x and heading.y < first.y
  }
}
