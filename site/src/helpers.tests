// Steps that the page tests share. Those for the rules are in rules/helpers.tests.
import json
import test_tabs { BrowserTab, TestColor, css, open_blank_tab, role, wait }

import ./rules/career { Career, Entry }
import ./rules/snapshot { Snapshot }
import ./rules/stack { house_cone }

// Saves

// The version before tips saved this at 10:43 pm. It has sold 13 kebabs at $6, its tray has 300 g,
// and a regular is at the front of the line.
pub const open_before_tips: Str = embed "rules/samples/before_tips_open.json"

// The version before tips saved this when the night in `open_before_tips` was closed early.
pub const closed_before_tips: Str = embed "rules/samples/before_tips_closed.json"

// The version before coupons saved this at 7:36 pm. It has sold 11 kebabs at $8.50, and two office
// workers joined the line at that price before it went up to $9.
pub const before_coupons: Str = embed "rules/samples/before_coupons.json"

// The game whose seed is 1, on its first morning.
pub fn first_save() -> Text {
  career = Career(1)
  json.encode(Snapshot { career, stack: career.suggested_stack(), opening_price: 850 })
}

// A saved game in which these were the profits. Night n stacked 2n kg and sold 10n kebabs.
pub fn save_with(profits: [Int]) -> Text {
  books = List.filled_by(profits.size, at => {
    day = at + 1
    Entry { day, stacked: 2000 * day, served: 10 * day, wasted: 300 * day, profit: profits[at] }
  })

  """
    \{
      "career": \{ "seed": 1, "cash": {20_000 + profits.sum()}, "books": {json.encode(books)} },
      "stack": {json.encode(house_cone(1, 10_000, 99))},
      "opening_price": 850
    }
    """
}

pub fn saved_text(tab: BrowserTab) -> Text {
  tab.stored(:local, "game") else panic("nothing was saved")
}

// The page opens on this text, and no other tab hears of it.
pub fn reload_on(tab: BrowserTab, saved: Str) {
  tab.store(:local, "game", saved, is_heard: false)
  tab.reload()
}

// The cash in a new game's save no longer matches its books.
pub fn reload_with_forged_cash(tab: BrowserTab) {
  reload_on(tab, saved_text(tab).replace(`"cash":20000`, `"cash":99999`))
}

// Opening the page

// This stores nothing, so it finds the game of any tab that's already open.
pub fn new_game() -> BrowserTab { saved_game(none) }

pub fn saved_game(saved: Str?, has_touch: Bool = false, browser: Str = "tab") -> BrowserTab {
  tab = open_blank_tab(browser: browser)
  if has_touch { tab.add_touch_screen() }
  tab.set_frame_rate(4)
  if saved is not none { tab.store(:local, "game", saved) }
  tab.visit("/")
  tab
}

pub fn first_morning() -> BrowserTab { saved_game(first_save()) }

pub fn game_with(profits: [Int]) -> BrowserTab { saved_game(save_with(profits)) }

pub fn fourth_morning() -> BrowserTab { game_with([40_000, 40_000, 40_000]) }

// On the morning of day 6, this owner has spent $1,560 of $2,200 on all but the restaurant.
pub fn fully_equipped() -> BrowserTab {
  tab = game_with([200_000, 0, 0, 0, 0])
  buy(tab, ["Sharp knife", "Electric carver", "Station Steps", "Second spit", "Arena Gate"])
  tab
}

// The top three tiers have chicken, lamb and lamb on the outside, and are shaved once each.
pub fn shave_a_mix() -> BrowserTab {
  tab = new_game()
  choose_meat(tab, "Lamb")
  for key in ["down", "down", "right", "down", "right"] { tab.press_in(stage(), key) }
  open_at(tab, 1600)
  tab.click("Top burner high")
  tab.click("4×")
  wait(1750ms)
  swipe(tab)
  tab.click("Pause")
  tab
}

// Plays until an office worker has joined the line with the first coupon, just after 6:36 pm.
// That's between two of the saves that go by the clock.
pub fn first_coupon_at_nine_dollars() -> BrowserTab {
  tab = first_morning()
  open_at(tab, 900)
  tab.click(coupon_switch)
  tab.click("4×")
  wait(3s)
  expect coupons(tab) == (true, "10 left")
  tab.click("1×")
  wait(250ms)
  expect coupons(tab) == (true, "9 left")
  tab
}

// Playing

pub fn choose_meat(tab: BrowserTab, meat: Str) { tab.click(css(".meat", showing: meat)) }

// Starts bare, and wraps a cone of one meat.
pub fn wrap_cone(tab: BrowserTab, meat: Str, layers: Int) {
  tab.click("Start bare")
  choose_meat(tab, meat)
  for _ in 0..layers { tab.click("Wrap a layer") }
}

// A second click at once would be taken for a double click, so this waits after each.
pub fn buy(tab: BrowserTab, upgrades: [Str]) {
  tab.click(css("[role=tab]", showing: "Shop"))
  for upgrade in upgrades {
    tab.click(css(".shop [aria-label^='Buy {upgrade} for']"))
    wait(1s)
  }
}

pub fn buy_second_spit(tab: BrowserTab) {
  tab.click("Shop (3)")
  tab.click("Buy Second spit for $350")
}

pub fn buy_both_corners(tab: BrowserTab) {
  tab.click("Shop (3)")
  for purchase in ["Buy Station Steps for $300", "Buy Arena Gate for $600"] {
    tab.click(purchase)
    wait(1s)
  }
}

pub fn open_stand(tab: BrowserTab) { tab.click(css("button", showing: "and open")) }

pub fn open_at(tab: BrowserTab, cents: Int) {
  tab.type("Price of a kebab", "{cents}")
  open_stand(tab)
}

// A whole night takes 40 seconds at this speed.
pub fn play_to_closing(tab: BrowserTab) {
  tab.click("4×")
  wait(41s)
}

pub fn close_early(tab: BrowserTab) {
  tab.click("Close early")
  tab.click("Close now")
}

pub fn click_start_over(tab: BrowserTab) {
  for button in ["How to play", "New game", "Start over"] { tab.click(button) }
}

// The scene

pub fn stage() -> Text { css(".stage") }

fn scale(tab: BrowserTab) -> F64 { tab.bounding_box(stage()).height / 560.0 }

// These take the scene's own units. A lone spit is at x = 248, its layers are 12 wide and begin 4
// from there, and the middles of its tiers run from y = 366.5 up to 118.5.
pub fn point(tab: BrowserTab, x: F64, y: F64) {
  tab.point_at(stage(), x * scale(tab), y * scale(tab))
}

pub fn touch(tab: BrowserTab, x: F64, y: F64, finger: Int = 1) {
  tab.finger_down(stage(), x * scale(tab), y * scale(tab), finger: finger)
}

pub fn drag(tab: BrowserTab, points: [(F64, F64)]) {
  for at, (x, y) in points {
    point(tab, x, y)
    if at == 0 { tab.pointer_down() }
  }

  tab.pointer_up()
}

// Drags down the whole of a lone cone.
pub fn swipe(tab: BrowserTab) { drag(tab, [(300.0, 118.0), (300.0, 366.0)]) }

pub fn color(tab: BrowserTab, x: F64, y: F64) -> TestColor {
  wait(300ms)
  tab.color_at(stage(), x * scale(tab), y * scale(tab))
}

pub fn hex(color: TestColor) -> Text { "{color.r.hex(2)}{color.g.hex(2)}{color.b.hex(2)}" }

// Reading the page

// The value that's shown beside a name.
pub fn figure(tab: BrowserTab, name: Str) -> Text {
  place = tab.texts(css("dl dt")).find(name) else panic("there's no figure called {name}")
  tab.texts(css("dl dd"))[place]
}

pub fn figures(tab: BrowserTab, names: [Str]) -> List<Text> { names.map(name => figure(tab, name)) }

// A figure's digits, so that "−$1,234.50" is 123450.
pub fn number(tab: BrowserTab, name: Str) -> Int {
  digits = figure(tab, name).bytes.filter(byte => byte.is_digit())
  digits.utf8_lossy().to_int() else panic("{name} isn't a number")
}

pub fn tray(tab: BrowserTab) -> List<Text> { tab.texts(css(".in-tray")) }

// What the strip says during a night, or the report after it.
pub fn advice_shown(tab: BrowserTab) -> Text { tab.texts(css(".advice"))[0] }

pub fn clock(tab: BrowserTab) -> Text { tab.texts(css(".clock h2"))[0] }

pub const coupon_switch = "Hand out coupons"

// Whether the coupons' switch is on, and what's shown beside it.
pub fn coupons(tab: BrowserTab) -> (Bool, Text) {
  (tab.is_checked(coupon_switch), tab.texts(css(".coupons b"))[0])
}

pub fn crowd_rows(tab: BrowserTab) -> List<Text> { tab.texts(css(".crowds tbody tr")) }

// The stars in the morning, as a screen reader gets them.
pub fn spoken_stars(tab: BrowserTab) -> List<Text> { tab.texts(css(".crowds td .sr-only")) }

pub fn top_bar(tab: BrowserTab) -> List<Text> { tab.texts(css(".top-bar p")) }

// The top bars of a new game and of `fourth_morning`.
pub const day_one: List<Text> = ["Day 1 · Monday", "Cash box $200.00"]
pub const day_four: List<Text> = ["Day 4 · Thursday", "Cash box $1,400.00"]

pub fn alerts(tab: BrowserTab) -> List<Text> { tab.texts(role(:alert)) }

pub const refusal = "Your saved game couldn't be read, so a new one has started."

pub fn shows_refusal(tab: BrowserTab) -> Bool { alerts(tab).has(refusal) }
