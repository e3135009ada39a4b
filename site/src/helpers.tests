// Steps that the page tests share.
import json
import test_tabs { BrowserTab, TestColor, css, open_blank_tab, wait }

import ./rules/career { Career, Entry }
import ./rules/snapshot { Snapshot }
import ./rules/stack { house_cone }

// The version before tips saved this at 10:43 pm. It has sold 13 kebabs at $6, its tray has 300 g,
// and a regular is at the front of the line.
pub const open_before_tips: Str = embed "rules/samples/before_tips_open.json"

pub fn stage() -> Text { css(".stage") }

pub fn new_game() -> BrowserTab {
  tab = open_blank_tab()
  tab.set_frame_rate(4)
  tab.visit("/")
  tab
}

pub fn game_with(profits: [Int]) -> BrowserTab { saved_game(save_with(profits)) }

// A saved game in which these were the profits. Night n stacked 2n kg and sold 10n kebabs.
pub fn save_with(profits: [Int]) -> Text {
  books = List.filled_by(profits.size, at => {
    day = at + 1
    Entry { day, stacked: 2000 * day, served: 10 * day, wasted: 300 * day, profit: profits[at] }
  })

  """
    \{
      "career": \{ "seed": 1, "cash": {20_000 + profits.sum()}, "books": {json.encode(books)} },
      "stack": {json.encode(house_cone(1, 10_000, 99))},
      "opening_price": 850
    }
    """
}

pub fn first_morning() -> BrowserTab { saved_game(first_save()) }

// The game whose seed is 1, on its first morning.
pub fn first_save() -> Text {
  career = Career(1)
  json.encode(Snapshot { career, stack: career.suggested_stack(), opening_price: 850 })
}

pub fn saved_game(saved: Str, has_touch: Bool = false) -> BrowserTab {
  tab = open_blank_tab()
  if has_touch { tab.add_touch_screen() }
  tab.set_frame_rate(4)
  tab.store(:local, "game", saved)
  tab.visit("/")
  tab
}

fn scale(tab: BrowserTab) -> F64 { tab.bounding_box(stage()).height / 560.0 }

// These take the scene's own units. A lone spit is at x = 248, its layers are 12 wide and begin 4
// from there, and the middles of its tiers run from y = 366.5 up to 118.5.
pub fn point(tab: BrowserTab, x: F64, y: F64) {
  tab.point_at(stage(), x * scale(tab), y * scale(tab))
}

pub fn touch(tab: BrowserTab, x: F64, y: F64, finger: Int = 1) {
  tab.finger_down(stage(), x * scale(tab), y * scale(tab), finger: finger)
}

pub fn color(tab: BrowserTab, x: F64, y: F64) -> TestColor {
  wait(300ms)
  tab.color_at(stage(), x * scale(tab), y * scale(tab))
}

pub fn hex(color: TestColor) -> Text { "{color.r.hex(2)}{color.g.hex(2)}{color.b.hex(2)}" }

// The value that's shown beside a name.
pub fn figure(tab: BrowserTab, name: Str) -> Text {
  place = tab.texts(css("dl dt")).find(name) else panic("there's no figure called {name}")
  tab.texts(css("dl dd"))[place]
}

pub fn tray(tab: BrowserTab) -> List<Text> { tab.texts(css(".in-tray")) }

pub fn open_stand(tab: BrowserTab) { tab.click(css("button", showing: "and open")) }

pub fn close_early(tab: BrowserTab) {
  tab.click("Close early")
  tab.click("Close now")
}

pub fn choose_meat(tab: BrowserTab, meat: Str) { tab.click(css(".meat", showing: meat)) }

// Starts bare, and wraps a cone of one meat.
pub fn wrap_cone(tab: BrowserTab, meat: Str, layers: Int) {
  tab.click("Start bare")
  choose_meat(tab, meat)
  for _ in 0..layers { tab.click("Wrap a layer") }
}

pub fn open_at(tab: BrowserTab, cents: Int) {
  tab.type("Price of a kebab", "{cents}")
  open_stand(tab)
}

// A whole night takes 40 seconds at this speed.
pub fn play_to_closing(tab: BrowserTab) {
  tab.click("4×")
  wait(41s)
}

// A second click at once would be taken for a double click, so this waits after each.
pub fn buy(tab: BrowserTab, upgrades: [Str]) {
  tab.click(css("[role=tab]", showing: "Shop"))
  for upgrade in upgrades {
    tab.click(css(".shop [aria-label^='Buy {upgrade} for']"))
    wait(1s)
  }
}

// On the morning of day 6, this owner has spent $1,560 of $2,200 on all but the restaurant.
pub fn fully_equipped() -> BrowserTab {
  tab = game_with([200_000, 0, 0, 0, 0])
  buy(tab, ["Sharp knife", "Electric carver", "Station Steps", "Second spit", "Arena Gate"])
  tab
}

pub fn figures(tab: BrowserTab, names: [Str]) -> List<Text> { names.map(name => figure(tab, name)) }

// What the strip says during a night, or the report after it.
pub fn advice(tab: BrowserTab) -> Text { tab.texts(css(".tip"))[0] }
