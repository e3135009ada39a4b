// Draws the stand: its kitchen, burners, awning and counter.
import browser

import ../rules/flame { Flame, burners_a_spit, tiers_a_burner }
import ../rules/meat { Meat }
import ../rules/tray { Mix, tray_grams }
import ./cone { cooked_color, raw_color }
import ./layout {
  Layout, cone_foot, cone_top, counter_y, hatch_x, spit_radius, tier_height, tier_y, tray_x,
}
import ./pen { Pen, box, cream, disc, glow, ink, label, line, noise, oval, rgb }

const left = 16.0
const width = 572.0

pub fn draw_kitchen(pen: Pen) {
  glow(pen, rgb(0xffb45e), 0.3, 380.0, 330.0, 480.0)
  box(pen, "#ecd7ac", left, 50.0, width, counter_y - 50.0)
  for column in 0..22 {
    x = left + 26.0 * F64(column)
    if column % 2 == 0 { box(pen, "#2f8a83", x, 338.0, 26.0, 26.0) }
    box(pen, "#c9a877", x, 50.0, 1.0, counter_y - 50.0)
  }

  for row in 0..14 {
    box(pen, "#c9a877", left, 52.0 + 26.0 * F64(row), width, 1.0)
  }
}

// `flames` has one for each burner of every spit.
pub fn draw_machines(pen: Pen, layout: Layout, flames: [Flame], seconds: F64) {
  for spit in 0..layout.spits {
    (x, reach) = (layout.spit_x(spit), layout.reach())
    box(pen, "#8e969e", x - reach - 2.0, cone_top - 14.0, 2.0 * reach + 4.0, 330.0, radius: 10.0)
    box(pen, "#1b1517", x - reach + 2.0, cone_top - 8.0, 2.0 * reach - 4.0, 324.0, radius: 7.0)
  }

  for burner, flame in flames { draw_burner(pen, layout, burner, flame, seconds) }
  for spit in 0..layout.spits {
    x = layout.spit_x(spit)
    box(pen, "#cfd5da", x - spit_radius, 60.0, 2.0 * spit_radius, counter_y - 60.0)
    box(pen, "#aab2ba", x - 30.0, cone_foot + 1.0, 60.0, 5.0, radius: 3.0)
  }
}

fn draw_burner(pen: Pen, layout: Layout, burner: Int, flame: Flame, seconds: F64) {
  (x, y) = (layout.spit_x(burner / burners_a_spit), tier_y(burner * tiers_a_burner + 1))
  (across, down) = (layout.reach() - 8.0, tier_height * 1.5 - 3.0)
  flicker = 0.95 + 0.05 * (seconds * 9.0 + F64(burner) * 2.0).sin()
  heat = F64(flame.power) / F64(Flame.high.power) * flicker
  plate = rgb(0x2b2528).toward(rgb(0x7c1a0a), heat)
  box(pen, plate.css(), x - across, y - down, 2.0 * across, 2.0 * down, radius: 6.0)

  element = rgb(0x3b3438).toward(rgb(0xf0501a), heat * 1.4).toward(rgb(0xffd060), heat * 2.0 - 1.3)
  for bar in -3..=3 {
    bar_y = y + 11.5 * F64(bar)
    line(pen, element.css(), 2.5, [(x - across + 8.0, bar_y), (x + across - 8.0, bar_y)])
  }
}

pub fn draw_front(pen: Pen) {
  for x in [left - 4.0, left + width - 8.0] { box(pen, "#17423f", x, 50.0, 12.0, 450.0) }
  box(pen, "#1f5e59", left - 4.0, counter_y, width + 8.0, 88.0)
  for plank in 1..20 {
    box(pen, "#17423f", left + 28.6 * F64(plank), counter_y, 2.0, 88.0)
  }

  box(pen, "#00000044", left - 4.0, counter_y + 12.0, width + 8.0, 7.0)
  box(pen, "#c3cad0", left - 10.0, counter_y, width + 24.0, 13.0, radius: 4.0)
  draw_awning(pen)
}

fn draw_awning(pen: Pen) {
  for stripe in 0..15 {
    (x, color) = (2.0 + 40.0 * F64(stripe), if stripe % 2 == 0 { "#d23b2b" } else { cream })
    oval(pen, "#00000030", x + 20.0, 73.0, 20.0, 13.0)
    box(pen, color, x, 46.0, 40.0, 22.0)
    oval(pen, color, x + 20.0, 68.0, 20.0, 13.0)
  }

  box(pen, ink, left, 8.0, width, 42.0, radius: 7.0)
  label(pen, "#ffc857", "K E B A B S   T I L L   L A T E", left + width / 2.0, 30.0, 22)
  for x in [44.0, 72.0, 100.0, 504.0, 532.0, 560.0] {
    glow(pen, rgb(0xffc857), 0.5, x, 29.0, 15.0)
    disc(pen, cream, x, 29.0, 4.0)
  }
}

// The board over the hatch, which is what customers go by.
pub fn draw_board(pen: Pen, headline: Str, detail: Str) {
  for side in [-34.0, 34.0] {
    line(pen, ink, 2.0, [(hatch_x + side, 70.0), (hatch_x + side, 112.0)])
  }

  box(pen, "#8a5a33", hatch_x - 51.0, 108.0, 104.0, 84.0, radius: 6.0)
  box(pen, "#22302c", hatch_x - 47.0, 112.0, 96.0, 76.0, radius: 3.0)
  label(pen, cream, headline, hatch_x + 1.0, 139.0, 26)
  label(pen, "#ffc857", detail, hatch_x + 1.0, 169.0, 14)
}

// There's a curl of meat in the tray for every five grams. The meats lie side by side, each as wide
// as its share, and keep enough of their raw color to be told apart.
pub fn draw_tray(pen: Pen, tray: Mix) {
  curls = Meat.all.flat_map(meat => List.filled(tray.grams_of(meat).ceil_div(5), meat))
  spread = min(30.0 + 2.0 * F64(curls.size), 150.0)
  for curl, meat in curls {
    offset = ((F64(curl) + 0.5) / F64(curls.size) - 0.5) * spread
    y = counter_y - 13.0 - noise(curl, 7) * F64(curls.size) * 0.15 * (1.0 - offset.abs() / 110.0)
    color = cooked_color(meat).toward(raw_color(meat), 0.4 + 0.2 * F64(curl % 3))
    oval(pen, color.css(), tray_x + offset, y, 8.0, 3.5, turn: noise(curl, 8) - 0.5)
  }
}

pub fn draw_tray_label(pen: Pen, grams: Int) {
  box(pen, "#dde2e6", tray_x - 88.0, counter_y - 12.0, 176.0, 20.0, radius: 5.0)
  contents = if grams == tray_grams { "FULL" } else { "{grams} g" }
  label(pen, ink, "TRAY {contents}", tray_x, counter_y - 1.0, 12)
}
