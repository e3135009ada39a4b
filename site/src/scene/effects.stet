// Draws the knife, and what leaves the cone: shavings, fat and smoke.
import browser

import ../rules/grill { Grill }
import ../rules/tier { cooked_heat }
import ./cone { roast_radius }
import ./layout { Layout, counter_y, tier_y, tray_x }
import ./pen { Pen, box, disc, line, mix, noise, oval, polygon, rgb }

// How long a shaving takes to reach the tray.
pub const falling_seconds = 0.7

const stroke_seconds = 0.34

// A stroke of the knife, and when it was made.
pub data Cut { tier: Int, seconds: F64, is_by_hand: Bool }

fn edge_x(grill: Grill, tier: Int) -> F64 {
  layout = Layout.of(grill)
  layout.tier_x(tier) + roast_radius(layout, grill.tiers[tier])
}

pub fn draw_drips_and_smoke(pen: Pen, grill: Grill, seconds: F64) {
  layout = Layout.of(grill)
  for tier, roast in grill.tiers {
    if grill.flame_at(tier) == :off or roast.heat < cooked_heat / 3 { continue }
    side = if tier % 2 == 0 { 1.0 } else { -1.0 }
    x = layout.tier_x(tier) + side * (roast_radius(layout, roast) - 4.0)
    phase = seconds * 0.6 + noise(tier, 9)
    fall = phase.floor_mod(1.0).powi(5)
    oval(pen, "#ffdf80d0", x, mix(tier_y(tier) + 13.0, counter_y, fall), 2.0, 3.0 + 4.0 * fall)
    if roast.doneness() == :smoking { draw_smoke(pen, x, tier_y(tier), phase) }
  }
}

fn draw_smoke(pen: Pen, x: F64, y: F64, phase: F64) {
  for puff in 0..4 {
    age = (phase + F64(puff) / 4.0).floor_mod(1.0)
    color = rgb(0xb9b2b0).css(alpha: 0.5 * (1.0 - age))
    disc(pen, color, x + 9.0 * (age * 7.0 + F64(puff)).sin(), y - 70.0 * age, 6.0 + 15.0 * age)
  }
}

pub fn draw_cuts(pen: Pen, grill: Grill, cuts: [Cut], seconds: F64) {
  for cut in cuts { draw_shavings(pen, edge_x(grill, cut.tier), cut, seconds) }
  latest = cuts.last_where(cut => not cut.is_by_hand) else return
  progress = (seconds - latest.seconds) / stroke_seconds
  if progress <= 1.0 { draw_knife(pen, grill, latest.tier, progress) }
}

fn draw_shavings(pen: Pen, from_x: F64, cut: Cut, seconds: F64) {
  for curl, color in ["#c47a35", "#9a5224", "#e6a856"] {
    scatter = noise((cut.seconds * 100.0).to_int_clamped() + cut.tier, curl)
    fall = (seconds - cut.seconds) / falling_seconds * (1.0 + 0.5 * scatter)
    if fall > 1.0 { continue }
    x = mix(from_x + (30.0 + 60.0 * scatter) * fall, tray_x + 60.0 * scatter, fall.powi(3))
    y = mix(tier_y(cut.tier) + 8.0 * F64(curl - 1), counter_y - 14.0, fall * fall)
    oval(pen, color, x, y, 11.0, 3.5, turn: 1.5 + 7.0 * fall * (scatter - 0.3))
  }
}

// `progress` runs from 0 at the top of the tier to 1 at its foot.
pub fn draw_knife(pen: Pen, grill: Grill, tier: Int, progress: F64) {
  pen.save()
  pen.translate(edge_x(grill, tier), tier_y(tier) + mix(-14.0, 14.0, progress))
  pen.rotate(0.5)
  polygon(pen, "#dfe7ee", [(-52.0, -6.0), (34.0, -6.0), (34.0, 7.0), (-36.0, 7.0)])
  line(pen, "white", 2.0, [(-52.0, -6.0), (-36.0, 7.0), (34.0, 7.0)])
  box(pen, "#2f8a83", 33.0, -7.0, 38.0, 11.0, radius: 4.0)
  for x in [43.0, 61.0] { disc(pen, "#dfe7ee", x, -1.5, 1.7) }
  pen.restore()
}
