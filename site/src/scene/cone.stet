// Draws the meat: whole as it turns at night, and half cut away in the morning.
import browser
import math { tau }

import ../rules/grill { Grill }
import ../rules/meat { Meat }
import ../rules/stack { Stack, layer_grams }
import ../rules/tier { Tier, burnt_heat, cooked_heat }
import ./layout { Layout, Spot, spit_radius, tier_height, tier_y }
import ./pen { Color, Pen, box, dial, disc, ink, label, line, noise, rgb }

pub table raw_color(meat: Meat) -> Color {
  :chicken => rgb(0xf6cfa0)
  :beef    => rgb(0xb3323c)
  :lamb    => rgb(0xe9868f)
}

pub table cooked_color(meat: Meat) -> Color {
  :chicken => rgb(0xdc9230)
  :beef    => rgb(0x854622)
  :lamb    => rgb(0xae5c26)
}

fn color_at_heat(meat: Meat, heat: Int) -> Color {
  charring = F64(heat - cooked_heat) / F64(burnt_heat - cooked_heat)
  browned = raw_color(meat).toward(cooked_color(meat), (F64(heat) / F64(cooked_heat)).powi(2))
  browned.toward(rgb(0x24130c), 1.2 * charring - 0.25)
}

// A tier narrows smoothly as its outer layer is shaved.
pub fn roast_radius(layout: Layout, roast: Tier) -> F64 {
  depth = max(roast.layers.size - 1, 0)
  layout.radius(F64(depth) + F64(roast.outer_grams()) / F64(layer_grams(depth)))
}

pub fn draw_roast(pen: Pen, grill: Grill, seconds: F64) {
  layout = Layout.of(grill)
  for tier, roast in grill.tiers {
    outer = roast.layers.last() else continue
    (x, color) = (layout.tier_x(tier), color_at_heat(outer.meat, roast.heat))
    draw_slab(pen, tier, x, roast_radius(layout, roast), color, seconds * 0.9)
    draw_gauge(pen, roast, x - layout.reach() + 13.0, tier_y(tier))
  }
}

// A ring that fills as the outside cooks, a tick once it can be shaved, and then a warning.
fn draw_gauge(pen: Pen, roast: Tier, x: F64, y: F64) {
  disc(pen, ink, x, y, 11.0)
  match roast.doneness() {
    :bare | :raw => dial(pen, "#f3b9b0", x, y, 6.5, F64(roast.heat) / F64(cooked_heat))
    :cooked => {
      disc(pen, "#8fdc8a", x, y, 9.0)
      line(pen, ink, 2.2, [(x - 4.0, y), (x - 1.0, y + 3.5), (x + 4.0, y - 3.0)])
    }
    :smoking => {
      disc(pen, "#ff4b33", x, y, 9.0)
      label(pen, "white", "!", x, y + 1.0, 15)
    }
  }
}

pub fn draw_stack(pen: Pen, stack: Stack) {
  layout = Layout { spits: stack.spits() }
  for tier, wraps in stack.tiers {
    outer = wraps.last() else continue
    radius = layout.radius(F64(wraps.size))
    draw_slab(pen, tier, layout.tier_x(tier), radius, raw_color(outer), 0.0)
    draw_cut_face(pen, layout, tier, wraps)
  }
}

// Shows how wide a tier would be if the player pressed here.
pub fn draw_outline(pen: Pen, layout: Layout, spot: Spot) {
  radius = layout.radius(F64(spot.layer)) + 1.0
  (left, top) = (layout.tier_x(spot.tier) - radius, tier_y(spot.tier) - tier_height / 2.0)
  pen.stroke_style = "white"
  pen.line_width = 2
  pen.begin_path()
  pen.round_rect(left, top, 2.0 * radius, tier_height, [5.0])
  pen.stroke()
}

// Shows the layer that would be swapped, on both sides of the spit. On a bare tier, it's the spit.
pub fn draw_layer_outline(pen: Pen, layout: Layout, spot: Spot) {
  (x, top) = (layout.tier_x(spot.tier), tier_y(spot.tier) - tier_height / 2.0)
  (outer, width) = (layout.radius(F64(spot.layer)), layout.layer_width())
  for (color, thickness) in [(ink, 4.0), ("white", 2.0)] {
    pen.stroke_style = color
    pen.line_width = thickness
    for left in [x - outer, x + outer - width] {
      pen.stroke_rect(left - 1.0, top, width + 2.0, tier_height)
    }
  }
}

fn draw_cut_face(pen: Pen, layout: Layout, tier: Int, wraps: [Meat]) {
  (x, top) = (layout.tier_x(tier), tier_y(tier) - tier_height / 2.0)
  box(pen, "#5c1d1f", x, top, layout.radius(F64(wraps.size)) + 1.0, tier_height, radius: 3.0)
  for depth, meat in wraps {
    left = x + layout.radius(F64(depth)) + 0.5
    box(
      pen,
      raw_color(meat).css(),
      left,
      top + 0.5,
      layout.layer_width() - 1.0,
      tier_height - 1.0,
      radius: 3.0,
    )
  }

  box(pen, "#cfd5da", x - spit_radius, top - 0.5, 2.0 * spit_radius, tier_height + 1.0)
}

// One tier from the outside, shaded like a drum. `turn` is how far the spit has turned, in radians.
fn draw_slab(pen: Pen, tier: Int, x: F64, radius: F64, color: Color, turn: F64) {
  shadow = rgb(0x2a0d05)
  shade = pen.create_linear_gradient(x - radius, 0, x + radius, 0)
  shade.add_color_stop(0, color.toward(shadow, 0.45).css())
  shade.add_color_stop(0.3, color.toward(rgb(0xfff0d0), 0.16).css())
  shade.add_color_stop(0.6, color.css())
  shade.add_color_stop(1, color.toward(shadow, 0.55).css())

  top = tier_y(tier) - tier_height / 2.0 - 1.0
  box(pen, "#12060499", x - radius - 5.0, top + 1.0, 2.0 * radius + 10.0, tier_height, radius: 9.0)
  pen.begin_path()
  pen.round_rect(x - radius, top, 2.0 * radius, tier_height + 2.0, [7.0, 7.0, 13.0, 13.0])
  pen.fill_style = shade
  pen.fill()
  pen.stroke_style = shadow.css(alpha: 0.4)
  pen.line_width = 1.5
  pen.stroke()
  draw_flecks(pen, shadow.css(alpha: 0.22), tier, x, radius, turn)
  draw_flecks(pen, "#fff0d044", tier, x, radius, turn + 1.0)
}

// The flecks go round with the spit, which is what makes it seem to turn.
fn draw_flecks(pen: Pen, color: Str, tier: Int, x: F64, radius: F64, turn: F64) {
  pen.begin_path()
  for fleck in 0..22 {
    angle = turn + tau * noise(fleck, tier)
    if angle.cos() < 0.0 { continue }
    y = tier_y(tier) + (noise(fleck, tier + 50) - 0.55) * (tier_height - 9.0)
    pen.move_to(x + (radius - 4.0) * (angle - 0.09).sin(), y)
    pen.line_to(x + (radius - 4.0) * (angle + 0.09).sin(), y + 0.7)
  }

  pen.stroke_style = color
  pen.line_width = 2.4
  pen.stroke()
}
