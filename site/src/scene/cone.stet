// Draws the meat: whole as it turns at night, and half cut away in the morning.
import browser
import math { tau }

import ../rules/meat { Meat }
import ../rules/stack { Stack }
import ./layout { Layout, Spot, spit_radius, tier_height, tier_y }
import ./pen { Color, Pen, box, ink, noise, rgb }

pub table raw_color(meat: Meat) -> Color {
  :chicken => rgb(0xf6cfa0)
  :beef    => rgb(0xb3323c)
  :lamb    => rgb(0xe9868f)
}

pub fn draw_stack(pen: Pen, stack: Stack) {
  layout = Layout { spits: stack.spits() }
  for tier, wraps in stack.tiers {
    outer = wraps.last() else continue
    radius = layout.radius(F64(wraps.size))
    draw_slab(pen, tier, layout.tier_x(tier), radius, raw_color(outer), 0.0)
    draw_cut_face(pen, layout, tier, wraps)
  }
}

// Shows how wide a tier would be if the player pressed here.
pub fn draw_outline(pen: Pen, layout: Layout, spot: Spot) {
  radius = layout.radius(F64(spot.layers)) + 1.0
  (left, top) = (layout.tier_x(spot.tier) - radius, tier_y(spot.tier) - tier_height / 2.0)
  pen.stroke_style = "white"
  pen.line_width = 2
  pen.begin_path()
  pen.round_rect(left, top, 2.0 * radius, tier_height, [5.0])
  pen.stroke()
}

fn draw_cut_face(pen: Pen, layout: Layout, tier: Int, wraps: [Meat]) {
  (x, top) = (layout.tier_x(tier), tier_y(tier) - tier_height / 2.0)
  box(pen, "#5c1d1f", x, top, layout.radius(F64(wraps.size)) + 1.0, tier_height, radius: 3.0)
  for depth, meat in wraps {
    left = x + layout.radius(F64(depth)) + 0.5
    box(
      pen,
      raw_color(meat).css(),
      left,
      top + 0.5,
      layout.layer_width() - 1.0,
      tier_height - 1.0,
      radius: 3.0,
    )
  }

  box(pen, "#cfd5da", x - spit_radius, top - 0.5, 2.0 * spit_radius, tier_height + 1.0)
}

// One tier from the outside, shaded like a drum. `turn` is how far the spit has turned, in radians.
fn draw_slab(pen: Pen, tier: Int, x: F64, radius: F64, color: Color, turn: F64) {
  shadow = rgb(0x2a0d05)
  shade = pen.create_linear_gradient(x - radius, 0, x + radius, 0)
  shade.add_color_stop(0, color.toward(shadow, 0.45).css())
  shade.add_color_stop(0.3, color.toward(rgb(0xfff0d0), 0.16).css())
  shade.add_color_stop(0.6, color.css())
  shade.add_color_stop(1, color.toward(shadow, 0.55).css())

  top = tier_y(tier) - tier_height / 2.0 - 1.0
  pen.begin_path()
  pen.round_rect(x - radius, top, 2.0 * radius, tier_height + 2.0, [7.0, 7.0, 13.0, 13.0])
  pen.fill_style = shade
  pen.fill()
  pen.stroke_style = shadow.css(alpha: 0.4)
  pen.line_width = 1.5
  pen.stroke()
  draw_flecks(pen, shadow.css(alpha: 0.22), tier, x, radius, turn)
  draw_flecks(pen, "#fff0d044", tier, x, radius, turn + 1.0)
}

// The flecks go round with the spit, which is what makes it seem to turn.
fn draw_flecks(pen: Pen, color: Str, tier: Int, x: F64, radius: F64, turn: F64) {
  pen.begin_path()
  for fleck in 0..22 {
    angle = turn + tau * noise(fleck, tier)
    if angle.cos() < 0.0 { continue }
    y = tier_y(tier) + (noise(fleck, tier + 50) - 0.55) * (tier_height - 9.0)
    pen.move_to(x + (radius - 4.0) * (angle - 0.09).sin(), y)
    pen.line_to(x + (radius - 4.0) * (angle + 0.09).sin(), y + 0.7)
  }

  pen.stroke_style = color
  pen.line_width = 2.4
  pen.stroke()
}
