// Draws the night's forecast as a bar for each half hour, in CSS pixels.
import browser

import ../rules/crowd { Crowd }
import ../rules/night { Night }
import ../rules/street { Street, slots, ticks_a_slot }
import ../rules/units { clock_text, closing_tick }
import ./pen { Color, Pen, box, label, rgb }

pub table crowd_color(crowd: Crowd) -> Color {
  :office   => rgb(0x5fa8f5)
  :concert  => rgb(0xe26bd2)
  :regulars => rgb(0x6cc47c)
}

pub const sales_color = rgb(0xffc857)

// These have to match --panel and --faint in style.css, since the chart is drawn on a panel.
const panel_color = "#241b18"
const faint_color = "#bfae9c"

const number_height = 14.0

pub data Chart { pen: Pen, width: F64, height: F64, street: Street }

fn Chart.floor(self) -> F64 { @height - 16.0 }

fn Chart.slot_width(self) -> F64 { @width / F64(slots) }

fn Chart.total(self, slot: Int) -> F64 { Crowd.all.sum(crowd => @street.forecast(crowd, slot)) }

// The tallest bar leaves room above it for its number.
fn Chart.pixels_a_person(self) -> F64 {
  (@floor() - 15.0) / (List.filled_by(slots, slot => @total(slot)).max() else 1.0)
}

fn Chart.bar_height(self, crowd: Crowd, slot: Int, scale: F64) -> F64 {
  (@street.forecast(crowd, slot) * scale).round()
}

// The middle of the number over a bar.
fn Chart.number_y(self, slot: Int, scale: F64) -> F64 {
  @floor() - Crowd.all.sum(crowd => @bar_height(crowd, slot, scale)) - number_height / 2.0
}

pub fn Chart.draw_forecast(self) {
  scale = @pixels_a_person()
  for slot in 0..slots {
    left = F64(slot) * @slot_width()
    var top = @floor()
    for crowd in reverse Crowd.all {
      height = @bar_height(crowd, slot, scale)
      top -= height
      box(@pen, crowd_color(crowd).css(), left + 1.5, top, @slot_width() - 3.0, height)
    }

    if slot % 2 == 0 {
      hour = clock_text(slot * ticks_a_slot).replace(":00", "")
      label(@pen, faint_color, hour, left + 17.0, @height - 6.0, 11)
    }
  }
}

// Dims the hours that have gone, and shows what was sold in them.
pub fn Chart.draw_sales(self, night: Night) {
  now_x = @width * F64(night.tick) / F64(closing_tick)
  box(@pen, "{panel_color}70", 0.0, 0.0, now_x, @floor())
  scale = @pixels_a_person()
  for slot in 0..slots {
    height = (F64(night.served_in(slot)) * scale).round()
    left = (F64(slot) + 0.35) * @slot_width()
    box(@pen, sales_color.css(), left, @floor() - height, 0.3 * @slot_width(), height)
  }

  // The time line has a gap where it would cross the number.
  gap_top = @number_y(min(night.tick / ticks_a_slot, slots - 1), scale) - number_height / 2.0
  gap_foot = gap_top + number_height
  box(@pen, "white", now_x - 1.0, 0.0, 2.0, gap_top)
  box(@pen, "white", now_x - 1.0, gap_foot, 2.0, @floor() - gap_foot)
}

// These go on last, with a dark edge, so that neither the dimming nor the sales can hide them.
pub fn Chart.draw_numbers(self) {
  scale = @pixels_a_person()
  for slot in 0..slots {
    (x, y) = ((F64(slot) + 0.5) * @slot_width(), @number_y(slot, scale))
    label(@pen, faint_color, @total(slot).to_fixed(0), x, y, 11, edge: panel_color)
  }
}
