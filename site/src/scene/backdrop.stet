// Draws the sky, the city and the corner that the stand is on.
import browser

import ../rules/street { Street }
import ../rules/units { clock_text, ticks_an_hour }
import ./layout { pavement_y, scene_height }
import ./pen { Color, Pen, box, cream, disc, glow, ink, label, line, noise, oval, polygon, rgb }

// `tick` is none in the morning.
pub data Backdrop { street: Street, tick: Int?, width: F64, seconds: F64 }

// This is 0 by day, a half at opening time and 1 once night has fallen.
fn Backdrop.darkness(self) -> F64 {
  tick = @tick else return 0.0
  min(0.5 + F64(tick) / F64(5 * ticks_an_hour), 1.0)
}

// A color as it looks in the light that there is.
fn Backdrop.lit(self, hex: Int) -> Text { rgb(hex).toward(rgb(0x14112b), 0.74 * @darkness()).css() }

fn Backdrop.is_concert_on(self) -> Bool {
  @tick is some(tick) and @street.concert_start() <= tick < @street.concert_end()
}

pub fn Backdrop.draw(self, pen: Pen) {
  @draw_sky(pen)
  if @is_concert_on() { @draw_searchlights(pen) }
  @draw_offices(pen)
  match @street.corner {
    :alley => @draw_alley(pen)
    :station => @draw_station(pen)
    :arena => @draw_arena(pen)
  }

  @draw_pavement(pen)
  if @street.is_rainy() { @draw_rain(pen) }
}

fn Backdrop.sky_color(self, day: Int, dusk: Int, night: Int) -> Text {
  clear = rgb(day).toward(rgb(dusk), 2.0 * @darkness())
  clouded = clear.toward(rgb(0x7d8794), if @street.is_rainy() { 0.7 } else { 0.0 })
  clouded.toward(rgb(night), 2.0 * @darkness() - 1.0).css()
}

fn Backdrop.draw_sky(self, pen: Pen) {
  sky = pen.create_linear_gradient(0, 0, 0, 320)
  sky.add_color_stop(0, @sky_color(0x6db7e8, 0x4a3f86, 0x0a0a24))
  sky.add_color_stop(1, @sky_color(0xffe9c4, 0xff9457, 0x35245a))
  pen.fill_style = sky
  pen.fill_rect(0, 0, @width, pavement_y)

  starlight = rgb(0xffffff).css(alpha: max(1.6 * @darkness() - 0.9, 0.0))
  for star in 0..70 {
    disc(pen, starlight, @width * noise(star, 1), 190.0 * noise(star, 2), 1.0)
  }

  if @street.is_rainy() { return }
  glow(pen, rgb(0xfff3c8), 0.8 - 0.6 * @darkness(), 870.0, 66.0, 90.0)
  disc(pen, "#fff7dd", 870.0, 66.0, 28.0 - 8.0 * @darkness())
}

fn Backdrop.draw_searchlights(self, pen: Pen) {
  for beam, color in ["#ff6bd630", "#7fd4ff30", "#ffe08a28"] {
    (foot, phase) = (720.0 + 70.0 * F64(beam), @seconds * 0.7 + 2.1 * F64(beam))
    tip = foot + 230.0 * phase.sin()
    polygon(pen, color, [(foot, 330.0), (tip - 42.0, 0.0), (tip + 42.0, 0.0)])
  }
}

// The windows go dark as the offices empty.
fn Backdrop.draw_offices(self, pen: Pen) {
  occupied = if @tick is some(tick) { max(0.8 - F64(tick) / 700.0, 0.1) } else { 0.0 }
  glass = @lit(0xb9d3e6)
  for tower in 0..(@width / 84.0).ceil().to_int_clamped(0, 40) {
    (x, top) = (84.0 * F64(tower), 110.0 + 120.0 * noise(tower, 3))
    box(pen, @lit(if tower % 2 == 0 { 0x8497b5 } else { 0x7385a6 }), x, top, 80.0, pavement_y - top)
    for pane in 0..40 {
      color = if noise(pane, tower) < occupied { "#ffd98a" } else { glass }
      box(pen, color, x + 9.0 + 17.0 * F64(pane % 4), top + 12.0 + 22.0 * F64(pane / 4), 10.0, 12.0)
    }
  }
}

fn Backdrop.draw_alley(self, pen: Pen) {
  box(pen, @lit(0x7d4638), 0.0, 290.0, @width, 180.0)
  bricks = [@lit(0xa85c45), @lit(0x9a523f), @lit(0xb3684c)]
  for row in 0..10 {
    for column in 0..(@width / 46.0 + 2.0).to_int_clamped(0, 80) {
      x = 46.0 * F64(column) - 23.0 * F64(row % 2)
      color = bricks[(3.0 * noise(row, column)).to_int_clamped(0, 2)]
      box(pen, color, x, 292.0 + 18.0 * F64(row), 44.0, 16.0)
    }
  }

  box(pen, @lit(0xc9b9a5), 0.0, 282.0, @width, 10.0)
  @draw_billing(pen, 780.0, 216.0)
}

fn Backdrop.draw_station(self, pen: Pen) {
  box(pen, @lit(0xd9c7a3), 0.0, 236.0, @width, 234.0)
  box(pen, @lit(0xb39e78), 0.0, 228.0, @width, 14.0)
  for arch in 0..(@width / 120.0).ceil().to_int_clamped(0, 30) {
    x = 60.0 + 120.0 * F64(arch)
    box(
      pen,
      rgb(0x4d5668).toward(rgb(0xb98a4e), @darkness()).css(),
      x - 38.0,
      296.0,
      76.0,
      190.0,
      radius: 38.0,
    )
  }

  for step in 0..4 {
    box(
      pen,
      @lit(if step % 2 == 0 { 0xc4b8a6 } else { 0x9e9484 }),
      0.0,
      430.0 + 10.0 * F64(step),
      @width,
      10.0,
    )
  }

  box(pen, "#1d4f9c", 670.0, 252.0, 220.0, 32.0, radius: 5.0)
  label(pen, "white", "CENTRAL STATION", 780.0, 269.0, 19)
  @draw_billing(pen, 780.0, 162.0)
}

fn Backdrop.draw_arena(self, pen: Pen) {
  oval(pen, @lit(0xd8dbe8), 780.0, 290.0, 420.0, 130.0)
  for rib, across in [350.0, 280.0, 210.0, 140.0, 70.0] {
    oval(pen, @lit(if rib % 2 == 0 { 0xb9bed6 } else { 0xd8dbe8 }), 780.0, 290.0, across, 130.0)
  }

  box(pen, @lit(0x6a5f96), 0.0, 280.0, @width, 190.0)
  for gate in 0..(@width / 60.0).ceil().to_int_clamped(0, 60) {
    x = 60.0 * F64(gate)
    hue = (F64(gate) * 24.0 + if @is_concert_on() { @seconds * 60.0 } else { 0.0 }).to_fixed(0)
    box(pen, "hsl({hue} 85% 65%)", x + 4.0, 286.0, 52.0, 7.0, radius: 3.0)
    box(pen, "hsl({hue} 70% 65% / 0.22)", x + 10.0, 312.0, 40.0, 158.0, radius: 4.0)
  }

  box(pen, "#2a1238", 700.0, 164.0, 160.0, 40.0, radius: 8.0)
  label(pen, "#ffc857", "A R E N A", 780.0, 184.0, 24)
  @draw_billing(pen, 780.0, 200.0)
}

// A billboard for tonight's concert, if there's room for all of it.
fn Backdrop.draw_billing(self, pen: Pen, x: F64, top: F64) {
  if x + 112.0 > @width { return }
  glow(pen, rgb(0xff6bd6), 0.25 * @darkness(), x, top + 33.0, 170.0)
  box(pen, "#e26bd2", x - 112.0, top, 224.0, 66.0, radius: 8.0)
  box(pen, "#2a1238", x - 109.0, top + 3.0, 218.0, 60.0, radius: 6.0)
  label(pen, cream, @street.band(), x, top + 25.0, 19)
  label(
    pen,
    "#f3a6e8",
    "LIVE TONIGHT · ends {clock_text(@street.concert_end())}",
    x,
    top + 48.0,
    12,
  )
}

fn Backdrop.draw_pavement(self, pen: Pen) {
  box(pen, @lit(0xa59d98), 0.0, pavement_y, @width, scene_height - pavement_y)
  joint = @lit(0x857d7a)
  for y in [pavement_y, 494.0, 526.0] { box(pen, joint, 0.0, y, @width, 2.0) }
  for slab in 0..(@width / 80.0 + 2.0).to_int_clamped(0, 50) {
    x = 80.0 * F64(slab)
    line(pen, joint, 2.0, [(x, pavement_y + 1.0), (x + (x - 500.0) * 0.2, scene_height)])
  }
}

fn Backdrop.draw_rain(self, pen: Pen) {
  for drop in 0..130 {
    y = (scene_height * noise(drop, 5) + 620.0 * @seconds).floor_mod(scene_height)
    x = (@width + 100.0) * noise(drop, 6) - 0.18 * y
    line(pen, "#d5e6ff70", 1.2, [(x, y), (x - 3.0, y + 17.0)])
  }
}
