// Draws the prize: a restaurant next door to the stand, and the confetti at its opening.
import browser

import ./layout { pavement_y, scene_height }
import ./pen { Pen, box, cream, disc, glow, ink, label, line, noise, oval, rgb }

pub fn draw(pen: Pen) {
  box(pen, "#1f5e59", 612.0, 268.0, 310.0, pavement_y - 268.0)
  box(pen, ink, 604.0, 266.0, 326.0, 42.0, radius: 6.0)
  label(pen, "#ffc857", "★  DOWN TO THE SPIT  ★", 767.0, 288.0, 21)
  for x in [676.0, 858.0] { draw_window(pen, x) }
  box(pen, "#d23b2b", 739.0, 326.0, 56.0, pavement_y - 326.0)
  box(pen, "#ffd98a", 747.0, 336.0, 40.0, 60.0, radius: 4.0)
  disc(pen, "#ffc857", 785.0, 410.0, 3.5)
  glow(pen, rgb(0xffc857), 0.25, 767.0, 380.0, 220.0)
}

fn draw_window(pen: Pen, x: F64) {
  box(pen, "#ffd98a", x - 50.0, 326.0, 100.0, 108.0, radius: 6.0)
  line(pen, ink, 2.0, [(x, 327.0), (x, 346.0)])
  oval(pen, "#d23b2b", x, 350.0, 13.0, 6.0)
  line(pen, "#8a5a33", 5.0, [(x, 404.0), (x, 431.0)])
  box(pen, cream, x - 22.0, 398.0, 44.0, 9.0, radius: 3.0)
  for side in [-1.0, 1.0] {
    line(pen, "#8a5a33", 4.0, [(x + 40.0 * side, 392.0), (x + 40.0 * side, 432.0)])
    line(pen, "#8a5a33", 4.0, [
      (x + 40.0 * side, 416.0),
      (x + 26.0 * side, 416.0),
      (x + 26.0 * side, 432.0),
    ])
  }
}

pub fn draw_confetti(pen: Pen, width: F64, seconds: F64) {
  for piece in 0..140 {
    x = width * noise(piece, 11) + 14.0 * (seconds * 2.0 + F64(piece)).sin()
    y = scene_height * noise(piece, 12) + seconds * (60.0 + 70.0 * noise(piece, 13))
    oval(
      pen,
      "hsl({piece * 47} 90% 65%)",
      x,
      y.floor_mod(scene_height),
      6.0,
      2.5,
      turn: seconds * 3.0 + F64(piece),
    )
  }
}
