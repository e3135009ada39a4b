// Draws the customers and the owner. Each person is drawn with their feet at the origin, facing
// left.
import browser

import ../rules/crowd { Crowd, Miss }
import ../rules/night { coupon_cents }
import ../rules/units { dollars, short_dollars }
import ../rules/visit { Outcome }
import ./chart { crowd_color }
import ./layout { hatch_x }
import ./pen { Pen, box, cream, disc, ink, label, line, noise, oval, polygon, rgb }
import ./walkers { Walker }

const skins: List<Text> = ["#f6d1b0", "#e3ac7e", "#c58654", "#96603a", "#6b4228"]
const hairs: List<Text> = ["#241a17", "#54321c", "#a4642a", "#d9b866", "#b9b4b0"]
const dyes: List<Text> = ["#37e0c8", "#ff5a5a", "#ffe14d", "#8f7bff", "#241a17"]

// How long a remark stays over someone's head.
const remark_ticks = 15.0

table remark(why: Miss) -> Str {
  :too_dear => "Too pricey"
  :too_slow => "Can't wait"
  :too_late => "None left?"
  :gave_up  => "I give up!"
}

fn pick(choices: [Text], person: Int, salt: Int) -> Text {
  choices[(noise(person, salt) * F64(choices.size)).to_int_clamped(0, choices.size - 1)]
}

pub fn draw_walker(pen: Pen, walker: Walker) {
  (person, crowd) = (walker.customer.arrival, walker.customer.crowd)
  swing = (walker.stride / 13.0).sin()
  size = 0.94 + 0.14 * noise(person, 1)
  coat = crowd_color(crowd).toward(rgb(0x1c1830), 0.08 + 0.3 * noise(person, 2))

  pen.save()
  pen.translate(walker.x, walker.y)
  pen.scale(size, size)
  oval(pen, "#00000045", 0.0, 2.0, 20.0, 4.5)
  feet = [-4.0 + 11.0 * swing, 5.0 - 11.0 * swing]
  if walker.errand == :waiting { draw_rim(pen, feet) }
  for foot in feet {
    line(pen, "#272638", 9.0, [(foot / 3.0, -42.0), (foot, -4.0)])
    oval(pen, "#eee6da", foot - 3.0, -1.5, 8.0, 3.5)
  }

  pen.translate(0, -2.0 * swing.abs())
  box(pen, coat.css(), -16.0, -90.0, 32.0, 54.0, radius: 12.0)
  draw_head(pen, person, crowd, walker.errand is :leaving(:missed(_)))
  draw_outfit(pen, person, crowd)
  has_kebab = walker.errand is :leaving(:paid(_))
  hand = if has_kebab { (-22.0, -72.0) } else { (3.0 - 10.0 * swing, -50.0) }
  line(pen, coat.toward(rgb(0), 0.22).css(), 8.0, [(4.0, -79.0), (2.0, -63.0), hand])
  if has_kebab { draw_kebab(pen, -25.0, -72.0) }
  disc(pen, pick(skins, person, 3), hand.0, hand.1, 4.5)
  pen.restore()
}

// A bright edge sets those in line apart from a crowd in the same coats.
fn draw_rim(pen: Pen, feet: [F64]) {
  for foot in feet { line(pen, cream, 17.0, [(foot / 3.0, -42.0), (foot, -5.0)]) }
  box(pen, cream, -21.0, -95.0, 42.0, 64.0, radius: 16.0)
  oval(pen, cream, 1.0, -108.0, 22.0, 23.0)
}

fn draw_head(pen: Pen, person: Int, crowd: Crowd, is_cross: Bool) {
  hair = pick(if crowd == :concert { dyes } else { hairs }, person, 4)
  if noise(person, 5) < 0.4 { box(pen, hair, 1.0, -112.0, 17.0, 32.0, radius: 8.0) }
  disc(pen, hair, 2.0, -107.0, 16.0)
  disc(pen, pick(skins, person, 3), -2.0, -102.0, 14.0)
  oval(pen, hair, 0.0, -115.0, 14.0, 6.0)
  for x in [-10.0, -2.0] { disc(pen, ink, x, -104.0, 1.7) }
  line(pen, ink, 1.4, [(-10.0, -96.0), (-6.0, if is_cross { -98.0 } else { -94.0 }), (-2.0, -96.0)])
}

// A tie, a star or a woolly hat tells the crowds apart without their colors.
fn draw_outfit(pen: Pen, person: Int, crowd: Crowd) {
  match crowd {
    :office => {
      polygon(pen, "white", [(-13.0, -88.0), (0.0, -88.0), (-8.0, -66.0)])
      line(pen, "#d23b2b", 3.5, [(-7.0, -85.0), (-8.0, -66.0)])
    }
    :concert => label(pen, cream, "★", -8.0, -72.0, 15)
    :regulars => {
      oval(pen, pick(dyes, person, 6), 1.0, -117.0, 15.0, 10.0)
      box(pen, cream, -16.0, -115.0, 34.0, 6.0, radius: 3.0)
      disc(pen, cream, 3.0, -128.0, 4.0)
    }
  }
}

fn draw_kebab(pen: Pen, x: F64, y: F64) {
  disc(pen, "#6cc44c", x - 5.0, y - 20.0, 5.0)
  disc(pen, "#e5432f", x + 5.0, y - 20.0, 4.5)
  disc(pen, "#a9592a", x, y - 22.0, 5.0)
  polygon(pen, "#f0cf94", [
    (x - 10.0, y - 19.0),
    (x + 10.0, y - 19.0),
    (x + 4.0, y + 7.0),
    (x - 4.0, y + 7.0),
  ])
  polygon(pen, "white", [
    (x - 8.0, y - 9.0),
    (x + 7.5, y - 5.0),
    (x + 4.0, y + 8.0),
    (x - 4.0, y + 8.0),
  ])
}

// What people paid, or why they didn't. In a crush, whoever spoke first is the one who's heard.
pub fn draw_remarks(pen: Pen, walkers: [Walker]) {
  var taken = List<F64>()
  for walker in walkers.sorted_by(it => -it.ticks_since) {
    :leaving(outcome) = walker.errand else continue
    if walker.ticks_since >= remark_ticks or taken.any(x => (x - walker.x).abs() < 86.0) {
      continue
    }

    taken.push(walker.x)
    draw_remark(pen, walker, outcome)
  }

  for walker in walkers {
    if walker.tip > 0 { draw_tip(pen, walker) }
    if walker.coupon is some(number) { draw_coupon(pen, walker, number) }
  }
}

// A coupon is wider than a place in line, so every other one is held lower.
fn draw_coupon(pen: Pen, walker: Walker, number: Int) {
  (x, y) = (walker.x, walker.y - if number % 2 == 0 { 25.0 } else { 5.0 })
  box(pen, ink, x - 26.0, y - 11.0, 52.0, 22.0, radius: 4.0)
  box(pen, "#8ff0e4", x - 24.0, y - 9.0, 48.0, 18.0, radius: 2.0)
  label(pen, ink, "{short_dollars(coupon_cents)} off", x, y + 1.0, 14)
}

// Whoever tipped wears a gold tag for as long as they're in sight, even in a crush.
fn draw_tip(pen: Pen, walker: Walker) {
  (x, y) = (walker.x, walker.y - 48.0)
  box(pen, ink, x - 36.0, y - 13.0, 72.0, 26.0, radius: 13.0)
  box(pen, "#ffd23f", x - 34.0, y - 11.0, 68.0, 22.0, radius: 11.0)
  label(pen, ink, "{short_dollars(walker.tip)} tip", x, y + 1.0, 14)
}

fn draw_remark(pen: Pen, walker: Walker, outcome: Outcome) {
  (text, color) = match outcome {
    :paid(price) => ("+{dollars(price)}", "#a8eba0")
    :missed(why) => ("{remark(why)}", if why == :too_dear { "#ffe2a0" } else { "#ffc4b8" })
  }

  (x, y) = (walker.x, walker.y - 156.0)
  pen.global_alpha = min((remark_ticks - walker.ticks_since) / 4.0, 1.0)
  box(pen, color, x - 42.0, y - 12.0, 84.0, 24.0, radius: 12.0)
  polygon(pen, color, [(x - 6.0, y + 11.0), (x + 6.0, y + 11.0), (x - 2.0, y + 20.0)])
  label(pen, ink, text, x, y + 1.0, 14)
  pen.global_alpha = 1
}

// `bustle` goes back and forth between -1 and 1 while he's wrapping.
pub fn draw_owner(pen: Pen, bustle: F64?) {
  skin = "#d99c6a"
  sway = bustle else 0.0
  pen.save()
  pen.translate(hatch_x, 420.0 + 1.5 * sway)
  box(pen, "#fbf7ee", -38.0, -118.0, 76.0, 130.0, radius: 28.0)
  box(pen, "#d23b2b", -24.0, -92.0, 48.0, 100.0, radius: 6.0)
  disc(pen, skin, 0.0, -138.0, 26.0)
  polygon(pen, "white", [(-27.0, -151.0), (-21.0, -178.0), (21.0, -178.0), (27.0, -151.0)])
  box(pen, "#d23b2b", -27.0, -157.0, 54.0, 6.0)
  oval(pen, "#8c3a2c", 0.0, -122.0, 6.0, 4.0)
  if bustle is not none { draw_kebab(pen, 0.0, -52.0) }
  for side in [-1.0, 1.0] {
    line(pen, "#d23b2b", 4.0, [(19.0 * side, -90.0), (17.0 * side, -114.0)])
    disc(pen, ink, 9.0 * side, -141.0, 2.6)
    oval(pen, ink, 9.0 * side, -127.0, 11.0, 4.5, turn: 0.25 * side)
    hand = if bustle is none {
      (32.0 * side, -11.0)
    } else {
      (11.0 * side, -48.0 + 6.0 * side * sway)
    }

    line(pen, skin, 13.0, [(38.0 * side, -80.0), (41.0 * side, -54.0), hand])
    line(pen, "#ebe4d6", 18.0, [(31.0 * side, -100.0), (38.0 * side, -78.0)])
  }

  pen.restore()
}
