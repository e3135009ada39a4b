import ../career { Career }
import ../helpers {
  first_street, house_night, open_house_cone, open_night, plain_cone, play, play_out, roast_for,
  set_burners, turnouts,
}
import ../units { clock_text }
import ../visit { Outcome }

// The tray is full, half the outside is chicken, and the switch is on.
fn coupon_night(price: Price, stars: Stars = Stars {}) -> Night {
  stack = Stack { tiers: [Meat.chicken, :beef, :chicken, :beef].map(meat => List.filled(12, meat)) }
  var night = Night(first_street(), :old, stack, price, stars: stars)
  roast_for(edit night.grill, 180)

  // More of the beef has dripped away, so less of it is shaved.
  for tier, grams in [156, 145, 155, 144] { _ = night.grill.shave(tier, grams) }
  expect night.grill.tray.grams() == tray_grams and night.grill.showing(:chicken) == 50
  night.offers_coupons = true
  night
}

fn outcome_for(edit night: Night, customer: Customer) -> Outcome? {
  night.greet(customer)
  play(edit night, 2)
  night.visits.last()?.outcome
}

test "a coupon goes to someone who is up to $1 short, and to nobody else" {
  (most, outcome, left) = each(
    (900, Outcome.paid(900), 10),
    (899, Outcome.paid(800), 9),
    (800, Outcome.paid(800), 9),
    (799, Outcome.missed(:too_dear), 10),
  )
  var night = coupon_night(900)
  expect outcome_for(edit night, person(:concert, most, 99)) == outcome
  expect (night.coupons_left(), night.price) == (left, 900)
}

test "someone who is a cent short walks on if the switch is off or no coupon is left" {
  (is_on, used) = each((false, 0), (true, 10))
  var night = coupon_night(900)
  night.offers_coupons = is_on
  night.coupon_holders = List.filled(used, person(:office, 700, 99))
  expect outcome_for(edit night, person(:concert, 899, 99)) == :missed(:too_dear)
  expect night.coupons_left() == 10 - used
}

test "the stars and the bonus count toward whether someone gets a coupon" {
  (board, outcome, left) = each(
    (850, Outcome.paid(850), 10),
    (900, Outcome.paid(800), 9),
    (950, Outcome.paid(850), 9),
    (1000, Outcome.missed(:too_dear), 10),
  )
  var night = coupon_night(board, stars: Stars { office: 2 })
  expect outcome_for(edit night, person(:office, 800, 99)) == outcome
  expect night.coupons_left() == left
}

test "the corner counts toward whether someone gets a coupon" {
  (budget, outcome) =
    each((725, Outcome.paid(900)), (625, Outcome.paid(800)), (624, Outcome.missed(:too_dear)))
  var night = Night { ..coupon_night(900), street: Street { seed: 1, day: 1, corner: :arena } }
  expect outcome_for(edit night, person(:concert, budget, 99)) == outcome
}

test "someone who won't wait uses no coupon, and counts as too slow" {
  var night = coupon_night(900)
  expect outcome_for(edit night, person(:concert, 850, 1)) == :missed(:too_slow)
  expect night.coupons_left() == 10
}

test "a coupon's holder pays $1 less than they joined for, whatever changes afterward" {
  var night = coupon_night(900)
  night.greet(person(:concert, 850, 99))
  night.price = 1200
  night.offers_coupons = false
  play(edit night, 2)
  expect (night.served(), night.takings(), night.coupons_left()) == (1, 800, 9)
}

test "a coupon doesn't come back if its holder gives up, or the stand closes on them" {
  why = each(Miss.gave_up, Miss.too_late)
  holder = person(:office, 1550, 120)
  var night = plain_night(:beef, 10, 1600)
  night.offers_coupons = true
  night.greet(holder)
  set_burners(edit night, :off)
  if why == :gave_up { play(edit night, 160) } else { night.close() }
  expect night.visits.first_where(visit => visit.customer == holder)?.outcome == :missed(why)
  expect (night.takings(), night.coupons_left()) == (0, 9)
}

fn open_with_coupons(career: Career, stack: Stack, price: Price) -> Night {
  var night = open_night(career, stack, price)
  expect not night.offers_coupons and night.coupons_left() == 10
  night.offers_coupons = true
  night
}

fn money(night: Night) -> (Int, Int, Int) { (night.takings(), night.tips(), night.profit()) }

test "ten coupons sell the house cone at $11, and their holders tip and rate it like anyone else" {
  var career = Career(1)
  var night = open_with_coupons(career, career.suggested_stack(), 1100)
  play(edit night, 105 * ticks_a_minute)
  expect night.coupons_left() == 0
  play_out(edit night)
  career.settle(night)
  expect (night.served(), night.visits.count(visit => visit.outcome == :paid(1000))) == (29, 10)
  expect money(night) == (30_900, 4500, 15_232)
  expect turnouts(night) == [(18, 18, 32, 0, 0), (11, 9, 24, 8, 0), (0, 0, 42, 0, 0)]
  expect career.stars == Stars { office: 4 }
}

test "with no coupons handed out, the house cone sells less at $11" {
  night = house_night(Career(1), 1100, :medium, closing_tick)
  expect (night.served(), night.coupons_left()) == (18, 10)
  expect money(night) == (19_800, 3500, 3132)
}

test "with coupons, plain beef sells out at $8.50" {
  var night = open_with_coupons(Career(1), plain_cone(:beef, 8), 850)
  play_out(edit night)
  expect (night.served(), night.coupons_left()) == (47, 0)
  expect night.is_out_of_meat() and clock_text(night.tick) == "1:18 am"
  expect money(night) == (38_950, 700, 21_996)
}

test "coupons that are left over don't carry over, and neither does the switch" {
  var career = Career(1)
  var night = open_with_coupons(career, plain_cone(:beef, 8), 1100)
  set_burners(edit night, :low)
  play_out(edit night)
  career.settle(night)
  expect (night.served(), night.turnout(:concert).served, night.coupons_left()) == (6, 6, 4)
  expect night.takings() == 6000
  expect not open_house_cone(career, 800).offers_coupons
    and open_house_cone(career, 800).coupons_left() == 10
}
