import ./crowd { Crowd }
import ./gear { Corner }
import ./helpers {
  count_missed, first_street, passers_by, plain_cone, play, play_out, roast_for, set_burners,
}
import ./meat { Meat }
import ./stack { house_cone }
import ./tray { Mix }
import ./visit { Outcome }

fn plain_night(meat: Meat, layers: Int, price: Price, seed: Int = 1) -> Night {
  Night(first_street(seed: seed), :old, plain_cone(meat, layers), price)
}

// A night whose outside is cooked, before anyone has come.
fn ready(meat: Meat, price: Price) -> Night {
  var night = plain_night(meat, 10, price)
  roast_for(edit night.grill, 180)
  night
}

fn person(crowd: Crowd, budget: Int, patience: Int) -> Customer {
  Customer { arrival: -1, crowd, budget, patience }
}

test "someone joins only if the price and the wait both suit them" {
  var night = ready(:beef, 800)
  expect night.quoted_wait() == 8
  night.greet(person(:office, 799, 99))
  night.greet(person(:office, 999, 7))
  night.greet(person(:office, 800, 8))
  night.greet(person(:office, 800, 8))
  expect night.line.size == 1
  expect night.visits.map(visit => visit.outcome)
    == [:missed(:too_dear), :missed(:too_slow), :missed(:too_slow)]
}

test "a concertgoer pays $3.50 more when lamb is on the outside" {
  fan = person(:concert, 700, 99)
  expect (ready(:lamb, 800).top_price(fan), ready(:beef, 800).top_price(fan)) == (1050, 700)
}

test "everyone pays $0.75 more at the station, and another $1 at the arena" {
  (corner, cents) = each((Corner.alley, 700), (Corner.station, 775), (Corner.arena, 875))
  var night = Night { ..ready(:beef, cents), street: Street { seed: 1, day: 1, corner } }
  night.greet(person(:office, 699, 99))
  night.greet(person(:office, 700, 99))
  expect night.line.map(ticket => ticket.customer.budget) == [700]
}

test "each star is worth $0.50 to its own crowd, on top of the bonus" {
  (stars, price, joins) = each((2, 850, true), (2, 900, false), (5, 1000, true), (5, 1050, false))
  stack = Stack { tiers: [Meat.chicken, :beef].map(meat => List.filled(12, meat)) }
  var night = Night(first_street(), :old, stack, price, stars: Stars { office: stars })
  night.greet(person(:office, 800, 999))
  expect (night.line.size, count_missed(night, :too_dear)) == if joins { (1, 0) } else { (0, 1) }
  expect night.top_price(person(:concert, 800, 999)) == 800
}

test "the last order is one that will be ready at two" {
  var night = Night { ..ready(:beef, 800), tick: closing_tick - 5 }

  // It needs the stroke at 1:59 and the one at two.
  expect night.quoted_wait() == 5
  night.tick += 1
  night.greet(person(:regulars, 1600, 99))
  expect night.quoted_wait() is none and (night.line.size, count_missed(night, :too_slow)) == (0, 1)
}

test "someone is too late if the line will eat all the meat, whatever the price" {
  var night = plain_night(:beef, 1, 800)
  night.grill = Grill(Stack { tiers: [[:beef, :beef, :beef]] })
  night.greet(person(:office, 700, 999))
  night.greet(person(:office, 900, 999))
  night.greet(person(:office, 700, 999))
  expect night.line.size == 1
  expect night.visits.map(visit => visit.outcome) == [:missed(:too_dear), :missed(:no_meat)]
}

test "those in line pay the price at which they joined" {
  var night = ready(:beef, 500)
  night.greet(person(:office, 500, 99))
  night.price = 1600
  play(edit night, 8)
  expect (night.served(), night.takings()) == (1, 500)
}

// Shaves just these grams into the tray, and leaves the rest of the cone raw.
fn night_with_tray(beef: Int, chicken: Int, lamb: Int) -> Night {
  stack = Stack { tiers: [Meat.beef, :chicken, :lamb].map(meat => List.filled(12, meat)) }
  var night = Night(first_street(), :old, stack, 800)
  roast_for(edit night.grill, 180)
  for tier, grams in [beef, chicken, lamb] { expect night.grill.shave(tier, grams) == grams }
  night
}

test "someone tips on top of the price for 60 g of their favorite, and not for 59" {
  (beef, chicken, lamb, crowd, tip, left) = each(
    (200, 60, 70, Crowd.concert, 300, Mix { beef: 150, chicken: 60 }),
    (30, 100, 59, Crowd.concert, 0, Mix { chicken: 69 }),
    (30, 60, 100, Crowd.office, 100, Mix { lamb: 70 }),
    (60, 0, 60, Crowd.regulars, 50, Mix {}),
    (0, 200, 0, Crowd.regulars, 0, Mix { chicken: 80 }),
  )
  var night = night_with_tray(beef, chicken, lamb)
  night.greet(person(crowd, 800, 99))
  play(edit night, 2)
  expect (night.takings(), night.tips(), night.grill.tray) == (800, tip, left)
  play(edit night, 8)
  night.close()
  expect night.tips() == tip
}

// The tray is full, half the outside is chicken, and the switch is on.
fn coupon_night(price: Price, stars: Stars = Stars {}) -> Night {
  stack = Stack { tiers: [Meat.chicken, :beef, :chicken, :beef].map(meat => List.filled(12, meat)) }
  var night = Night(first_street(), :old, stack, price, stars: stars)
  roast_for(edit night.grill, 180)

  // More of the beef has dripped away, so less of it is shaved.
  for tier, grams in [156, 145, 155, 144] { _ = night.grill.shave(tier, grams) }
  expect night.grill.tray.grams() == tray_grams and night.grill.showing(:chicken) == 50
  night.offers_coupons = true
  night
}

fn outcome_for(edit night: Night, customer: Customer) -> Outcome? {
  night.greet(customer)
  play(edit night, 2)
  night.visits.last()?.outcome
}

test "a coupon goes to someone who is up to $1 short, and to nobody else" {
  (most, outcome, left) = each(
    (900, Outcome.paid(900), 10),
    (899, Outcome.paid(800), 9),
    (800, Outcome.paid(800), 9),
    (799, Outcome.missed(:too_dear), 10),
  )
  var night = coupon_night(900)
  expect outcome_for(edit night, person(:concert, most, 99)) == outcome
  expect (night.coupons_left(), night.price) == (left, 900)
}

test "someone who is a cent short walks on if the switch is off or no coupon is left" {
  (is_on, used) = each((false, 0), (true, 10))
  var night = coupon_night(900)
  night.offers_coupons = is_on
  night.coupon_holders = List.filled(used, person(:office, 700, 99))
  expect outcome_for(edit night, person(:concert, 899, 99)) == :missed(:too_dear)
  expect night.coupons_left() == 10 - used
}

test "the stars and the bonus count toward how short someone is" {
  (board, outcome, left) = each(
    (850, Outcome.paid(850), 10),
    (900, Outcome.paid(800), 9),
    (950, Outcome.paid(850), 9),
    (1000, Outcome.missed(:too_dear), 10),
  )
  var night = coupon_night(board, stars: Stars { office: 2 })
  expect outcome_for(edit night, person(:office, 800, 99)) == outcome
  expect night.coupons_left() == left
}

test "the corner counts toward how short someone is" {
  (budget, outcome) =
    each((725, Outcome.paid(900)), (625, Outcome.paid(800)), (624, Outcome.missed(:too_dear)))
  var night = Night { ..coupon_night(900), street: Street { seed: 1, day: 1, corner: :arena } }
  expect outcome_for(edit night, person(:concert, budget, 99)) == outcome
}

test "someone who won't wait uses no coupon, and counts as too slow" {
  var night = coupon_night(900)
  expect outcome_for(edit night, person(:concert, 850, 1)) == :missed(:too_slow)
  expect night.coupons_left() == 10
}

test "a coupon's holder pays $1 less than they joined for, whatever changes afterward" {
  var night = coupon_night(900)
  night.greet(person(:concert, 850, 99))
  night.price = 1200
  night.offers_coupons = false
  play(edit night, 2)
  expect (night.served(), night.takings(), night.coupons_left()) == (1, 800, 9)
}

test "a coupon doesn't come back if its holder gives up, or the stand closes on them" {
  why = each(Miss.gave_up, Miss.no_meat)
  holder = person(:office, 1550, 120)
  var night = plain_night(:beef, 10, 1600)
  night.offers_coupons = true
  night.greet(holder)
  set_burners(edit night, :off)
  if why == :gave_up { play(edit night, 160) } else { night.close() }
  expect night.visits.first_where(visit => visit.customer == holder)?.outcome == :missed(why)
  expect (night.takings(), night.coupons_left()) == (0, 9)
}

test "a sale is charted in the half hour when its buyer came" {
  var night = Night { ..ready(:beef, 1600), tick: ticks_a_slot - 1 }
  night.greet(Customer { ..person(:office, 1600, 99), arrival: night.tick })
  play(edit night, 8)
  expect (night.served_in(0), night.served_in(1)) == (1, 0)
}

test "someone who is kept waiting gives up, and pays nothing" {
  var night = plain_night(:beef, 10, 1600)
  night.greet(person(:regulars, 1600, 120))
  set_burners(edit night, :off)
  play(edit night, 159)
  expect night.line.size == 1
  play(edit night, 1)
  expect (night.line.size, count_missed(night, :gave_up), night.takings()) == (0, 1, 0)
  expect night.turnout(:regulars).too_slow == 1
}

test "people whose patience ends at the same moment all leave then" {
  var night = plain_night(:beef, 10, 1600)
  for (arrival, patience) in [(-9, 148), (-5, 144), (-1, 140)] {
    night.greet(Customer { arrival, crowd: :regulars, budget: 1600, patience })
  }

  set_burners(edit night, :off)
  play(edit night, 179)
  expect night.line.size == 3
  play(edit night, 1)
  expect (night.line.size, count_missed(night, :gave_up)) == (0, 3)
}

test "gas is charged by the burner and the hour" {
  var night = plain_night(:beef, 10, 800)
  night.set_flame(0, :low)
  night.set_flame(2, :high)
  play(edit night, 120)
  expect night.gas_bill() == (40 + 100 + 200) / 2
}

test "shaving by hand tires the arm, unless nothing comes off" {
  var raw = plain_night(:beef, 10, 1600)
  expect raw.shave_by_hand(8) == 0 and raw.arm == rested_arm
  play(edit raw, 6)
  expect raw.arm == rested_arm
  var night = ready(:beef, 1600)
  for tier in 0..9 { expect night.shave_by_hand(tier) == 60 }
  expect night.shave_by_hand(0) == 0
  play(edit night, 6)
  expect night.shave_by_hand(0) == 60
}

test "each knife cuts its own stroke, in the owner's hand and in the player's" {
  (knife, grams) = each((Knife.old, 60), (Knife.sharp, 110), (Knife.electric, 200))
  var night = Night { ..plain_night(:beef, 12, 1600), knife }
  roast_for(edit night.grill, 180)
  night.greet(person(:regulars, 1600, 99))
  play(edit night, 3)
  expect night.grill.tray.grams() == 0
  expect night.advance() == 8 and night.grill.tray.grams() + night.grill.sold == grams
  expect night.shave_by_hand(0) == grams
}

test "the owner's stroke goes on to the next tier, and he cuts no more once the line is fed" {
  var night = plain_night(:beef, 1, 1600)
  set_burners(edit night, :low)
  roast_for(edit night.grill, 400)
  night.greet(person(:regulars, 1600, 99))
  play(edit night, 4)
  expect night.grill.tiers[..3].map(tier => tier.grams()) == [0, 12, 36]
  play(edit night, 40)
  expect (night.served(), night.grill.tray.grams()) == (1, 0)
}

test "a small cone sells out early, and everyone who passes is still counted once" {
  var small = plain_night(:beef, 3, 500), large = plain_night(:beef, 12, 1600)
  set_burners(edit large, :low)
  play_out(edit small)
  play_out(edit large)
  small.close()
  expect small.is_out_of_meat() and small.tick < closing_tick / 2
  expect large.is_closed and not large.is_out_of_meat()
  expect small.visits.size == large.visits.size
}

test "those who are in line at closing go without, and pay nothing" {
  var night = Night { ..ready(:beef, 800), tick: closing_tick - 40 }
  for budget in [900, 1000] { night.greet(person(:office, budget, 99)) }
  expect night.line.size == 2
  night.close()
  waited = night.visits.filter(visit => visit.customer.arrival == -1)
  expect waited.map(visit => visit.outcome) == [:missed(:no_meat), :missed(:no_meat)]
}

test "whatever the price, closing early or running out makes everyone who's left too late" (
  price: Price,
  seed: u8,
  minutes: u8,
) {
  runs_out = each(false, true)
  var night = plain_night(:beef, if runs_out { 2 } else { 8 }, price, seed: seed)
  play(edit night, if runs_out { closing_tick } else { 4 * Int(minutes) })
  expect night.is_out_of_meat() == runs_out
  waiting = night.line.map(ticket => ticket.customer)
  night.close()
  to_come = List.filled_by(closing_tick - night.tick, at => night.street.passer_by(night.tick + at))
  too_late = night.visits.filter(it => it.outcome == :missed(:no_meat)).map(it => it.customer)
  expect (waiting + to_come.filter_map(it => it)).all(customer => too_late.has(customer))
}

test "on a steady flame, nobody waits two minutes longer than they were told" {
  var night = plain_night(each(Meat.chicken, Meat.lamb), 9, 600, seed: each(1, 2))
  set_burners(edit night, :low)
  while not night.is_closed {
    play(edit night, 1)
    for ticket in night.line {
      expect night.tick < ticket.customer.arrival + ticket.quoted_wait + 8
    }
  }

  expect night.served() > 25
}

test "nobody joins the line for meat that will burn before the owner gets to it" {
  var night = plain_night(:beef, 10, 1600)
  night.grill = Grill(Stack { tiers: [List.filled(10, Meat.beef)] })

  // The only cooked layer is one tick from burnt, and the next takes 39 minutes to cook.
  roast_for(edit night.grill, 374)
  night.greet(person(:office, 1600, 24))
  play(edit night, 80)
  expect night.visits.filter(visit => visit.customer.arrival == -1).map(visit => visit.outcome)
    == [:missed(:too_slow)]
}

type Move = flame(u8, Flame) | price(Price) | coupons(Bool) | shave(u8) | pass(u8)

fn make(edit night: Night, move: Move) {
  match move {
    :flame(burner, flame) => night.set_flame(burner % 6, flame)
    :price(price) => night.price = price
    :coupons(is_on) => night.offers_coupons = is_on
    :shave(tier) => _ = night.shave_by_hand(tier % 18)
    :pass(ticks) => play(edit night, ticks)
  }
}

test "whatever the player does, every gram and every person is accounted for" (
  seed: u8,
  moves: List<Move>,
) {
  stack = house_cone(2, 20_000, 999)
  var night = Night(Street { seed, day: 5, corner: :arena }, :sharp, stack, 700)
  for move in moves { make(edit night, move) }
  night.close()
  grill = night.grill
  payments = night.visits.count(visit => visit.cents() > 0)
  expect stack.grams() == 120 * payments + grill.dripped + grill.burnt + grill.left_over
  for meat in Meat.all {
    wrapped = Grill(stack).tiers.flat_map(tier => tier.layers.filter(layer => layer.meat == meat))
    expect night.visits.sum(visit => visit.grams_of(meat)) <= wrapped.sum(layer => layer.grams)
  }

  expect grill.unsold() == 0 and payments <= stack.kebabs()
  expect night.visits.map(visit => visit.customer).sorted_by(it => it.arrival)
    == passers_by(night.street)
}

// How long someone who joined now would really stand there, if the player touched nothing and
// nobody in line gave up. It's none if the stand would close first.
fn real_wait(take night: Night) -> Int? {
  (start, their_turn) = (night.tick, night.served() + night.line.size + 1)
  patient = Ticket {
    customer: person(:regulars, 300, 9999),
    price: 300,
    top_price: 300,
    quoted_wait: 0,
  }

  night.line = List.filled(night.line.size + 1, patient)
  while night.served() < their_turn {
    if night.is_closed { return none }
    play(edit night, 1)
  }

  night.tick - start
}

type Spell = List<Move> where it.size <= 16

test "the wait on the board is the wait that someone really has" (
  seed: u8,
  kebabs: u8,
  knife: Knife,
  moves: Spell,
) {
  stack = house_cone(2, 99_999, 1 + Int(kebabs))
  opened = Night(Street { seed, day: 5, corner: :arena }, knife, stack, 700)
  var night = Night { ..opened, tick: each(0, closing_tick - 301) }
  for move in moves {
    make(edit night, move)
    if night.is_closed { break }
    expect night.quoted_wait() == real_wait(night)
  }
}
