// The tests in night/ use the helpers in this file too.
import ./helpers { first_street, passers_by, plain_cone, play, play_out, roast_for, set_burners }
import ./stack { house_cone }

fn plain_night(meat: Meat, layers: Int, price: Price, seed: Int = 1) -> Night {
  Night(first_street(seed: seed), :old, plain_cone(meat, layers), price)
}

// A night whose outside is cooked, before anyone has come.
fn ready(meat: Meat, price: Price) -> Night {
  var night = plain_night(meat, 10, price)
  roast_for(edit night.grill, 180)
  night
}

fn person(crowd: Crowd, budget: Int, patience: Int) -> Customer {
  Customer { arrival: -1, crowd, budget, patience }
}

test "a small cone sells out early, and everyone who passes is still counted once" {
  var small = plain_night(:beef, 3, 500), large = plain_night(:beef, 12, 1600)
  set_burners(edit large, :low)
  play_out(edit small)
  play_out(edit large)
  small.close()
  expect small.is_out_of_meat() and small.tick < closing_tick / 2
  expect large.is_closed and not large.is_out_of_meat()
  expect small.visits.size == large.visits.size
}

test "those who are in line at closing go without, and pay nothing" {
  var night = Night { ..ready(:beef, 800), tick: closing_tick - 40 }
  for budget in [900, 1000] { night.greet(person(:office, budget, 99)) }
  expect night.line.size == 2
  night.close()
  waited = night.visits.filter(visit => visit.customer.arrival == -1)
  expect waited.map(visit => visit.outcome) == [:missed(:too_late), :missed(:too_late)]
}

test "whatever the price, closing early or running out makes everyone who's left too late" (
  price: Price,
  seed: u8,
  minutes: u8,
) {
  runs_out = each(false, true)
  var night = plain_night(:beef, if runs_out { 2 } else { 8 }, price, seed: seed)
  play(edit night, if runs_out { closing_tick } else { 4 * Int(minutes) })
  expect night.is_out_of_meat() == runs_out
  waiting = night.line.map(ticket => ticket.customer)
  night.close()
  to_come = List.filled_by(closing_tick - night.tick, at => night.street.passer_by(night.tick + at))
  too_late = night.visits.filter(it => it.outcome == :missed(:too_late)).map(it => it.customer)
  expect (waiting + to_come.filter_map(it => it)).all(customer => too_late.has(customer))
}

type Move = flame(u8, Flame) | price(Price) | coupons(Bool) | shave(u8) | pass(u8)

fn make(edit night: Night, move: Move) {
  match move {
    :flame(burner, flame) => night.set_flame(burner % 6, flame)
    :price(price) => night.price = price
    :coupons(is_on) => night.offers_coupons = is_on
    :shave(tier) => _ = night.shave_by_hand(tier % 18)
    :pass(ticks) => play(edit night, ticks)
  }
}

test "whatever the player does, every gram and every person is accounted for" (
  seed: u8,
  moves: List<Move>,
) {
  stack = house_cone(2, 20_000, 999)
  var night = Night(Street { seed, day: 5, corner: :arena }, :sharp, stack, 700)
  for move in moves { make(edit night, move) }
  night.close()
  grill = night.grill
  payments = night.visits.count(visit => visit.cents() > 0)
  expect stack.grams() == 120 * payments + grill.dripped + grill.burnt + grill.left_over
  for meat in Meat.all {
    wrapped = Grill(stack).tiers.flat_map(tier => tier.layers.filter(layer => layer.meat == meat))
    expect night.visits.sum(visit => visit.grams_of(meat)) <= wrapped.sum(layer => layer.grams)
  }

  expect grill.unsold() == 0 and payments <= stack.kebabs()
  expect night.visits.map(visit => visit.customer).sorted_by(it => it.arrival)
    == passers_by(night.street)
}
