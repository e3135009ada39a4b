// Steps that the tests of the rules share. Those for the page are in ../helpers.tests.
import ./career { Career }
import ./crowd { Crowd, Customer, Miss }
import ./flame { Flame }
import ./grill { Grill }
import ./meat { Meat }
import ./night { Night }
import ./price { Price }
import ./stack { Stack }
import ./street { Street }
import ./units { closing_tick }
import ./visit { Turnout }

// One spit, with as many layers of one meat on every tier.
pub fn plain_cone(meat: Meat, layers: Int) -> Stack {
  var stack = Stack.bare(1)
  for _ in 0..layers { stack.wrap(0, meat) }
  stack
}

pub fn first_street(seed: Int = 1) -> Street { Street { seed, day: 1, corner: :alley } }

pub fn passers_by(street: Street) -> List<Customer> {
  List.filled_by(closing_tick, tick => street.passer_by(tick)).filter_map(it => it)
}

pub fn grill_on(stack: Stack, flame: Flame) -> Grill {
  var grill = Grill(stack)
  for burner in 0..grill.flames.size { grill.set_flame(burner, flame) }
  grill
}

pub fn roast_for(edit grill: Grill, ticks: Int) {
  for _ in 0..ticks { grill.roast() }
}

pub fn open_night(career: Career, stack: Stack, price: Price) -> Night {
  career.open(stack, price) else panic("the stand didn't open")
}

pub fn open_house_cone(career: Career, price: Price) -> Night {
  open_night(career, career.suggested_stack(), price)
}

pub fn set_burners(edit night: Night, flame: Flame) {
  for burner in 0..night.grill.flames.size { night.set_flame(burner, flame) }
}

// A night that has closed stays as it is, so this may be given more ticks than are left.
pub fn play(edit night: Night, ticks: Int) {
  for _ in 0..ticks { _ = night.advance() }
}

pub fn play_out(edit night: Night) {
  play(edit night, closing_tick)
  expect night.is_closed
}

// The house cone, after this many ticks at one price and on one flame.
pub fn house_night(career: Career, price: Price, flame: Flame, ticks: Int) -> Night {
  var night = open_house_cone(career, price)
  set_burners(edit night, flame)
  play(edit night, ticks)
  night
}

pub fn count_missed(night: Night, why: Miss) -> Int {
  night.visits.count(visit => visit.outcome == :missed(why))
}

// Each crowd's served, tipped, too pricey, too slow and too late.
pub fn turnouts(night: Night) -> List<(Int, Int, Int, Int, Int)> {
  Crowd.all.map(crowd => {
    Turnout { served, tipped, too_dear, too_slow, too_late } = night.turnout(crowd)
    (served, tipped, too_dear, too_slow, too_late)
  })
}
