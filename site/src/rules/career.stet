// What lasts from one night to the next: the cash box, the gear, the books and the stars.
import fields
import json { Json }

import ./crowd { Crowd }
import ./gear { Corner, Knife, Upgrade, prerequisite }
import ./night { Night }
import ./price { Price }
import ./stack { Stack, house_cone }
import ./stars { Rating, Stars, next_stars }
import ./street { Street }
import ./units { kebab_grams }

pub const starting_cash = 20_000

// A purchase has to leave this much for meat.
pub const meat_reserve = 10_000

// With less than this after a night's bills, the stand is out of business.
pub const least_cash = 2000

// One night in the books.
pub data Entry { day: Int, stacked: Int, served: Int, wasted: Int, profit: Int }
pub Entry is Json
pub Entry is fields.Fields

pub type Career {
  pub readonly seed: Int,
  pub readonly cash: Int = starting_cash,
  pub readonly owned: List<Upgrade> = [],
  pub readonly books: List<Entry> = [],
  pub readonly stars: Stars = Stars {},
}
  claim @cash == starting_cash + @books.sum(entry => entry.profit) - @owned.sum(item => item.cost)
  claim every method except [settle] { @stars == old @stars }

pub Career is Json

pub fn Career.new(seed: Int) -> Career {
  claim every crowd: Crowd { result.stars.from(crowd) == 3 }

  Career { seed }
}

pub fn Career.day(self) -> Int { @books.size + 1 }

pub fn Career.is_bust(self) -> Bool { @cash < least_cash }

pub fn Career.spits(self) -> Int {
  if @owned.has(:second_spit) { 2 } else { 1 }
}

pub fn Career.knife(self) -> Knife {
  if @owned.has(:carver) { :electric } else if @owned.has(:sharp_knife) { :sharp } else { :old }
}

fn Career.corner(self) -> Corner {
  if @owned.has(:arena) { :arena } else if @owned.has(:station) { :station } else { :alley }
}

pub fn Career.street(self) -> Street { Street { seed: @seed, day: @day(), corner: @corner() } }

// A cautious cone, which would feed about half of those who are forecast to pass.
pub fn Career.suggested_stack(self) -> Stack {
  house_cone(@spits(), @cash, @street().expected_in_all() * 55 / 100)
}

pub fn Career.can_open(self, stack: Stack) -> Bool {
  not @is_bust() and stack.spits() == @spits() and stack.kebabs() > 0 and stack.cost() <= @cash
}

// Bets a stack on tonight, unless it's too small to sell or the cash box won't cover it.
pub fn Career.open(self, stack: Stack, price: Price) -> Night? {
  spec spits = if @owned.has(:second_spit) { 2 } else { 1 }
  claim (result is not none)
    == (@cash >= least_cash
      and stack.cost() <= @cash
      and stack.kebabs() > 0
      and stack.spits() == spits)
  claim if result is some(night) { stack.cost() == night.meat_bill and night.meat_bill <= @cash }

  // It's the start of today's night, with the cone that was stacked and the price that was set.
  claim if result is some(night) {
    night.street.seed == @seed
      and night.street.day == @books.size + 1
      and night.tick == 0
      and not night.is_closed
      and night.grill.holds(stack)
      and night.price == price
      and night.stars == @stars
      and not night.offers_coupons
      and night.coupons_left() == 10
  }

  // It has the best knife and the best corner that were bought.
  claim if result is some(night) {
    match night.knife {
      :old => not @owned.has(:sharp_knife) and not @owned.has(:carver)
      :sharp => @owned.has(:sharp_knife) and not @owned.has(:carver)
      :electric => @owned.has(:carver)
    }
  }

  claim if result is some(night) {
    match night.street.corner {
      :alley => not @owned.has(:station) and not @owned.has(:arena)
      :station => @owned.has(:station) and not @owned.has(:arena)
      :arena => @owned.has(:arena)
    }
  }

  if not @can_open(stack) { return none }
  Night(@street(), @knife(), stack, price, stars: @stars)
}

fn Career.stars_after(self, night: Night, crowd: Crowd) -> Rating {
  // All of the crowd are counted, except those who found it too pricey.
  spec counted = night.visits.count(
    visit => visit.customer.crowd == crowd and visit.outcome != :missed(:too_dear)
  )
  spec tipped = night.visits.count(visit => visit.customer.crowd == crowd and visit.tip() > 0)
  claim result == next_stars(@stars.from(crowd), tipped, counted)

  turnout = night.turnout(crowd)
  next_stars(
    @stars.from(crowd),
    turnout.tipped,
    turnout.served + turnout.too_slow + turnout.too_late,
  )
}

// Enters a night in the books, and has each crowd rate it. Only today's can be entered, so none is
// paid or rated twice.
pub fn Career.settle(edit self, night: Night) {
  claim if night.is_closed and night.street.day == old @day() {
    @cash == old @cash + night.profit() and @day() == old @day() + 1
  } else {
    identical(self, old self)
  }

  // The earlier entries stay, and the new one counts as wasted all that wasn't sold and didn't
  // drip.
  claim @owned == old @owned and @seed == old @seed and @books.starts_with(old @books)
  claim if @books.size > old @books.size and @books.last() is some(last) {
    last.day == @books.size
      and last.stacked == night.grill.stacked
      and last.served == night.visits.count(visit => visit.outcome is :paid(_))
      and last.wasted == last.stacked - kebab_grams * last.served - night.grill.dripped
  }

  claim if @books.size > old @books.size {
    every crowd: Crowd { @stars.from(crowd) == (old self).stars_after(night, crowd) }
  }

  // No night moves a crowd by more than one star.
  claim every crowd: Crowd { (@stars.from(crowd) - old @stars.from(crowd)).abs() <= 1 }

  if not night.is_closed or night.street.day != @day() { return }
  @stars = Stars {
    office: @stars_after(night, :office),
    concert: @stars_after(night, :concert),
    regulars: @stars_after(night, :regulars),
  }

  entry = Entry {
    day: @day(),
    stacked: night.grill.stacked,
    served: night.served(),
    wasted: night.grill.burnt + night.grill.left_over,
    profit: night.profit(),
  }

  @cash += entry.profit
  @books.push(entry)
}

pub fn Career.offers(self) -> List<Upgrade> { Upgrade.all.filter(upgrade => @is_offered(upgrade)) }

fn Career.is_offered(self, upgrade: Upgrade) -> Bool {
  if prerequisite(upgrade) is some(first) and not @owned.has(first) { return false }
  not @owned.has(upgrade)
}

// How much more the cash box has to hold before this can be bought.
pub fn Career.shortfall(self, upgrade: Upgrade) -> Int {
  max(upgrade.cost + meat_reserve - @cash, 0)
}

pub fn Career.buy(edit self, upgrade: Upgrade) -> Bool {
  claim result == (old @is_offered(upgrade) and old @cash - upgrade.cost >= meat_reserve)
  claim if result { @owned == old @owned + [upgrade] } else { identical(self, old self) }
  claim @books == old @books and @seed == old @seed

  // Nobody pays twice for the same thing, or shops their way out of business.
  claim if result { not old @owned.has(upgrade) and not @is_bust() }

  if not @is_offered(upgrade) or @shortfall(upgrade) > 0 { return false }
  @cash -= upgrade.cost
  @owned.push(upgrade)
  true
}
