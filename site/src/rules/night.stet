// One night's trade, a tick at a time. This file has the night itself, its tick and its closing.
// The steps of a tick are in its parts.
part night/line, night/coupons, night/shaving, night/accounts
part night/specs, night/tick_specs

import json { Json }

import ./crowd { Crowd, Customer, Miss, objection }
import ./flame { Flame }
import ./gear { Knife }
import ./grill { Grill, only_cooked_meat_shaved, only_outsides_changed, shavings_keep_their_kind }
import ./meat { Meat }
import ./price { Price }
import ./stack { Stack, tiers_a_spit }
import ./stars { Stars }
import ./street { Street, ticks_a_slot }
import ./tray { is_filled_in_order, tray_grams }
import ./units { closing_tick, kebab_grams, ticks_a_minute, ticks_an_hour }
import ./visit { Turnout, Visit, missed_visit }
import ./wait { expected_wait, ticks_a_stroke, ticks_a_wrap }

pub type Night {
  pub readonly street: Street,
  pub readonly knife: Knife,
  pub readonly grill: Grill,
  pub readonly meat_bill: Int,
  pub price: Price,
  // These are as they were at opening.
  pub readonly stars: Stars = Stars {},
  pub readonly tick: Int = 0,
  pub readonly line: List<Ticket> = [],
  pub readonly visits: List<Visit> = [],
  pub readonly arm: Int = rested_arm,
  pub readonly is_closed: Bool = false,
  pub offers_coupons: Bool = false,
  // Those who joined the line with a coupon, whatever became of them.
  pub readonly coupon_holders: List<Customer> = [],
  // This adds up the burners' hourly rates at each tick.
  gas_meter: Int = 0,
}
  // Each kebab that left the tray was paid for once, and nobody paid without getting one.
  claim @grill.sold == kebab_grams * @visits.count(visit => visit.outcome is :paid(_))
  claim if @is_closed {
    @grill.stacked == @grill.sold + @grill.dripped + @grill.burnt + @grill.left_over
  }
  claim if @is_closed { @line.is_empty() }
  claim @coupon_holders.size <= coupons_a_night
  // A coupon is used only as someone comes by, and nothing gives one back.
  claim every method except [advance, greet] { @coupon_holders == old @coupon_holders }

pub Night is Json

pub fn Night.new(
  street: Street,
  knife: Knife,
  stack: Stack,
  price: Price,
  stars: Stars = Stars {},
) -> Night {
  claim result.grill.stacked == stack.grams() and result.meat_bill == stack.cost()
  claim result.grill.holds(stack)
  claim result.street == street and result.knife == knife and result.price == price
  claim result.stars == stars
  claim result.tick == 0 and result.line.is_empty() and not result.is_closed
  claim result.headcount() == street.yet_to_come(0)
  claim result.grill.tray.grams() == 0 and result.tipped_in() == 0
  claim result.paid_in() == 0 and result.gas_meter == 0
  claim not result.offers_coupons and result.coupons_left() == 10

  Night { street, knife, grill: Grill(stack), meat_bill: stack.cost(), price, stars }
}

pub fn Night.is_out_of_meat(self) -> Bool { @grill.unsold() + @grill.left_over < kebab_grams }

pub fn Night.set_flame(edit self, burner: Int, flame: Flame) {
  claim @grill.tiers == old @grill.tiers and @grill.tray == old @grill.tray
  claim identical(self, Night { ..old self, grill: @grill })

  @grill.set_flame(burner, flame)
}

// Plays one tick, and returns the tier that the owner shaved in it, if any.
pub fn Night.advance(edit self) -> Int? {
  claim if old @is_closed { identical(self, old self) } else { @tick == old @tick + 1 }
  claim @grill.stacked == old @grill.stacked
  claim @has_terms_of(old self)
  claim @headcount() == old @headcount()
  claim every ticket in @line { not is_overdue(ticket.customer, @tick) }

  // These are spelled out in night/tick_specs.stet.
  claim only_cooked_outsides_are_cut(old self, self)
  claim owner_cuts_all_he_can(old self, self)
  claim owner_wraps_when_he_can(old self, self)
  claim no_meat_changes_kind(old self, self)
  claim line_keeps_its_order(old self, self)
  claim front_of_line_is_fed(old self, self)
  claim coupon_goes_to_whoever_is_due(old self, self)
  claim coupon_takes_a_dollar_off(old self, self)
  claim agreed_price_is_paid(old self, self)
  claim gas_is_metered(old self, self)
  claim closes_when_it_has_to(old self, self)

  if @is_closed { return none }
  if @street.passer_by(@tick) is some(customer) { @greet(customer) }
  @pass_time()
  shaved = @carve()
  @serve()
  @lose_patience()
  if @tick >= closing_tick or @is_out_of_meat() { @close() }
  shaved
}

// The clock moves on, the player's arm rests, the gas burns and the outside cooks.
fn Night.pass_time(edit self) {
  require not @is_closed

  @tick += 1
  @arm = min(@arm + 1, rested_arm)
  @gas_meter += @grill.flames.sum(flame => flame.cents_an_hour)
  @grill.roast()
}

// Anyone who is still in line or yet to come goes without, and the leftovers are thrown away.
pub fn Night.close(edit self) {
  claim @is_closed and @grill.stacked == old @grill.stacked
  claim @grill.sold == old @grill.sold
    and @grill.tray.grams() <= old @grill.tray.grams()
    and @tick == old @tick
  claim @grill.dripped == old @grill.dripped and @grill.burnt == old @grill.burnt
  claim @has_sales_of(old self) and @gas_meter == old @gas_meter and @has_terms_of(old self)

  // Nobody goes uncounted.
  claim @headcount() == old @headcount() and @visits.starts_with(old @visits)
  claim every ticket in old @line { @visits.has(missed_visit(ticket.customer, @tick, :too_late)) }

  if @is_closed { return }
  while @line.pop() is some(ticket) {
    invariant @has_sales_of(old self)
    invariant (old @line).starts_with(@line)
    invariant every at in @line.size..old @line.size {
      @visits.has(missed_visit((old @line)[at].customer, @tick, :too_late))
    }

    @turn_away(ticket.customer, :too_late)
  }

  for tick in @tick..closing_tick {
    invariant @has_sales_of(old self)
    invariant every ticket in old @line {
      @visits.has(missed_visit(ticket.customer, @tick, :too_late))
    }

    if @street.passer_by(tick) is some(customer) { @turn_away(customer, :too_late) }
  }

  @grill.discard_leftovers()
  @is_closed = true
}
