// One night's trade, a tick at a time. This file has the night itself, its tick and its closing.
// The steps of a tick are in its parts.
part night/line, night/coupons, night/shaving, night/accounts, night/specs

import json { Json }

import ./crowd { Crowd, Customer, Miss, objection }
import ./flame { Flame }
import ./gear { Knife }
import ./grill { Grill, only_cooked_meat_shaved, only_outsides_changed, shavings_keep_their_kind }
import ./meat { Meat }
import ./price { Price }
import ./stack { Stack, tiers_a_spit }
import ./stars { Stars }
import ./street { Street, ticks_a_slot }
import ./tray { is_filled_in_order, tray_grams }
import ./units { closing_tick, kebab_grams, ticks_a_minute, ticks_an_hour }
import ./visit { Turnout, Visit, missed_visit }
import ./wait { expected_wait, ticks_a_stroke, ticks_a_wrap }

pub type Night {
  pub readonly street: Street,
  pub readonly knife: Knife,
  pub readonly grill: Grill,
  pub readonly meat_bill: Int,
  pub price: Price,
  // These are as they were at opening.
  pub readonly stars: Stars = Stars {},
  pub readonly tick: Int = 0,
  pub readonly line: List<Ticket> = [],
  pub readonly visits: List<Visit> = [],
  pub readonly arm: Int = rested_arm,
  pub readonly is_closed: Bool = false,
  pub offers_coupons: Bool = false,
  // Those who joined the line with a coupon, whatever became of them.
  pub readonly coupon_holders: List<Customer> = [],
  // This adds up the burners' hourly rates at each tick.
  gas_meter: Int = 0,
}
  // Each kebab that left the tray was paid for once, and nobody paid without getting one.
  claim @grill.sold == kebab_grams * @visits.count(visit => visit.outcome is :paid(_))
  claim if @is_closed {
    @grill.stacked == @grill.sold + @grill.dripped + @grill.burnt + @grill.left_over
  }
  claim if @is_closed { @line.is_empty() }
  claim @coupon_holders.size <= coupons_a_night
  // A coupon is used only as someone comes by, and nothing gives one back.
  claim every method except [advance, greet] { @coupon_holders == old @coupon_holders }

pub Night is Json

pub fn Night.new(
  street: Street,
  knife: Knife,
  stack: Stack,
  price: Price,
  stars: Stars = Stars {},
) -> Night {
  claim result.grill.stacked == stack.grams() and result.meat_bill == stack.cost()
  claim result.grill.holds(stack)
  claim result.street == street and result.knife == knife and result.price == price
  claim result.stars == stars
  claim result.tick == 0 and result.line.is_empty() and not result.is_closed
  claim result.headcount() == street.yet_to_come(0)
  claim result.grill.tray.grams() == 0 and result.tipped_in() == 0
  claim result.paid_in() == 0 and result.gas_meter == 0
  claim not result.offers_coupons and result.coupons_left() == 10

  Night { street, knife, grill: Grill(stack), meat_bill: stack.cost(), price, stars }
}

pub fn Night.is_out_of_meat(self) -> Bool { @grill.unsold() + @grill.left_over < kebab_grams }

pub fn Night.set_flame(edit self, burner: Int, flame: Flame) {
  claim @grill.tiers == old @grill.tiers and @grill.tray == old @grill.tray
  claim identical(self, Night { ..old self, grill: @grill })

  @grill.set_flame(burner, flame)
}

// Plays one tick, and returns the tier that the owner shaved in it, if any.
pub fn Night.advance(edit self) -> Int? {
  claim @grill.stacked == old @grill.stacked
  claim if old @is_closed { identical(self, old self) } else { @tick == old @tick + 1 }

  // The heat comes first, and then the knife. Closing clears the spit and the tray, so the last
  // tick's stroke shows only in what's sold.
  spec roasted = old @grill.roasted()
  claim if not @is_closed {
    only_outsides_changed(old @grill, @grill) and only_cooked_meat_shaved(roasted, @grill)
  }

  // Once a minute, if the line is short of meat, the owner cuts all that he can.
  spec waiting = old @orders_with_passer_by()
  spec cut = if (old @tick + 1) % ticks_a_stroke == 0
      and old @grill.tray.grams() < waiting.size * kebab_grams {
    min(min(old @knife.stroke_grams, tray_grams - old @grill.tray.grams()), roasted.cooked_mass())
  } else {
    0
  }

  claim @is_closed or @grill.shaved() == old @grill.shaved() + cut

  // Twice a minute he wraps a kebab, if someone is waiting and the tray has enough.
  spec is_ready = (old @tick + 1) % ticks_a_wrap == 0
    and waiting.size > 0
    and old @grill.tray.grams() + cut >= kebab_grams
  claim old @is_closed or @grill.sold == old @grill.sold + (if is_ready { kebab_grams } else { 0 })

  // The line keeps its order, and loses only the person who's served and those who give up.
  claim if not @is_closed {
    @orders() == waiting[(if @grill.sold > old @grill.sold { 1 } else { 0 })..].filter(
      order => not is_overdue(order.customer, @tick)
    )
  }

  claim every ticket in @line { not is_overdue(ticket.customer, @tick) }
  claim @headcount() == old @headcount()
  claim old @is_closed or @coupon_holders == old @holders_with_passer_by()

  // A newcomer's price is the board's, less $1 if a coupon went. None goes without a newcomer, with
  // the switch off, or to someone who would have paid in full.
  claim {
    used = @coupon_holders.size - old @coupon_holders.size
    if not old @is_closed and waiting.size > old @line.size and waiting.last() is some(newcomer) {
      is_short = (old self).top_price(newcomer.customer) < @price
      newcomer.price == @price - 100 * used
        and (used == 0 or (used == 1 and @offers_coupons and is_short))
    } else {
      used == 0
    }
  }

  // The only kebab goes to the person at the front.
  claim if @grill.sold > old @grill.sold {
    @has_fed(waiting[0].customer, old self)
  } else {
    @has_sales_of(old self)
  }

  // Each meat that's in the tray or in a kebab came off the cooked outside, and until closing none
  // of it goes anywhere else.
  claim old @is_closed or every meat: Meat {
    had = old @grill.tray.grams_of(meat) + old @eaten(meat) + roasted.cooked_mass_of(meat)
    has = @grill.tray.grams_of(meat) + @eaten(meat) + @grill.cooked_mass_of(meat)
    if @is_closed { @eaten(meat) <= had } else { has == had }
  }

  // Apart from a tip, the only money that comes in is the price at which that person joined.
  claim @paid_in()
    == old @paid_in() + (if @grill.sold > old @grill.sold { waiting[0].price } else { 0 })
  claim old @is_closed
    or @gas_meter == old @gas_meter + (old @grill.flames).sum(flame => flame.cents_an_hour)
  claim @has_terms_of(old self)

  // The stand closes at two, or when there isn't the meat for another kebab.
  claim old @is_closed
    or @is_closed
      == (@tick >= closing_tick
        or @grill.stacked - @grill.sold - @grill.dripped - @grill.burnt < kebab_grams)

  if @is_closed { return none }
  if @street.passer_by(@tick) is some(customer) { @greet(customer) }
  prove @orders() == waiting
  @tick += 1
  prove @headcount() == old @headcount()
  @arm = min(@arm + 1, rested_arm)
  @gas_meter += @grill.flames.sum(flame => flame.cents_an_hour)
  @grill.roast()
  shaved = @carve()
  prove @orders() == waiting
  prove @has_sales_of(old self)
  @serve()
  spec unserved = @orders()
  prove unserved == waiting[(if @grill.sold > old @grill.sold { 1 } else { 0 })..]
  @lose_patience()
  prove @orders() == unserved.filter(order => not is_overdue(order.customer, @tick))
  prove @headcount() == old @headcount()
  prove if @grill.sold > old @grill.sold {
    @has_fed(waiting[0].customer, old self)
  } else {
    @has_sales_of(old self)
  }

  if @tick >= closing_tick or @is_out_of_meat() { @close() }
  shaved
}

// Anyone who is still in line or yet to come goes without, and the leftovers are thrown away.
pub fn Night.close(edit self) {
  claim @is_closed and @grill.stacked == old @grill.stacked
  claim @grill.sold == old @grill.sold
    and @grill.tray.grams() <= old @grill.tray.grams()
    and @tick == old @tick
  claim @grill.dripped == old @grill.dripped and @grill.burnt == old @grill.burnt
  claim @has_sales_of(old self) and @gas_meter == old @gas_meter and @has_terms_of(old self)

  // Nobody goes uncounted.
  claim @headcount() == old @headcount() and @visits.starts_with(old @visits)
  claim every ticket in old @line { @visits.has(missed_visit(ticket.customer, @tick, :no_meat)) }

  if @is_closed { return }
  while @line.pop() is some(ticket) {
    invariant @has_sales_of(old self)
    invariant (old @line).starts_with(@line)
    invariant every at in @line.size..old @line.size {
      @visits.has(missed_visit((old @line)[at].customer, @tick, :no_meat))
    }

    @turn_away(ticket.customer, :no_meat)
  }

  for tick in @tick..closing_tick {
    invariant @has_sales_of(old self)
    invariant every ticket in old @line {
      @visits.has(missed_visit(ticket.customer, @tick, :no_meat))
    }

    if @street.passer_by(tick) is some(customer) { @turn_away(customer, :no_meat) }
  }

  @grill.discard_leftovers()
  @is_closed = true
}
