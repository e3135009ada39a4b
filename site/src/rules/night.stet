// One night's trade, a tick at a time.
import json { Json }

import ./crowd { Crowd, Customer, Miss, objection }
import ./flame { Flame }
import ./gear { Knife }
import ./grill { Grill, only_cooked_meat_shaved, only_outsides_changed, shavings_keep_their_kind }
import ./meat { Meat }
import ./price { Price }
import ./stack { Stack, tiers_a_spit }
import ./stars { Stars }
import ./street { Street, ticks_a_slot }
import ./tray { is_filled_in_order, tray_grams }
import ./units { closing_tick, kebab_grams, ticks_a_minute, ticks_an_hour }
import ./visit { Turnout, Visit, missed_visit }
import ./wait { expected_wait, ticks_a_stroke, ticks_a_wrap }

// Someone in line gives up once they've waited this much longer than they were willing to.
pub const grace_ticks = 10 * ticks_a_minute

pub const coupons_a_night = 10
pub const coupon_cents = 100

// The player's own strokes tire their arm, which regains one point at each tick.
const stroke_effort = 6
pub const rested_arm = tiers_a_spit * stroke_effort

// A place in line. It keeps what was on offer, and its holder pays that price whatever comes later.
pub type Ticket {
  pub readonly customer: Customer,
  pub readonly price: Int,
  top_price: Int,
  pub readonly quoted_wait: Int,
}
  claim @price <= @top_price and @quoted_wait <= @customer.patience

pub Ticket is Json

pub type Night {
  pub readonly street: Street,
  pub readonly knife: Knife,
  pub readonly grill: Grill,
  pub readonly meat_bill: Int,
  pub price: Price,
  // These are as they were at opening.
  pub readonly stars: Stars = Stars {},
  pub readonly tick: Int = 0,
  pub readonly line: List<Ticket> = [],
  pub readonly visits: List<Visit> = [],
  pub readonly arm: Int = rested_arm,
  pub readonly is_closed: Bool = false,
  pub offers_coupons: Bool = false,
  // Those who joined the line with a coupon, whatever became of them.
  pub readonly coupon_holders: List<Customer> = [],
  // This adds up the burners' hourly rates at each tick.
  gas_meter: Int = 0,
}
  // Each kebab that left the tray was paid for once, and nobody paid without getting one.
  claim @grill.sold == kebab_grams * @visits.count(visit => visit.outcome is :paid(_))
  claim if @is_closed {
    @grill.stacked == @grill.sold + @grill.dripped + @grill.burnt + @grill.left_over
  }
  claim if @is_closed { @line.is_empty() }
  claim @coupon_holders.size <= coupons_a_night
  // A coupon is used only as someone comes by, and nothing gives one back.
  claim every method except [advance, greet] { @coupon_holders == old @coupon_holders }

pub Night is Json

pub fn Night.new(
  street: Street,
  knife: Knife,
  stack: Stack,
  price: Price,
  stars: Stars = Stars {},
) -> Night {
  claim result.grill.stacked == stack.grams() and result.meat_bill == stack.cost()
  claim result.grill.holds(stack)
  claim result.street == street and result.knife == knife and result.price == price
  claim result.stars == stars
  claim result.tick == 0 and result.line.is_empty() and not result.is_closed
  claim result.headcount() == street.yet_to_come(0)
  claim result.grill.tray.grams() == 0 and result.tipped_in() == 0
  claim result.paid_in() == 0 and result.gas_meter == 0
  claim not result.offers_coupons and result.coupons_left() == 10

  Night { street, knife, grill: Grill(stack), meat_bill: stack.cost(), price, stars }
}

// Everyone who passes tonight has been dealt with, is in line, or is yet to come.
spec fn Night.headcount(self) -> Int {
  @visits.size + @line.size + (if @is_closed { 0 } else { @street.yet_to_come(@tick) })
}

pub fn Night.served(self) -> Int { @grill.sold / kebab_grams }

// The kebabs that were sold to those who arrived in one of the forecast's half hours.
pub fn Night.served_in(self, slot: Int) -> Int {
  @visits.count(
    visit => visit.outcome is :paid(_) and visit.customer.arrival / ticks_a_slot == slot
  )
}

pub fn Night.missed(self, why: Miss) -> Int {
  @visits.count(visit => visit.outcome == :missed(why))
}

pub fn Night.turnout(self, crowd: Crowd) -> Turnout {
  claim result.served + result.too_slow + result.too_late
    == @visits.count(visit => visit.customer.crowd == crowd and visit.outcome != :missed(:too_dear))
  claim result.tipped == @visits.count(visit => visit.customer.crowd == crowd and visit.tip() > 0)

  visits = @visits.filter(visit => visit.customer.crowd == crowd)
  Turnout {
    served: visits.count(visit => visit.outcome is :paid(_)),
    tipped: visits.count(visit => visit.tip() > 0),
    too_dear: visits.count(visit => visit.outcome is :missed(:too_dear)),
    too_slow: visits.count(visit => visit.outcome is :missed(:too_slow | :gave_up)),
    too_late: visits.count(visit => visit.outcome is :missed(:no_meat)),
  }
}

pub fn Night.takings(self) -> Int { @visits.sum(visit => visit.cents()) }

pub fn Night.tips(self) -> Int { @visits.sum(visit => visit.tip()) }

pub fn Night.gas_bill(self) -> Int { @gas_meter / ticks_an_hour }

// Claims count the takings by this, since a sum in a spec function can't overflow.
spec fn Night.paid_in(self) -> Int {
  @visits.sum(visit => if visit.outcome is :paid(price) { price } else { 0 })
}

spec fn Night.tipped_in(self) -> Int { @visits.sum(visit => visit.tip()) }

spec fn Night.sales(self) -> [Visit] { @visits.filter(visit => visit.outcome is :paid(_)) }

// How much of a meat has gone into tonight's kebabs.
spec fn Night.eaten(self, meat: Meat) -> Int { @visits.sum(visit => visit.grams_of(meat)) }

pub fn Night.profit(self) -> Int {
  claim result + @meat_bill + @gas_meter / ticks_an_hour + @street.corner.rent
    == @paid_in() + @tipped_in()

  @takings() + @tips() - @meat_bill - @gas_bill() - @street.corner.rent
}

pub fn Night.is_out_of_meat(self) -> Bool { @grill.unsold() + @grill.left_over < kebab_grams }

// The wait for someone who joins now, or none if they wouldn't be served by closing time.
pub fn Night.quoted_wait(self) -> Int? {
  claim result == expected_wait(@grill, @knife, @line.size, @tick)
  claim if result is some(wait) { wait > 0 and @tick + wait <= closing_tick }

  expected_wait(@grill, @knife, @line.size, @tick)
}

pub fn Night.top_price(self, customer: Customer) -> Int {
  spec usual = customer.budget + @street.corner.premium + 50 * (@stars.from(customer.crowd) - 3)
  claim result == usual + customer.crowd.bonus * @grill.showing(customer.crowd.favorite) / 100

  // No cone puts anyone off, or gets more out of them than their crowd's bonus.
  claim usual <= result <= usual + customer.crowd.bonus

  customer.top_price(@grill.showing(customer.crowd.favorite))
    + @stars.premium(customer.crowd, @street.corner)
}

pub fn Night.coupons_left(self) -> Int { coupons_a_night - @coupon_holders.size }

// The switch is on, a coupon is left, and they find the price too high by $1 or less.
spec fn Night.is_due_coupon(self, customer: Customer) -> Bool {
  @offers_coupons and @coupon_holders.size < 10 and 0 < @price - @top_price(customer) <= 100
}

spec fn Night.price_for(self, customer: Customer) -> Int {
  if @is_due_coupon(customer) { @price - 100 } else { @price }
}

spec fn Night.suits(self, customer: Customer) -> Bool {
  @price_for(customer) <= @top_price(customer)
    and @quoted_wait() is some(ticks)
    and ticks <= customer.patience
}

// Who is waiting, and what they'll pay.
data Order { customer: Customer, price: Int }

spec fn Night.orders(self) -> [Order] {
  @line.map(ticket => Order { customer: ticket.customer, price: ticket.price })
}

// Whoever is passing joins the back of the line, just if the price and the wait both suit them.
spec fn Night.orders_with_passer_by(self) -> [Order] {
  if @street.passer_by(@tick) is some(customer) and @suits(customer) {
    @orders() + [Order { customer, price: @price_for(customer) }]
  } else {
    @orders()
  }
}

// Whoever is passing uses a coupon just if they're due one and they join the line.
spec fn Night.holders_with_passer_by(self) -> [Customer] {
  if @street.passer_by(@tick) is some(customer) and @suits(customer) and @is_due_coupon(customer) {
    @coupon_holders + [customer]
  } else {
    @coupon_holders
  }
}

pub fn Night.set_flame(edit self, burner: Int, flame: Flame) {
  claim @grill.tiers == old @grill.tiers and @grill.tray == old @grill.tray
  claim identical(self, Night { ..old self, grill: @grill })

  @grill.set_flame(burner, flame)
}

// A stroke of the player's own, on top of those that the owner makes. Returns the grams that fell.
pub fn Night.shave_by_hand(edit self, tier: Int) -> Int {
  claim only_cooked_meat_shaved(old @grill, @grill)
    and shavings_keep_their_kind(old @grill, @grill)
    and @grill.tray.grams() == old @grill.tray.grams() + result
  claim every at, before in old @grill.tiers { at == tier or @grill.tiers[at] == before }
  claim identical(self, Night { ..old self, grill: @grill, arm: @arm })

  // It takes all that the knife, the cooked meat and the room in the tray allow.
  claim result
    == if @is_closed or old @arm < stroke_effort {
      0
    } else {
      min(
        min(@knife.stroke_grams, tray_grams - old @grill.tray.grams()),
        old @grill.tiers[tier].cooked_mass(),
      )
    }

  if @is_closed or @arm < stroke_effort { return 0 }
  grams = @grill.shave(tier, @knife.stroke_grams)
  if grams > 0 { @arm -= stroke_effort }
  grams
}

spec fn Night.has_terms_of(self, other: Night) -> Bool {
  @street == other.street
    and @knife == other.knife
    and @meat_bill == other.meat_bill
    and @price == other.price
    and @stars == other.stars
    and @offers_coupons == other.offers_coupons
}

spec fn Night.has_sales_of(self, other: Night) -> Bool {
  @sales() == other.sales()
    and @paid_in() == other.paid_in()
    and @tipped_in() == other.tipped_in()
    and every meat: Meat { @eaten(meat) == other.eaten(meat) }
}

// There's one more sale, to this customer, who tipped just if half their kebab was their favorite.
spec fn Night.has_fed(self, customer: Customer, before: Night) -> Bool {
  sale = @sales().last() else return false
  kebab = sale.kebab else return false
  crowd = customer.crowd
  tip = if 2 * kebab.grams_of(crowd.favorite) >= kebab_grams { crowd.tip } else { 0 }
  @sales() == before.sales() + [sale]
    and sale.customer == customer
    and is_filled_in_order(kebab, crowd.favorite, @grill.tray)
    and @tipped_in() == before.tipped_in() + tip
}

// Plays one tick, and returns the tier that the owner shaved in it, if any.
pub fn Night.advance(edit self) -> Int? {
  claim @grill.stacked == old @grill.stacked
  claim if old @is_closed { identical(self, old self) } else { @tick == old @tick + 1 }

  // The heat comes first, and then the knife. Closing clears the spit and the tray, so the last
  // tick's stroke shows only in what's sold.
  spec roasted = old @grill.roasted()
  claim if not @is_closed {
    only_outsides_changed(old @grill, @grill) and only_cooked_meat_shaved(roasted, @grill)
  }

  // Once a minute, if the line is short of meat, the owner cuts all that he can.
  spec waiting = old @orders_with_passer_by()
  spec cut = if (old @tick + 1) % ticks_a_stroke == 0
      and old @grill.tray.grams() < waiting.size * kebab_grams {
    min(min(old @knife.stroke_grams, tray_grams - old @grill.tray.grams()), roasted.cooked_mass())
  } else {
    0
  }

  claim @is_closed or @grill.shaved() == old @grill.shaved() + cut

  // Twice a minute he wraps a kebab, if someone is waiting and the tray has enough.
  spec is_ready = (old @tick + 1) % ticks_a_wrap == 0
    and waiting.size > 0
    and old @grill.tray.grams() + cut >= kebab_grams
  claim old @is_closed or @grill.sold == old @grill.sold + (if is_ready { kebab_grams } else { 0 })

  // The line keeps its order, and loses only the person who's served and those who give up.
  claim if not @is_closed {
    @orders() == waiting[(if @grill.sold > old @grill.sold { 1 } else { 0 })..].filter(
      order => not is_overdue(order.customer, @tick)
    )
  }

  claim every ticket in @line { not is_overdue(ticket.customer, @tick) }
  claim @headcount() == old @headcount()
  claim old @is_closed or @coupon_holders == old @holders_with_passer_by()

  // A newcomer's price is the board's, less $1 if a coupon went. None goes without a newcomer, with
  // the switch off, or to someone who would have paid in full.
  claim {
    used = @coupon_holders.size - old @coupon_holders.size
    if not old @is_closed and waiting.size > old @line.size and waiting.last() is some(newcomer) {
      is_short = (old self).top_price(newcomer.customer) < @price
      newcomer.price == @price - 100 * used
        and (used == 0 or (used == 1 and @offers_coupons and is_short))
    } else {
      used == 0
    }
  }

  // The only kebab goes to the person at the front.
  claim if @grill.sold > old @grill.sold {
    @has_fed(waiting[0].customer, old self)
  } else {
    @has_sales_of(old self)
  }

  // Each meat that's in the tray or in a kebab came off the cooked outside, and until closing none
  // of it goes anywhere else.
  claim old @is_closed or every meat: Meat {
    had = old @grill.tray.grams_of(meat) + old @eaten(meat) + roasted.cooked_mass_of(meat)
    has = @grill.tray.grams_of(meat) + @eaten(meat) + @grill.cooked_mass_of(meat)
    if @is_closed { @eaten(meat) <= had } else { has == had }
  }

  // Apart from a tip, the only money that comes in is the price at which that person joined.
  claim @paid_in()
    == old @paid_in() + (if @grill.sold > old @grill.sold { waiting[0].price } else { 0 })
  claim old @is_closed
    or @gas_meter == old @gas_meter + (old @grill.flames).sum(flame => flame.cents_an_hour)
  claim @has_terms_of(old self)

  // The stand closes at two, or when there isn't the meat for another kebab.
  claim old @is_closed
    or @is_closed
      == (@tick >= closing_tick
        or @grill.stacked - @grill.sold - @grill.dripped - @grill.burnt < kebab_grams)

  if @is_closed { return none }
  if @street.passer_by(@tick) is some(customer) { @greet(customer) }
  prove @orders() == waiting
  @tick += 1
  prove @headcount() == old @headcount()
  @arm = min(@arm + 1, rested_arm)
  @gas_meter += @grill.flames.sum(flame => flame.cents_an_hour)
  @grill.roast()
  shaved = @carve()
  prove @orders() == waiting
  prove @has_sales_of(old self)
  @serve()
  spec unserved = @orders()
  prove unserved == waiting[(if @grill.sold > old @grill.sold { 1 } else { 0 })..]
  @lose_patience()
  prove @orders() == unserved.filter(order => not is_overdue(order.customer, @tick))
  prove @headcount() == old @headcount()
  prove if @grill.sold > old @grill.sold {
    @has_fed(waiting[0].customer, old self)
  } else {
    @has_sales_of(old self)
  }

  if @tick >= closing_tick or @is_out_of_meat() { @close() }
  shaved
}

// This is the only way into the line.
fn Night.greet(edit self, customer: Customer) {
  spec is_suited = old @suits(customer)
  spec order = Order { customer, price: old @price_for(customer) }
  claim @line.size == old @line.size + (if is_suited { 1 } else { 0 })
  claim every place, ticket in old @line { @line[place] == ticket }
  claim if is_suited {
    @line.last()?.customer == customer and @line.last()?.price == order.price
  }

  claim @orders() == if is_suited { old @orders() + [order] } else { old @orders() }
  claim @coupon_holders
    == if is_suited and old @is_due_coupon(customer) {
      old @coupon_holders + [customer]
    } else {
      old @coupon_holders
    }

  claim @visits.size + @line.size == old @visits.size + old @line.size + 1
  claim @has_sales_of(old self)
  claim identical(self, Night {
    ..old self,
    line: @line,
    visits: @visits,
    coupon_holders: @coupon_holders,
  })

  (top_price, wait) = (@top_price(customer), @quoted_wait())
  gets_coupon =
    @offers_coupons and @coupons_left() > 0 and @price - coupon_cents <= top_price < @price
  price = if gets_coupon { @price - coupon_cents } else { @price }
  if objection(price, top_price, wait, customer.patience) is some(why) {
    is_spoken_for = @grill.unsold() < (@line.size + 1) * kebab_grams
    @turn_away(customer, if is_spoken_for { :no_meat } else { why })
  } else if wait is some(quoted_wait) {
    @line.push(Ticket { customer, price, top_price, quoted_wait })
    if gets_coupon { @coupon_holders.push(customer) }
  }
}

fn Night.turn_away(edit self, customer: Customer, why: Miss) {
  @visits.push(Visit { customer, tick: @tick, outcome: :missed(why) })
}

// The owner shaves only what the line needs.
fn Night.carve(edit self) -> Int? {
  require not @is_closed
  claim only_cooked_meat_shaved(old @grill, @grill) and shavings_keep_their_kind(old @grill, @grill)
  claim @grill.sold == old @grill.sold
  claim identical(self, Night { ..old self, grill: @grill })

  // When a stroke is due and the line is short of meat, he cuts all that he can.
  spec is_wanted =
    old @tick % ticks_a_stroke == 0 and old @grill.tray.grams() < old @line.size * kebab_grams
  spec most = min(
    min(old @knife.stroke_grams, tray_grams - old @grill.tray.grams()),
    old @grill.cooked_mass(),
  )
  claim @grill.tray.grams() == old @grill.tray.grams() + (if is_wanted { most } else { 0 })

  if @tick % ticks_a_stroke != 0 or @grill.tray.grams() >= @line.size * kebab_grams { return none }
  @grill.carve(@knife.stroke_grams)
}

fn Night.serve(edit self) {
  require not @is_closed

  // Nobody is served out of turn, or charged more than they were willing to pay.
  claim if @visits.size > old @visits.size and (old @line).first() is some(first) {
    @visits.last() is some(visit)
      and visit.customer == first.customer
      and visit.outcome == :paid(first.price)
      and first.price <= first.top_price
  }

  spec is_ready =
    old @tick % ticks_a_wrap == 0 and old @line.size > 0 and old @grill.tray.grams() >= kebab_grams
  claim if is_ready {
    @line == (old @line)[1..]
      and @visits.size == old @visits.size + 1
      and @grill.sold == old @grill.sold + kebab_grams
      and @has_fed((old @line)[0].customer, old self)
      and @paid_in() == old @paid_in() + (old @line)[0].price
  } else {
    identical(self, old self)
  }

  claim every meat: Meat {
    @grill.tray.grams_of(meat) + @eaten(meat) == old @grill.tray.grams_of(meat) + old @eaten(meat)
  }

  if @tick % ticks_a_wrap != 0 or @line.is_empty() { return }
  kebab = @grill.fill_kebab(@line[0].customer.crowd.favorite) else return
  ticket = @line.remove(0)
  @visits.push(Visit {
    customer: ticket.customer,
    tick: @tick,
    outcome: :paid(ticket.price),
    kebab,
  })
}

fn Night.lose_patience(edit self) {
  claim @line == (old @line).filter(ticket => not is_overdue(ticket.customer, @tick))
  claim @orders() == (old @orders()).filter(order => not is_overdue(order.customer, @tick))
  claim @visits.size + @line.size == old @visits.size + old @line.size
  claim @has_sales_of(old self)
  claim @visits
    == old @visits + (old @line)
      .filter(ticket => is_overdue(ticket.customer, @tick))
      .map(ticket => missed_visit(ticket.customer, @tick, :gave_up))
  claim identical(self, Night { ..old self, line: @line, visits: @visits })

  now = @tick
  leaving = @line.filter(ticket => ticket.ticks_left(now) < 0)
  @line.retain(ticket => ticket.ticks_left(now) >= 0)
  for ticket in leaving { @turn_away(ticket.customer, :gave_up) }
}

// They've been kept for more than ten minutes past their patience.
spec fn is_overdue(customer: Customer, now: Int) -> Bool {
  now - customer.arrival > customer.patience + 10 * ticks_a_minute
}

pub fn Ticket.ticks_left(self, now: Int) -> Int {
  @customer.arrival + @customer.patience + grace_ticks - now
}

// Anyone who is still in line or yet to come goes without, and the leftovers are thrown away.
pub fn Night.close(edit self) {
  claim @is_closed and @grill.stacked == old @grill.stacked
  claim @grill.sold == old @grill.sold
    and @grill.tray.grams() <= old @grill.tray.grams()
    and @tick == old @tick
  claim @grill.dripped == old @grill.dripped and @grill.burnt == old @grill.burnt
  claim @has_sales_of(old self) and @gas_meter == old @gas_meter and @has_terms_of(old self)

  // Nobody goes uncounted.
  claim @headcount() == old @headcount() and @visits.starts_with(old @visits)
  claim every ticket in old @line { @visits.has(missed_visit(ticket.customer, @tick, :no_meat)) }

  if @is_closed { return }
  while @line.pop() is some(ticket) {
    invariant @has_sales_of(old self)
    invariant (old @line).starts_with(@line)
    invariant every at in @line.size..old @line.size {
      @visits.has(missed_visit((old @line)[at].customer, @tick, :no_meat))
    }

    @turn_away(ticket.customer, :no_meat)
  }

  for tick in @tick..closing_tick {
    invariant @has_sales_of(old self)
    invariant every ticket in old @line {
      @visits.has(missed_visit(ticket.customer, @tick, :no_meat))
    }

    if @street.passer_by(tick) is some(customer) { @turn_away(customer, :no_meat) }
  }

  @grill.discard_leftovers()
  @is_closed = true
}
