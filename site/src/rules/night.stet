// One night's trade, a tick at a time.
import json { Json }

import ./crowd { Customer, Miss, objection }
import ./flame { Flame }
import ./gear { Knife }
import ./grill { Grill, only_cooked_meat_shaved, only_outsides_changed, tray_grams }
import ./stack { Stack, tiers_a_spit }
import ./street { Street, ticks_a_slot }
import ./units { closing_tick, kebab_grams, ticks_a_minute, ticks_an_hour }
import ./wait { expected_wait, ticks_a_stroke, ticks_a_wrap }

pub const lowest_price = 300
pub const highest_price = 1600
pub type Price = Int where lowest_price <= it <= highest_price

// Someone in line gives up once they've waited this much longer than they were willing to.
pub const grace_ticks = 10 * ticks_a_minute

// The player's own strokes tire their arm, which regains one point at each tick.
const stroke_effort = 6
pub const rested_arm = tiers_a_spit * stroke_effort

// A place in line. It keeps what was on offer, and its holder pays that price whatever comes later.
pub type Ticket {
  pub readonly customer: Customer,
  pub readonly price: Int,
  top_price: Int,
  pub readonly quoted_wait: Int,
}
  claim @price <= @top_price and @quoted_wait <= @customer.patience

pub Ticket is Json

pub type Outcome = paid(Int) | missed(Miss)
pub Outcome is Json

// How someone's visit ended, and when.
pub data Visit { customer: Customer, tick: Int, outcome: Outcome }
pub Visit is Json

fn missed(customer: Customer, tick: Int, why: Miss) -> Visit {
  Visit { customer, tick, outcome: :missed(why) }
}

fn Visit.cents(self) -> Int {
  if @outcome is :paid(price) { price } else { 0 }
}

pub type Night {
  pub readonly street: Street,
  pub readonly knife: Knife,
  pub readonly grill: Grill,
  pub readonly meat_bill: Int,
  pub price: Price,
  pub readonly tick: Int = 0,
  pub readonly line: List<Ticket> = [],
  pub readonly visits: List<Visit> = [],
  pub readonly arm: Int = rested_arm,
  pub readonly is_closed: Bool = false,
  // This adds up the burners' hourly rates at each tick.
  gas_meter: Int = 0,
}
  // Each kebab that left the tray was paid for once, and nobody paid without getting one.
  claim @grill.sold == kebab_grams * @visits.count(visit => visit.outcome is :paid(_))
  claim if @is_closed {
    @grill.stacked == @grill.sold + @grill.dripped + @grill.burnt + @grill.left_over
  }

pub Night is Json

pub fn Night.new(street: Street, knife: Knife, stack: Stack, price: Price) -> Night {
  claim result.grill.stacked == stack.grams() and result.meat_bill == stack.cost()
  claim result.grill.holds(stack)

  Night { street, knife, grill: Grill(stack), meat_bill: stack.cost(), price }
}

pub fn Night.served(self) -> Int { @grill.sold / kebab_grams }

// The kebabs that were sold to those who arrived in one of the forecast's half hours.
pub fn Night.served_in(self, slot: Int) -> Int {
  @visits.count(
    visit => visit.outcome is :paid(_) and visit.customer.arrival / ticks_a_slot == slot
  )
}

pub fn Night.missed(self, why: Miss) -> Int {
  @visits.count(visit => visit.outcome == :missed(why))
}

pub fn Night.takings(self) -> Int { @visits.sum(visit => visit.cents()) }

pub fn Night.gas_bill(self) -> Int { @gas_meter / ticks_an_hour }

pub fn Night.profit(self) -> Int { @takings() - @meat_bill - @gas_bill() - @street.corner.rent }

pub fn Night.is_sold_out(self) -> Bool { @grill.unsold() + @grill.left_over < kebab_grams }

// The wait for someone who joins now, or none if they wouldn't be served by closing time.
pub fn Night.quoted_wait(self) -> Int? {
  spec expected = expected_wait(@grill, @knife, @line.size)
  claim if result is some(wait) {
    expected == wait and wait > 0 and @tick + wait <= closing_tick
  }

  claim if expected is some(wait) and @tick + wait <= closing_tick { result is not none }

  ticks = try expected_wait(@grill, @knife, @line.size)
  if @tick + ticks <= closing_tick { ticks } else { none }
}

pub fn Night.top_price(self, customer: Customer) -> Int {
  spec usual = customer.budget + @street.corner.premium
  claim result == usual + customer.crowd.bonus * @grill.showing(customer.crowd.favorite) / 100

  // No cone puts anyone off, or gets more out of them than their crowd's bonus.
  claim usual <= result <= usual + customer.crowd.bonus

  customer.top_price(@grill.showing(customer.crowd.favorite)) + @street.corner.premium
}

pub fn Night.set_flame(edit self, burner: Int, flame: Flame) {
  claim @grill.tiers == old @grill.tiers and @grill.tray == old @grill.tray
  claim identical(self, Night { ..old self, grill: @grill })

  @grill.set_flame(burner, flame)
}

// A stroke of the player's own, on top of those that the owner makes. Returns the grams that fell.
pub fn Night.shave_by_hand(edit self, tier: Int) -> Int {
  claim only_cooked_meat_shaved(old @grill, @grill) and @grill.tray == old @grill.tray + result
  claim every at, before in old @grill.tiers { at == tier or @grill.tiers[at] == before }
  claim identical(self, Night { ..old self, grill: @grill, arm: @arm })

  // It takes all that the knife, the cooked meat and the room in the tray allow.
  claim result
    == if @is_closed or old @arm < stroke_effort {
      0
    } else {
      min(
        min(@knife.stroke_grams, tray_grams - old @grill.tray),
        old @grill.tiers[tier].cooked_mass(),
      )
    }

  if @is_closed or @arm < stroke_effort { return 0 }
  grams = @grill.shave(tier, @knife.stroke_grams)
  if grams > 0 { @arm -= stroke_effort }
  grams
}

// Plays one tick, and returns the tier that the owner shaved in it, if any.
pub fn Night.advance(edit self) -> Int? {
  claim @grill.stacked == old @grill.stacked
  claim if old @is_closed { identical(self, old self) } else { @tick == old @tick + 1 }

  // The heat comes first, and then the knife. Closing clears the spit, so all that's claimed of
  // the last tick is how much it shaves.
  spec roasted = old @grill.roasted()
  claim if not @is_closed {
    only_outsides_changed(old @grill, @grill) and only_cooked_meat_shaved(roasted, @grill)
  }

  claim old @is_closed or @grill.shaved() - old @grill.shaved() <= roasted.cooked_mass()

  // The owner makes at most one stroke a minute.
  claim @grill.shaved() - old @grill.shaved()
    <= (if @tick % ticks_a_stroke == 0 { @knife.stroke_grams } else { 0 })

  claim old @is_closed or every ticket in @line { not ticket.is_overdue(@tick) }

  if @is_closed { return none }
  if @street.passer_by(@tick) is some(customer) { @greet(customer) }
  @tick += 1
  @arm = min(@arm + 1, rested_arm)
  @gas_meter += @grill.flames.sum(flame => flame.cents_an_hour)
  @grill.roast()
  shaved = @carve()
  @serve()
  @lose_patience()
  if @tick >= closing_tick or @is_sold_out() { @close() }
  shaved
}

// This is the only way into the line.
fn Night.greet(edit self, customer: Customer) {
  spec is_suited = old @price <= old @top_price(customer)
    and (old @quoted_wait()) is some(ticks)
    and ticks <= customer.patience
  claim @line.size == old @line.size + (if is_suited { 1 } else { 0 })
  claim every place, ticket in old @line { @line[place] == ticket }
  claim if is_suited {
    @line.last()?.customer == customer and @line.last()?.price == @price
  }

  (top_price, wait) = (@top_price(customer), @quoted_wait())
  if objection(@price, top_price, wait, customer.patience) is some(why) {
    is_spoken_for = @grill.unsold() < (@line.size + 1) * kebab_grams
    @turn_away(customer, if is_spoken_for { :no_meat } else { why })
  } else if wait is some(quoted_wait) {
    @line.push(Ticket { customer, price: @price, top_price, quoted_wait })
  }
}

fn Night.turn_away(edit self, customer: Customer, why: Miss) {
  @visits.push(Visit { customer, tick: @tick, outcome: :missed(why) })
}

// The owner shaves only what the line needs, starting with whatever is nearest to burning.
fn Night.carve(edit self) -> Int? {
  require not @is_closed
  claim only_cooked_meat_shaved(old @grill, @grill)
  claim 0 <= @grill.tray - old @grill.tray <= @knife.stroke_grams
  claim if @tick % ticks_a_stroke != 0 { @grill.tray == old @grill.tray }
  claim @grill.sold == old @grill.sold
  claim identical(self, Night { ..old self, grill: @grill })

  if @tick % ticks_a_stroke != 0 or @grill.tray >= @line.size * kebab_grams { return none }
  first = try @grill.most_done()

  // A stroke that finishes off one tier goes on to the next.
  var left = @knife.stroke_grams
  for _ in 0..@grill.tiers.size {
    tier = @grill.most_done() else break
    left -= @grill.shave(tier, left)
  }

  first
}

fn Night.serve(edit self) {
  require not @is_closed

  // Nobody is served out of turn, or charged more than they were willing to pay.
  claim if @visits.size > old @visits.size and (old @line).first() is some(first) {
    @visits.last() is some(visit)
      and visit.customer == first.customer
      and visit.outcome == :paid(first.price)
      and first.price <= first.top_price
  }

  if @tick % ticks_a_wrap != 0 or @line.is_empty() { return }
  if not @grill.fill_kebab() { return }
  ticket = @line.remove(0)
  @visits.push(Visit { customer: ticket.customer, tick: @tick, outcome: :paid(ticket.price) })
}

fn Night.lose_patience(edit self) {
  claim @line == (old @line).filter(ticket => not ticket.is_overdue(@tick))
  claim @visits
    == old @visits + (old @line)
      .filter(ticket => ticket.is_overdue(@tick))
      .map(ticket => missed(ticket.customer, @tick, :gave_up))
  claim identical(self, Night { ..old self, line: @line, visits: @visits })

  now = @tick
  leaving = @line.filter(ticket => ticket.ticks_left(now) < 0)
  @line.retain(ticket => ticket.ticks_left(now) >= 0)
  for ticket in leaving { @turn_away(ticket.customer, :gave_up) }
}

// They've been kept for more than ten minutes past their patience.
spec fn Ticket.is_overdue(self, now: Int) -> Bool {
  now - @customer.arrival > @customer.patience + 10 * ticks_a_minute
}

pub fn Ticket.ticks_left(self, now: Int) -> Int {
  @customer.arrival + @customer.patience + grace_ticks - now
}

// Anyone who is still in line or yet to come goes without, and the leftovers are thrown away.
pub fn Night.close(edit self) {
  claim @is_closed and @grill.stacked == old @grill.stacked
  claim @grill.sold == old @grill.sold and @grill.tray <= old @grill.tray and @tick == old @tick
  claim old @is_closed or @line.is_empty()

  if @is_closed { return }
  while @line.pop() is some(ticket) { @turn_away(ticket.customer, :no_meat) }
  for tick in @tick..closing_tick {
    if @street.passer_by(tick) is some(customer) { @turn_away(customer, :no_meat) }
  }

  @grill.discard_leftovers()
  @is_closed = true
}
