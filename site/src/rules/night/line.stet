// How people join the line, and how they leave it: with a kebab, or out of patience.
part of night

// Someone in line gives up once they've waited this much longer than they were willing to.
pub const grace_ticks = 10 * ticks_a_minute

// A place in line. It keeps what was on offer, and its holder pays that price whatever comes later.
pub type Ticket {
  pub readonly customer: Customer,
  pub readonly price: Int,
  top_price: Int,
  pub readonly quoted_wait: Int,
}
  claim @price <= @top_price and @quoted_wait <= @customer.patience

pub Ticket is Json

pub fn Ticket.ticks_left(self, now: Int) -> Int {
  @customer.arrival + @customer.patience + grace_ticks - now
}

// The wait for someone who joins now, or none if they wouldn't be served by closing time.
pub fn Night.quoted_wait(self) -> Int? {
  claim result == expected_wait(@grill, @knife, @line.size, @tick)
  claim if result is some(wait) { wait > 0 and @tick + wait <= closing_tick }

  expected_wait(@grill, @knife, @line.size, @tick)
}

pub fn Night.top_price(self, customer: Customer) -> Int {
  spec usual = customer.budget + @street.corner.premium + 50 * (@stars.from(customer.crowd) - 3)
  claim result == usual + customer.crowd.bonus * @grill.showing(customer.crowd.favorite) / 100

  // No cone puts anyone off, or gets more out of them than their crowd's bonus.
  claim usual <= result <= usual + customer.crowd.bonus

  customer.top_price(@grill.showing(customer.crowd.favorite))
    + @stars.premium(customer.crowd, @street.corner)
}

// This is the only way into the line.
fn Night.greet(edit self, customer: Customer) {
  spec is_suited = old @suits(customer)
  spec order = Order { customer, price: old @price_for(customer) }
  claim @line.size == old @line.size + (if is_suited { 1 } else { 0 })
  claim every place, ticket in old @line { @line[place] == ticket }
  claim if is_suited {
    @line.last()?.customer == customer and @line.last()?.price == order.price
  }

  claim @orders() == if is_suited { old @orders() + [order] } else { old @orders() }
  claim @coupon_holders
    == if is_suited and old @is_due_coupon(customer) {
      old @coupon_holders + [customer]
    } else {
      old @coupon_holders
    }

  claim @visits.size + @line.size == old @visits.size + old @line.size + 1
  claim @has_sales_of(old self)
  claim identical(self, Night {
    ..old self,
    line: @line,
    visits: @visits,
    coupon_holders: @coupon_holders,
  })

  (top_price, wait) = (@top_price(customer), @quoted_wait())
  gets_coupon = @gets_coupon(top_price)
  price = if gets_coupon { @price - coupon_cents } else { @price }
  if objection(price, top_price, wait, customer.patience) is some(why) {
    @turn_away(customer, if @is_meat_spoken_for() { :too_late } else { why })
  } else if wait is some(quoted_wait) {
    @line.push(Ticket { customer, price, top_price, quoted_wait })
    if gets_coupon { @coupon_holders.push(customer) }
  }
}

// Whether those in line will leave too little for another kebab. If so, no lower price or shorter
// wait could have made the sale. So a passer-by counts as too late whatever they objected to, just
// as they would once the meat had run out.
fn Night.is_meat_spoken_for(self) -> Bool { @grill.unsold() < (@line.size + 1) * kebab_grams }

fn Night.turn_away(edit self, customer: Customer, why: Miss) {
  @visits.push(Visit { customer, tick: @tick, outcome: :missed(why) })
}

fn Night.serve(edit self) {
  require not @is_closed

  // Nobody is served out of turn, or charged more than they were willing to pay.
  claim if @visits.size > old @visits.size and (old @line).first() is some(first) {
    @visits.last() is some(visit)
      and visit.customer == first.customer
      and visit.outcome == :paid(first.price)
      and first.price <= first.top_price
  }

  spec is_ready =
    old @tick % ticks_a_wrap == 0 and old @line.size > 0 and old @grill.tray.grams() >= kebab_grams
  claim if is_ready {
    @line == (old @line)[1..]
      and @visits.size == old @visits.size + 1
      and @grill.sold == old @grill.sold + kebab_grams
      and @has_fed((old @line)[0].customer, old self)
      and @paid_in() == old @paid_in() + (old @line)[0].price
  } else {
    identical(self, old self)
  }

  claim every meat: Meat {
    @grill.tray.grams_of(meat) + @eaten(meat) == old @grill.tray.grams_of(meat) + old @eaten(meat)
  }

  if @tick % ticks_a_wrap != 0 or @line.is_empty() { return }
  kebab = @grill.fill_kebab(@line[0].customer.crowd.favorite) else return
  ticket = @line.remove(0)
  @visits.push(Visit {
    customer: ticket.customer,
    tick: @tick,
    outcome: :paid(ticket.price),
    kebab,
  })
}

fn Night.lose_patience(edit self) {
  claim @line == (old @line).filter(ticket => not is_overdue(ticket.customer, @tick))
  claim @orders() == (old @orders()).filter(order => not is_overdue(order.customer, @tick))
  claim @visits.size + @line.size == old @visits.size + old @line.size
  claim @has_sales_of(old self)
  claim @visits
    == old @visits + (old @line)
      .filter(ticket => is_overdue(ticket.customer, @tick))
      .map(ticket => missed_visit(ticket.customer, @tick, :gave_up))
  claim identical(self, Night { ..old self, line: @line, visits: @visits })

  now = @tick
  leaving = @line.filter(ticket => ticket.ticks_left(now) < 0)
  @line.retain(ticket => ticket.ticks_left(now) >= 0)
  for ticket in leaving { @turn_away(ticket.customer, :gave_up) }
}
