// The terms in which a night's claims are stated. None of this runs. Some of it looks like the code
// that it checks, and has to stay apart from that code, or one slip would change both.
part of night

// Everyone who passes tonight has been dealt with, is in line, or is yet to come.
spec fn Night.headcount(self) -> Int {
  @visits.size + @line.size + (if @is_closed { 0 } else { @street.yet_to_come(@tick) })
}

// Claims count the takings by this, since a sum in a spec function can't overflow.
spec fn Night.paid_in(self) -> Int {
  @visits.sum(visit => if visit.outcome is :paid(price) { price } else { 0 })
}

spec fn Night.tipped_in(self) -> Int { @visits.sum(visit => visit.tip()) }

spec fn Night.sales(self) -> [Visit] { @visits.filter(visit => visit.outcome is :paid(_)) }

// How much of a meat has gone into tonight's kebabs.
spec fn Night.eaten(self, meat: Meat) -> Int { @visits.sum(visit => visit.grams_of(meat)) }

// The switch is on, a coupon is left, and they find the price too high by $1 or less.
spec fn Night.is_due_coupon(self, customer: Customer) -> Bool {
  @offers_coupons and @coupon_holders.size < 10 and 0 < @price - @top_price(customer) <= 100
}

spec fn Night.price_for(self, customer: Customer) -> Int {
  if @is_due_coupon(customer) { @price - 100 } else { @price }
}

spec fn Night.suits(self, customer: Customer) -> Bool {
  @price_for(customer) <= @top_price(customer)
    and @quoted_wait() is some(ticks)
    and ticks <= customer.patience
}

// Who is waiting, and what they'll pay.
data Order { customer: Customer, price: Int }

spec fn Night.orders(self) -> [Order] {
  @line.map(ticket => Order { customer: ticket.customer, price: ticket.price })
}

// Whoever is passing joins the back of the line, just if the price and the wait both suit them.
spec fn Night.orders_with_passer_by(self) -> [Order] {
  if @street.passer_by(@tick) is some(customer) and @suits(customer) {
    @orders() + [Order { customer, price: @price_for(customer) }]
  } else {
    @orders()
  }
}

// Whoever is passing uses a coupon just if they're due one and they join the line.
spec fn Night.holders_with_passer_by(self) -> [Customer] {
  if @street.passer_by(@tick) is some(customer) and @suits(customer) and @is_due_coupon(customer) {
    @coupon_holders + [customer]
  } else {
    @coupon_holders
  }
}

// They've been kept for more than ten minutes past their patience.
spec fn is_overdue(customer: Customer, now: Int) -> Bool {
  now - customer.arrival > customer.patience + 10 * ticks_a_minute
}

spec fn Night.has_terms_of(self, other: Night) -> Bool {
  @street == other.street
    and @knife == other.knife
    and @meat_bill == other.meat_bill
    and @price == other.price
    and @stars == other.stars
    and @offers_coupons == other.offers_coupons
}

spec fn Night.has_sales_of(self, other: Night) -> Bool {
  @sales() == other.sales()
    and @paid_in() == other.paid_in()
    and @tipped_in() == other.tipped_in()
    and every meat: Meat { @eaten(meat) == other.eaten(meat) }
}

// There's one more sale, to this customer, who tipped just if half their kebab was their favorite.
spec fn Night.has_fed(self, customer: Customer, before: Night) -> Bool {
  sale = @sales().last() else return false
  kebab = sale.kebab else return false
  crowd = customer.crowd
  tip = if 2 * kebab.grams_of(crowd.favorite) >= kebab_grams { crowd.tip } else { 0 }
  @sales() == before.sales() + [sale]
    and sale.customer == customer
    and is_filled_in_order(kebab, crowd.favorite, @grill.tray)
    and @tipped_in() == before.tipped_in() + tip
}
