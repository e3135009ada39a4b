// What's claimed of every tick, as rules about the night `before` it and `after` it. Like those in
// specs.stet, these never run, and have to stay apart from the code that they check.
part of night

// The heat comes first, and then the knife. Closing clears the spit and the tray, so the last
// tick's stroke shows only in what's sold.
spec fn only_cooked_outsides_are_cut(before: Night, after: Night) -> Bool {
  after.is_closed
    or (only_outsides_changed(before.grill, after.grill)
      and only_cooked_meat_shaved(before.grill.roasted(), after.grill))
}

// Once a minute, if the line is short of meat, the owner cuts all that he can.
spec fn Night.next_cut(self) -> Int {
  is_wanted = (@tick + 1) % ticks_a_stroke == 0
    and @grill.tray.grams() < @orders_with_passer_by().size * kebab_grams
  room = tray_grams - @grill.tray.grams()
  if is_wanted {
    min(min(@knife.stroke_grams, room), @grill.roasted().cooked_mass())
  } else {
    0
  }
}

spec fn owner_cuts_all_he_can(before: Night, after: Night) -> Bool {
  after.is_closed or after.grill.shaved() == before.grill.shaved() + before.next_cut()
}

// Twice a minute he wraps a kebab, if someone is waiting and the tray has enough.
spec fn owner_wraps_when_he_can(before: Night, after: Night) -> Bool {
  is_ready = (before.tick + 1) % ticks_a_wrap == 0
    and before.orders_with_passer_by().size > 0
    and before.grill.tray.grams() + before.next_cut() >= kebab_grams
  before.is_closed
    or after.grill.sold == before.grill.sold + (if is_ready { kebab_grams } else { 0 })
}

// Each meat that's in the tray or in a kebab came off the cooked outside, and until closing none
// of it goes anywhere else.
spec fn no_meat_changes_kind(before: Night, after: Night) -> Bool {
  roasted = before.grill.roasted()
  before.is_closed or every meat: Meat {
    had = before.grill.tray.grams_of(meat) + before.eaten(meat) + roasted.cooked_mass_of(meat)
    has = after.grill.tray.grams_of(meat) + after.eaten(meat) + after.grill.cooked_mass_of(meat)
    if after.is_closed { after.eaten(meat) <= had } else { has == had }
  }
}

// The line loses only the person who's served and those who give up.
spec fn line_keeps_its_order(before: Night, after: Night) -> Bool {
  served = if after.grill.sold > before.grill.sold { 1 } else { 0 }
  after.is_closed
    or after.orders() == before.orders_with_passer_by()[served..]
      .filter(order => not is_overdue(order.customer, after.tick))
}

// The only kebab goes to the person at the front.
spec fn front_of_line_is_fed(before: Night, after: Night) -> Bool {
  if after.grill.sold > before.grill.sold {
    after.has_fed(before.orders_with_passer_by()[0].customer, before)
  } else {
    after.has_sales_of(before)
  }
}

spec fn coupon_goes_to_whoever_is_due(before: Night, after: Night) -> Bool {
  before.is_closed or after.coupon_holders == before.holders_with_passer_by()
}

// A newcomer's price is the board's, less $1 if a coupon went. None goes without a newcomer, with
// the switch off, or to someone who would have paid in full.
spec fn coupon_takes_a_dollar_off(before: Night, after: Night) -> Bool {
  waiting = before.orders_with_passer_by()
  used = after.coupon_holders.size - before.coupon_holders.size
  if not before.is_closed and waiting.size > before.line.size and waiting.last() is some(newcomer) {
    is_short = before.top_price(newcomer.customer) < after.price
    newcomer.price == after.price - 100 * used
      and (used == 0 or (used == 1 and after.offers_coupons and is_short))
  } else {
    used == 0
  }
}

// Apart from a tip, the only money that comes in is the price at which the person at the front
// joined.
spec fn agreed_price_is_paid(before: Night, after: Night) -> Bool {
  paid = if after.grill.sold > before.grill.sold {
    before.orders_with_passer_by()[0].price
  } else {
    0
  }

  after.paid_in() == before.paid_in() + paid
}

spec fn gas_is_metered(before: Night, after: Night) -> Bool {
  before.is_closed
    or after.gas_meter == before.gas_meter + before.grill.flames.sum(flame => flame.cents_an_hour)
}

// The stand closes at two, or when there isn't the meat for another kebab.
spec fn closes_when_it_has_to(before: Night, after: Night) -> Bool {
  grill = after.grill
  has_run_out = grill.stacked - grill.sold - grill.dripped - grill.burnt < kebab_grams
  before.is_closed or after.is_closed == (after.tick >= closing_tick or has_run_out)
}
