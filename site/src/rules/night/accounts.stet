// What a night's people and money add up to, so far.
part of night

pub fn Night.served(self) -> Int { @grill.sold / kebab_grams }

// The kebabs that were sold to those who arrived in one of the forecast's half hours.
pub fn Night.served_in(self, slot: Int) -> Int {
  @visits.count(
    visit => visit.outcome is :paid(_) and visit.customer.arrival / ticks_a_slot == slot
  )
}

pub fn Night.turnout(self, crowd: Crowd) -> Turnout {
  claim result.served + result.too_slow + result.too_late
    == @visits.count(visit => visit.customer.crowd == crowd and visit.outcome != :missed(:too_dear))
  claim result.tipped == @visits.count(visit => visit.customer.crowd == crowd and visit.tip() > 0)

  Turnout.of(@visits.filter(visit => visit.customer.crowd == crowd))
}

pub fn Night.turnout_in_all(self) -> Turnout { Turnout.of(@visits) }

pub fn Night.takings(self) -> Int { @visits.sum(visit => visit.cents()) }

pub fn Night.tips(self) -> Int { @visits.sum(visit => visit.tip()) }

pub fn Night.gas_bill(self) -> Int { @gas_meter / ticks_an_hour }

pub fn Night.profit(self) -> Int {
  claim result + @meat_bill + @gas_meter / ticks_an_hour + @street.corner.rent
    == @paid_in() + @tipped_in()

  @takings() + @tips() - @meat_bill - @gas_bill() - @street.corner.rent
}
