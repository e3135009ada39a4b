// How each person's visit to the stand ended, and what they paid and tipped.
import fields
import json { Json }

import ./crowd { Customer, Miss }
import ./meat { Meat }
import ./tray { Mix }
import ./units { kebab_grams }

pub type Outcome = paid(Int) | missed(Miss)
pub Outcome is Json

// Someone tips if their kebab has this much of their favorite.
pub const tipping_grams = kebab_grams / 2

// How someone's visit ended, and when. A sale from before there were tips has no `kebab`.
pub data Visit { customer: Customer, tick: Int, outcome: Outcome, kebab: Mix? = none }
  where kebab is none or outcome is :paid(_)

pub Visit is Json

pub fn missed_visit(customer: Customer, tick: Int, why: Miss) -> Visit {
  Visit { customer, tick, outcome: :missed(why) }
}

pub fn Visit.cents(self) -> Int {
  if @outcome is :paid(price) { price } else { 0 }
}

pub fn Visit.tip(self) -> Int {
  if @grams_of(@customer.crowd.favorite) >= tipping_grams { @customer.crowd.tip } else { 0 }
}

pub fn Visit.grams_of(self, meat: Meat) -> Int { @kebab?.grams_of(meat) else 0 }

// What became of some people, as the page, the stars and the report's lesson all count them.
pub data Turnout { served: Int, tipped: Int, too_dear: Int, too_slow: Int, too_late: Int }
pub Turnout is fields.Fields

// Those who gave up in line count as too slow.
pub fn Turnout.of(visits: [Visit]) -> Turnout {
  Turnout {
    served: visits.count(visit => visit.outcome is :paid(_)),
    tipped: visits.count(visit => visit.tip() > 0),
    too_dear: visits.count(visit => visit.outcome is :missed(:too_dear)),
    too_slow: visits.count(visit => visit.outcome is :missed(:too_slow | :gave_up)),
    too_late: visits.count(visit => visit.outcome is :missed(:too_late)),
  }
}
