// The people who pass the stand, and what suits them.
import fields
import json { Json }

import ./meat { Meat }

// Someone pays `bonus` cents more for a cone whose outside is all their favorite meat, and leaves
// `tip` cents for a kebab that's at least half of it.
pub table Crowd | label: Str       | favorite: Meat | bonus: Int | tip: Int {
  office        | "Office workers" | :chicken       | 200        | 100
  concert       | "Concertgoers"   | :lamb          | 350        | 300
  regulars      | "Regulars"       | :beef          | 150        | 50
}

pub Crowd is Json
pub Crowd is fields.Fields

// The least and the most that one of a crowd brings for a kebab, in cents.
pub table budgets(crowd: Crowd) -> (Int, Int) {
  :office   => (600, 1000)
  :concert  => (650, 1100)
  :regulars => (450, 850)
}

// The shortest and the longest that one of a crowd will wait, in minutes.
pub table patience_minutes(crowd: Crowd) -> (Int, Int) {
  :office   => (6, 16)
  :concert  => (10, 24)
  :regulars => (15, 35)
}

// `arrival` is the tick at which they reach the stand, and no two people share one. `patience` is
// in ticks too.
pub data Customer { arrival: Int, crowd: Crowd, budget: Int, patience: Int }
pub Customer is Json

// The most that they'll pay when this percentage of the outside is their favorite.
pub fn Customer.top_price(self, favorite_percent: Int) -> Int {
  @budget + @crowd.bonus * favorite_percent / 100
}

// Why someone went without. They're too late if the stand closes first, with or without meat on the
// spit, or if those in line will eat all that's left.
pub type Miss = too_dear | too_slow | too_late | gave_up

// Saves keep the older name.
pub Miss is Json { too_late as "no_meat" }

// Why someone walks on, or none if they join the line. A `wait` of none means that their kebab
// wouldn't be ready before closing.
pub fn objection(price: Int, top_price: Int, wait: Int?, patience: Int) -> Miss? {
  claim (result is none) == (price <= top_price and wait is some(ticks) and ticks <= patience)

  if price > top_price { return :too_dear }
  expected = wait else return :too_slow
  if expected > patience { :too_slow } else { none }
}

expect objection(800, 800, 40, 40) is none
expect objection(801, 800, 0, 40) == :too_dear
expect objection(100, 800, 41, 40) == :too_slow
expect objection(100, 800, none, 40) == :too_slow
