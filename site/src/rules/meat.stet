import json { Json }

// `speed` is how fast a meat cooks, where beef is 100. `fat` is the percentage of its weight that
// has dripped away by the time it's cooked.
pub table Meat | label: Str | cents_a_kilo: Int | speed: Int | fat: Int {
  chicken      | "Chicken"  | 2000              | 115        | 8
  beef         | "Beef"     | 1700              | 100        | 12
  lamb         | "Lamb"     | 2800              | 90         | 15
}

pub Meat is Json
