// Each spit has three burners, one above another, and each burner faces three tiers.
import json { Json }

import ./meat { Meat }
import ./stack { tiers_a_spit }
import ./tier { Tier, cooked_heat }

pub const tiers_a_burner = 3
pub const burners_a_spit = tiers_a_spit / tiers_a_burner

// `power` is the heat that a tick gives to beef that's halfway up the spit.
pub table Flame | label: Str | power: Int | cents_an_hour: Int {
  off           | "Off"      | 0          | 0
  low           | "Low"      | 42         | 40
  medium        | "Med"      | 80         | 100
  high          | "High"     | 130        | 200
}

pub Flame is Json

// Heat rises, so the top tier cooks half as fast again as the bottom one.
pub fn heat_a_tick(flame: Flame, meat: Meat, tier_index: Int) -> Int {
  draft = 80 + 5 * (tier_index % tiers_a_spit)
  flame.power * meat.speed * draft / 10_000
}

// The heat that a tier takes in the next tick. A low flame only keeps cooked meat warm.
pub fn heat_gain(flame: Flame, tier: Tier, tier_index: Int) -> Int {
  outer = tier.layers.last() else return 0
  gain = heat_a_tick(flame, outer.meat, tier_index)
  if flame == :low { min(gain, cooked_heat - tier.heat) } else { gain }
}
