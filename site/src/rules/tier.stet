// One tier of a cone that's on the spit. Its layers are private to this file, where every way of
// changing them is proved to touch only the outermost.
import json { Json }

import ./meat { Meat }
import ./stack { layer_grams, wraps_grams }

// How much heat a layer has taken when it's ready to shave, when it starts to smoke, and when it's
// burnt.
pub const cooked_heat = 10_000
pub const smoking_heat = 17_000
pub const burnt_heat = 24_000

pub data Layer { meat: Meat, grams: Int }
pub Layer is Json

pub type Doneness = bare | raw | cooked | smoking

// The layers run from the spit outward. There's just one `heat`, since only the outside cooks.
pub type Tier { pub readonly layers: List<Layer>, pub readonly heat: Int = 0 }
  claim every layer in @layers { layer.grams > 0 }
  claim 0 <= @heat <= burnt_heat
  claim if @layers.is_empty() { @heat == 0 }
  // A layer doesn't lose a gram while another covers it.
  claim every depth in 0..@layers.size - 1 { @layers[depth].grams == layer_grams(depth) }

pub Tier is Json

pub fn Tier.new(wraps: [Meat]) -> Tier {
  claim result.mass() == wraps_grams(wraps) and result.heat == 0
  claim is_as_stacked(wraps, result)

  Tier {
    layers: List.filled_by(wraps.size, at => Layer { meat: wraps[at], grams: layer_grams(at) }),
  }
}

pub fn Tier.grams(self) -> Int { @layers.sum(layer => layer.grams) }

// Claims weigh a tier by this, since a sum in a spec function can't overflow.
pub spec fn Tier.mass(self) -> Int { @layers.sum(layer => layer.grams) }

// All that the knife may take: the outer layer, if it's cooked.
pub spec fn Tier.cooked_mass(self) -> Int {
  if @heat >= cooked_heat and @layers.last() is some(outer) { outer.grams } else { 0 }
}

pub spec fn Tier.cooked_mass_of(self, meat: Meat) -> Int {
  if @heat >= cooked_heat { @outer_mass_of(meat) } else { 0 }
}

pub spec fn Tier.outer_mass_of(self, meat: Meat) -> Int {
  if @layers.last() is some(outer) and outer.meat == meat { outer.grams } else { 0 }
}

pub fn Tier.outer_grams(self) -> Int { @layers.last()?.grams else 0 }

pub fn Tier.doneness(self) -> Doneness {
  if @layers.is_empty() { return :bare }
  if @heat >= smoking_heat { :smoking } else if @heat >= cooked_heat { :cooked } else { :raw }
}

// The tier has these meats in this order, and they're all whole and raw.
pub spec fn is_as_stacked(wraps: [Meat], tier: Tier) -> Bool {
  tier.heat == 0 and tier.layers.size == wraps.size and every depth, layer in tier.layers {
    layer.meat == wraps[depth] and layer.grams == layer_grams(depth)
  }
}

// Whatever was under the outer layer is just as it was, and if it's now exposed, it's raw. If the
// outer layer is still there, it's the same meat, and no heavier or rawer.
pub spec fn only_outside_changed(before: Tier, after: Tier) -> Bool {
  inner = max(before.layers.size - 1, 0)
  inner <= after.layers.size <= before.layers.size
    and (every depth in 0..inner { after.layers[depth] == before.layers[depth] })
    and (if after.layers.size < before.layers.size {
      after.heat == 0
    } else {
      after.heat >= before.heat
    })
    and (if after.layers.size > inner {
      after.layers[inner].meat == before.layers[inner].meat
        and after.layers[inner].grams <= before.layers[inner].grams
    })
}

// However many times its outside changes, a tier is the core of what was stacked, in that order.
pub proof fn wears_from_the_outside_in(wraps: [Meat], history: [Tier]) {
  require history.size > 0 and is_as_stacked(wraps, history[0])
  require every step in 1..history.size { only_outside_changed(history[step - 1], history[step]) }

  spec left = history[history.size - 1].layers
  claim left.size <= wraps.size and every depth, layer in left { layer.meat == wraps[depth] }

  if history.size > 1 {
    wears_from_the_outside_in(wraps, history[..history.size - 1])
  }
}

// Takes up to `limit` grams off the outer layer if it's cooked, and returns how many came off.
pub fn Tier.shave(edit self, limit: Int) -> Int {
  require limit >= 0
  claim result == min(limit, old @cooked_mass())
  claim @mass() == old @mass() - result and @cooked_mass() == old @cooked_mass() - result
  claim only_outside_changed(old self, self) and @heat <= old @heat

  if @heat < cooked_heat { 0 } else { @lose(limit) }
}

// Heats the outer layer, and returns the grams of fat that drip from it.
pub fn Tier.roast(edit self, gain: Int) -> Int {
  claim result >= 0 and @mass() == old @mass() - result
  claim only_outside_changed(old self, self)

  outer = @layers.last() else return 0
  if gain <= 0 { return 0 }
  depth = @layers.size - 1
  earlier = rendered_fat(outer.meat, depth, @heat)
  @heat = min(@heat + gain, burnt_heat)
  @lose(rendered_fat(outer.meat, depth, @heat) - earlier)
}

// Scrapes off the outer layer if it's burnt, and returns its grams.
pub fn Tier.scrape(edit self) -> Int {
  claim result == if old @heat == burnt_heat { old @outer_grams() } else { 0 }
  claim @mass() == old @mass() - result
  claim only_outside_changed(old self, self)

  if @heat < burnt_heat { 0 } else { @lose(@outer_grams()) }
}

// The grams that have dripped from a layer by the time that it has taken this much heat.
pub fn rendered_fat(meat: Meat, depth: Int, heat: Int) -> Int {
  layer_grams(depth) * meat.fat * heat / (100 * cooked_heat)
}

fn Tier.lose(edit self, limit: Int) -> Int {
  require limit >= 0

  grams = @outer_grams()
  if limit < grams {
    @layers[@layers.size - 1].grams -= limit
    return limit
  }

  _ = @layers.pop()
  @heat = 0
  grams
}
