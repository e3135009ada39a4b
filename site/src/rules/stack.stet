// The morning's plan for the cone. A spit has nine tiers, one above another, and each tier is
// wrapped in layers of meat. Tiers are numbered from the foot of the first spit, and go on from the
// foot of the second.
import json { Json }

import ./meat { Meat }
import ./units { kebab_grams }

pub const tiers_a_spit = 9
pub const max_layers = 12

// One tier's meat, from the spit outward.
pub type Wraps = List<Meat> where it.size <= max_layers

pub data Stack { tiers: List<Wraps> }
pub Stack is Json

// A layer's depth is 0 at the spit. One that's further out has further to go round, so it weighs
// more, and that's why a fat cone has more meat cooking at once.
pub fn layer_grams(depth: Int) -> Int { 40 + 20 * depth }

pub fn Stack.bare(spits: Int) -> Stack {
  Stack { tiers: List.filled_by(spits * tiers_a_spit, _ => []) }
}

pub fn Stack.spits(self) -> Int { @tiers.size / tiers_a_spit }

pub fn wraps_grams(wraps: [Meat]) -> Int { List.filled_by(wraps.size, layer_grams).sum() }

pub fn Stack.grams(self) -> Int { @tiers.sum(wraps => wraps_grams(wraps)) }

// Adds up an amount for each layer, given its meat and its grams.
fn Stack.sum_layers(self, amount: fn(Meat, Int) -> Int) -> Int {
  var total = 0
  for wraps in @tiers {
    for depth, meat in wraps { total += amount(meat, layer_grams(depth)) }
  }

  total
}

// What a tier costs, in thousandths of a cent: each layer's weight at its own meat's price.
spec fn millicents(wraps: [Meat]) -> Int {
  range_list(0, wraps.size).sum(depth => (40 + 20 * depth) * wraps[depth].cents_a_kilo)
}

pub fn Stack.cost(self) -> Int {
  claim result == @tiers.sum(wraps => millicents(wraps)) / 1000

  @sum_layers((meat, grams) => grams * meat.cents_a_kilo) / 1000
}

// How many kebabs this makes if every layer is shaved as soon as it's cooked.
pub fn Stack.kebabs(self) -> Int {
  @sum_layers((meat, grams) => grams - grams * meat.fat / 100) / kebab_grams
}

// Trims a tier from the outside, or builds it out with `meat`.
pub fn Stack.shape(edit self, tier: Int, layers: Int, meat: Meat) {
  wraps = @tiers[tier]
  @tiers[tier] = List.filled_by(layers.clamp(0, max_layers), depth => wraps.get(depth) else meat)
}

// Turns the layer at this depth into `meat`, if the tier has one there.
pub fn Stack.swap(edit self, tier: Int, depth: Int, meat: Meat) {
  claim @tiers.size == old @tiers.size
  claim every at, wraps in old @tiers {
    @tiers[at].size == wraps.size and every layer, before in wraps {
      @tiers[at][layer] == if at == tier and layer == depth { meat } else { before }
    }
  }

  if 0 <= depth < @tiers[tier].size { @tiers[tier][depth] = meat }
}

// Adds a layer to every tier of a spit that has room for one.
pub fn Stack.wrap(edit self, spit: Int, meat: Meat) {
  for tier in tiers_of(spit) { @shape(tier, @tiers[tier].size + 1, meat) }
}

// Takes the outer layer off every tier of a spit.
pub fn Stack.peel(edit self, spit: Int) {
  for tier in tiers_of(spit) { _ = @tiers[tier].pop() }
}

pub fn tiers_of(spit: Int) -> List<Int> {
  List.filled_by(tiers_a_spit, level => spit * tiers_a_spit + level)
}

// The largest cone of the classic shape that's within a budget and makes no more than `kebabs`.
pub fn house_cone(spits: Int, budget: Int, kebabs: Int) -> Stack {
  for width in reverse 1..=max_layers + 2 {
    stack = tapered(spits, width)
    if stack.cost() <= budget and stack.kebabs() <= kebabs { return stack }
  }

  Stack.bare(spits)
}

// The outside is eaten first, so this has chicken there, then lamb, and beef at the core.
fn tapered(spits: Int, width: Int) -> Stack {
  var stack = Stack.bare(spits)
  for tier in 0..spits * tiers_a_spit {
    from_top = tiers_a_spit - 1 - tier % tiers_a_spit
    layers = (width - from_top / 2).clamp(0, max_layers)
    stack.shape(tier, layers * 3 / 10, :beef)
    stack.shape(tier, layers * 3 / 4, :lamb)
    stack.shape(tier, layers, :chicken)
  }

  stack
}
