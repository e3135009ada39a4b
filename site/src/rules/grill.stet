// The spits, their burners and the tray of shaved meat, with an account of every gram.
import json { Json }

import ./flame { Flame, heat_gain, tiers_a_burner }
import ./meat { Meat }
import ./stack { Stack }
import ./tier { Tier, cooked_heat, is_as_stacked, only_outside_changed }
import ./tray { Mix, tray_grams }
import ./units { kebab_grams }

pub type Grill {
  pub readonly tiers: List<Tier>,
  pub readonly flames: List<Flame>,
  pub readonly stacked: Int,
  pub readonly tray: Mix = Mix {},
  pub readonly sold: Int = 0,
  pub readonly dripped: Int = 0,
  pub readonly burnt: Int = 0,
  pub readonly left_over: Int = 0,
}
  claim @stacked == mass_of(@tiers) + @tray.grams() + @sold + @dripped + @burnt + @left_over
  claim @tray.grams() <= tray_grams
  claim @sold >= 0 and @dripped >= 0 and @burnt >= 0 and @left_over >= 0
  // Meat enters the tray only by the knife, and leaves it only in a kebab or at closing.
  claim every method except [shave, carve, fill_kebab, discard_leftovers] { @tray == old @tray }

pub Grill is Json {
  version = 2

  fn upgrade(take old: GrillV1) -> Grill {
    GrillV1 { tiers, flames, stacked, tray, sold, dripped, burnt, left_over } = take old
    Grill { tiers, flames, stacked, tray: Mix { beef: tray }, sold, dripped, burnt, left_over }
  }
}

// A grill as it was saved before the tray's meat kept its kind.
type GrillV1 {
  tiers: List<Tier>,
  flames: List<Flame>,
  stacked: Int,
  tray: Int = 0,
  sold: Int = 0,
  dripped: Int = 0,
  burnt: Int = 0,
  left_over: Int = 0,
}
  claim @stacked == mass_of(@tiers) + @tray + @sold + @dripped + @burnt + @left_over
  claim 0 <= @tray <= tray_grams
  claim @sold >= 0 and @dripped >= 0 and @burnt >= 0 and @left_over >= 0

pub GrillV1 is Json

pub spec fn mass_of(tiers: [Tier]) -> Int {
  claim result >= 0

  tiers.sum(tier => tier.mass())
}

fn grams_in(tiers: [Tier]) -> Int {
  claim result == mass_of(tiers)

  tiers.sum(tier => tier.grams())
}

// Each tier has the meats that were stacked for it, in their order.
pub spec fn Grill.holds(self, stack: Stack) -> Bool {
  @tiers.size == stack.tiers.size
    and every at, tier in @tiers { is_as_stacked(stack.tiers[at], tier) }
}

pub spec fn only_outsides_changed(before: Grill, after: Grill) -> Bool {
  after.tiers.size == before.tiers.size
    and every at, tier in before.tiers { only_outside_changed(tier, after.tiers[at]) }
}

pub spec fn Grill.cooked_mass(self) -> Int {
  claim result >= 0

  @tiers.sum(tier => tier.cooked_mass())
}

pub spec fn Grill.cooked_mass_of(self, meat: Meat) -> Int {
  claim result >= 0

  @tiers.sum(tier => tier.cooked_mass_of(meat))
}

// The tray gained just as much of each meat as the cooked outsides lost of it.
pub spec fn shavings_keep_their_kind(before: Grill, after: Grill) -> Bool {
  every meat: Meat {
    after.tray.grams_of(meat) - before.tray.grams_of(meat)
      == before.cooked_mass_of(meat) - after.cooked_mass_of(meat)
  }
}

// Every gram that the knife has cut tonight.
pub spec fn Grill.shaved(self) -> Int { @tray.grams() + @sold }

// No raw tier was touched, and the cooked outsides lost just the grams that were shaved.
pub spec fn only_cooked_meat_shaved(before: Grill, after: Grill) -> Bool {
  only_outsides_changed(before, after)
    and (every at, tier in before.tiers { tier.heat >= cooked_heat or after.tiers[at] == tier })
    and after.shaved() - before.shaved() == before.cooked_mass() - after.cooked_mass()
    and after.dripped == before.dripped
    and after.burnt == before.burnt
    and after.left_over == before.left_over
    and after.stacked == before.stacked
    and after.flames == before.flames
}

pub fn Grill.new(stack: Stack) -> Grill {
  claim result.stacked == stack.grams() and mass_of(result.tiers) == stack.grams()
  claim result.holds(stack)

  tiers = stack.tiers.map(wraps => Tier(wraps))
  flames = List.filled(tiers.size.ceil_div(tiers_a_burner), Flame.medium)
  Grill { stacked: grams_in(tiers), tiers, flames }
}

pub fn Grill.unsold(self) -> Int { grams_in(@tiers) + @tray.grams() }

pub fn Grill.flame_at(self, tier_index: Int) -> Flame { @flames[tier_index / tiers_a_burner] }

// The percentage of the outside that is this meat, by weight.
pub fn Grill.showing(self, meat: Meat) -> Int {
  spec part = @tiers.sum(tier => tier.outer_mass_of(meat))
  spec whole = @tiers.sum(tier => tier.outer_grams())
  claim result == 100 * part / max(whole, 1)
  claim 0 <= result <= 100

  outside = @tiers.filter_map(tier => tier.layers.last())
  matching = outside.sum(layer => if layer.meat == meat { layer.grams } else { 0 })
  total = outside.sum(layer => layer.grams)
  prove 0 <= part <= whole
  100 * matching / max(total, 1)
}

// The cooked tier that's nearest to burning.
pub fn Grill.most_done(self) -> Int? {
  claim if result is some(at) {
    0 <= at < @tiers.size
      and @tiers[at].heat >= cooked_heat
      and every tier in @tiers { tier.heat <= @tiers[at].heat }
  } else {
    every tier in @tiers { tier.heat < cooked_heat }
  }

  hottest = try @tiers.map(tier => tier.heat).max()
  @tiers.find_where(tier => tier.heat == hottest and hottest >= cooked_heat)
}

pub fn Grill.set_flame(edit self, burner: Int, flame: Flame) { @flames[burner] = flame }

// Gives every tier one tick of its burner.
pub fn Grill.roast(edit self) {
  claim @stacked == old @stacked and @tray == old @tray and @sold == old @sold
  claim @left_over == old @left_over and @flames == old @flames
  claim only_outsides_changed(old self, self)

  for index in 0..@tiers.size { @roast_tier(index) }
}

// Claims use this to name the grill as it is between the heat and the knife.
pub fn Grill.roasted(self) -> Grill {
  var grill = self
  grill.roast()
  grill
}

fn Grill.roast_tier(edit self, index: Int) {
  gain = heat_gain(@flame_at(index), @tiers[index], index)
  @dripped += @tiers[index].roast(gain)
  @burnt += @tiers[index].scrape()
}

// Makes one stroke of the knife, which is the only way into the tray. Returns the grams that fell.
pub fn Grill.shave(edit self, index: Int, stroke_grams: Int) -> Int {
  require 0 <= index < @tiers.size and stroke_grams >= 0
  claim @tray.grams() == old @tray.grams() + result
  claim only_cooked_meat_shaved(old self, self) and shavings_keep_their_kind(old self, self)
  claim result == 0 or old @tiers[index].heat >= cooked_heat
  claim if old @tiers[index].heat >= cooked_heat {
    result
      == min(min(stroke_grams, tray_grams - old @tray.grams()), old @tiers[index].outer_grams())
  }

  claim every at, before in old @tiers {
    if at == index { only_outside_changed(before, @tiers[at]) } else { @tiers[at] == before }
  }

  // A stroke that stops short has taken all that was cooked there.
  claim result == stroke_grams or @tray.grams() == tray_grams or @tiers[index].heat < cooked_heat

  meat = @tiers[index].layers.last()?.meat else return 0
  grams = @tiers[index].shave(min(stroke_grams, tray_grams - @tray.grams()))
  @tray.add(meat, grams)
  grams
}

// The owner's stroke starts on the tier that's nearest to burning, which it returns. If it finishes
// that one off, it goes on to the next.
pub fn Grill.carve(edit self, stroke_grams: Int) -> Int? {
  require stroke_grams >= 0
  claim only_cooked_meat_shaved(old self, self) and @sold == old @sold
  claim shavings_keep_their_kind(old self, self)
  claim @tray.grams()
    == old @tray.grams()
      + min(min(stroke_grams, tray_grams - old @tray.grams()), old @cooked_mass())

  first = try @most_done()
  var left = stroke_grams
  for done in 0..@tiers.size {
    invariant left >= 0 and @tray.grams() + left == old @tray.grams() + stroke_grams
    invariant left == 0
      or @tray.grams() == tray_grams
      or @tiers.count(tier => tier.heat >= cooked_heat) <= @tiers.size - done

    tier = @most_done() else break
    left -= @shave(tier, left)
  }

  prove left == 0 or @tray.grams() == tray_grams or every tier in @tiers { tier.heat < cooked_heat }
  prove left == 0 or @tray.grams() == tray_grams or @cooked_mass() == 0
  first
}

// Fills a kebab from the tray, or returns none if there isn't enough in it.
pub fn Grill.fill_kebab(edit self, favorite: Meat) -> Mix? {
  claim (result is not none) == (old @tray.grams() >= kebab_grams)
  claim @sold == old @sold + (if result is not none { kebab_grams } else { 0 })
  claim @sold + @tray.grams() == old @sold + old @tray.grams()

  kebab = try @tray.take_kebab(favorite)
  @sold += kebab_grams
  kebab
}

pub fn Grill.discard_leftovers(edit self) {
  claim @left_over == old @left_over + old @unsold()
  claim @is_settled()

  @left_over += @unsold()
  @tiers = @tiers.map(_ => Tier([]))
  @tray = Mix {}
}

// Grams stacked equal grams sold, dripped away and discarded.
pub fn Grill.is_settled(self) -> Bool { @stacked == @sold + @dripped + @burnt + @left_over }
