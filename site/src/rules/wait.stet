// How long a kebab will take, if the player changes nothing. Three things can hold it up: the
// wrapping, the knife, and how fast the cone's surface cooks.
import ./flame { Flame, heat_a_tick }
import ./gear { Knife }
import ./grill { Grill, mass_of }
import ./stack { layer_grams }
import ./tier { cooked_heat }
import ./units { closing_tick, kebab_grams, ticks_an_hour }

pub const ticks_a_stroke = 4
pub const ticks_a_wrap = 2

// How often something that's done every `period` ticks is done after `from`, up to and at `to`.
spec fn times_between(from: Int, to: Int, period: Int) -> Int {
  to.floor_div(period) - from.floor_div(period)
}

// The ticks from `now` until someone who has `ahead` people in front of them is served, or none if
// they wouldn't be by closing time. It plays the grill forward, since cooked meat drips and burns
// while it waits for the knife, and what's under it doesn't cook.
pub fn expected_wait(grill: Grill, knife: Knife, ahead: Int, now: Int) -> Int? {
  require ahead >= 0
  claim if result is some(ticks) { now < now + ticks <= closing_tick }

  // Nobody is promised meat that isn't there, or a kebab sooner than the owner could shave and wrap
  // it, and all those ahead of it.
  spec wanted = (ahead + 1) * kebab_grams
  claim if result is some(ticks) {
    wanted <= grill.tray.grams() + mass_of(grill.tiers)
      and wanted
        <= grill.tray.grams() + times_between(now, now + ticks, ticks_a_stroke) * knife.stroke_grams
      and ahead < times_between(now, now + ticks, ticks_a_wrap)
  }

  // If the tray has enough, there's only the wrapping to wait for.
  spec wrapping = (ahead + 1) * ticks_a_wrap - now.floor_mod(ticks_a_wrap)
  claim if wanted <= grill.tray.grams() and now + wrapping <= closing_tick { result == wrapping }

  var later = copy grill, unserved = ahead + 1
  for tick in now + 1..=closing_tick {
    invariant unserved > 0 and later.sold - grill.sold == wanted - unserved * kebab_grams
    invariant later.shaved() + mass_of(later.tiers) <= grill.shaved() + mass_of(grill.tiers)
    invariant 0
      <= later.shaved() - grill.shaved()
      <= times_between(now, tick - 1, ticks_a_stroke) * knife.stroke_grams
    invariant ahead + 1 - unserved <= times_between(now, tick - 1, ticks_a_wrap)
    invariant wanted > grill.tray.grams()
      or ahead + 1 - unserved == times_between(now, tick - 1, ticks_a_wrap)

    later.roast()
    if tick % ticks_a_stroke == 0 { _ = later.carve(knife.stroke_grams) }

    // Nobody waits for a favorite, so any meat will do here.
    if tick % ticks_a_wrap == 0 and later.fill_kebab(:beef) is not none { unserved -= 1 }
    if unserved == 0 { return tick - now }
  }

  none
}

// The kebabs an hour that the outside is cooking, at its present size.
pub fn cooking_pace(grill: Grill) -> Int { pace(grill, index => grill.flame_at(index)) }

// The same, with every burner on high.
pub fn top_pace(grill: Grill) -> Int { pace(grill, _ => :high) }

fn pace(grill: Grill, flame_at: fn(Int) -> Flame) -> Int {
  var total = 0
  for index, tier in grill.tiers {
    meat = tier.layers.last()?.meat else continue
    grams = layer_grams(tier.layers.size - 1)
    total += grams * (100 - meat.fat) * heat_a_tick(flame_at(index), meat, index)
  }

  total * ticks_an_hour / (100 * cooked_heat * kebab_grams)
}

// The kebabs an hour that the owner can shave.
pub fn knife_pace(knife: Knife) -> Int {
  knife.stroke_grams * ticks_an_hour / (ticks_a_stroke * kebab_grams)
}
