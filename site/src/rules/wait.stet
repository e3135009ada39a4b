// How long a kebab will take, if the burners stay as they are. Three things can hold it up: the
// wrapping, the knife, and how fast the cone's surface cooks.
import ./flame { Flame, heat_a_tick }
import ./gear { Knife }
import ./grill { Grill, mass_of }
import ./stack { layer_grams }
import ./tier { cooked_heat, rendered_fat }
import ./units { kebab_grams, ticks_an_hour }

pub const ticks_a_stroke = 4
pub const ticks_a_wrap = 2

// A layer that will be cooked in `ticks`, and what it will weigh by then.
data Batch { ticks: Int, grams: Int }

spec fn total_grams(coming: [Batch]) -> Int { coming.sum(batch => max(batch.grams, 0)) }

// The ticks until a kebab is ready for someone who has `ahead` people in front of them, or none if
// there won't be enough cooked meat.
pub fn expected_wait(grill: Grill, knife: Knife, ahead: Int) -> Int? {
  // Nobody is promised meat that isn't there, or a kebab sooner than the owner could shave and wrap
  // it, and all those ahead of it.
  spec wanted = (ahead + 1) * kebab_grams
  claim if result is not none { wanted <= grill.tray + mass_of(grill.tiers) }
  claim if result is some(ticks) { ticks >= (ahead + 1) * ticks_a_wrap }
  claim if result is some(ticks) and wanted > grill.tray {
    ticks * knife.stroke_grams >= (wanted - grill.tray) * ticks_a_stroke
  }

  // If the tray has enough, there's only the wrapping to wait for.
  claim if wanted <= grill.tray { result == (ahead + 1) * ticks_a_wrap }

  wrapping = (ahead + 1) * ticks_a_wrap
  var needed = (ahead + 1) * kebab_grams - grill.tray
  if needed <= 0 { return wrapping }

  // The knife's time is counted in ticks times the grams of its stroke, to keep it whole.
  var knife_time = 0
  coming = batches(grill)
  for at, batch in coming {
    invariant wanted - grill.tray - needed <= total_grams(coming[..at])

    grams = min(batch.grams, needed)
    knife_time = max(knife_time, batch.ticks * knife.stroke_grams) + grams * ticks_a_stroke
    needed -= grams
    if needed == 0 {
      return max(wrapping, knife_time.ceil_div(knife.stroke_grams))
    }
  }

  none
}

// Every layer that will ever be cooked, soonest first.
fn batches(grill: Grill) -> List<Batch> {
  claim total_grams(result) <= mass_of(grill.tiers)

  var found = List<Batch>()
  for index, tier in grill.tiers {
    invariant total_grams(found) <= mass_of(grill.tiers[..index])

    var ticks = 0, heat = tier.heat
    for depth, layer in reverse tier.layers {
      invariant total_grams(found)
        <= mass_of(grill.tiers[..index]) + tier.layers[depth..].sum(outer => outer.grams)
      invariant heat >= 0

      var grams = layer.grams
      if heat < cooked_heat {
        gain = heat_a_tick(grill.flame_at(index), layer.meat, index)
        if gain == 0 { break }
        ticks += (cooked_heat - heat).ceil_div(gain)
        grams -= rendered_fat(layer.meat, depth, cooked_heat)
          - rendered_fat(layer.meat, depth, heat)
      }

      found.push(Batch { ticks, grams })
      heat = 0
    }
  }

  found.sorted_by(batch => batch.ticks)
}

// The kebabs an hour that the outside is cooking, at its present size.
pub fn cooking_pace(grill: Grill) -> Int { pace(grill, index => grill.flame_at(index)) }

// The same, with every burner on high.
pub fn top_pace(grill: Grill) -> Int { pace(grill, _ => :high) }

fn pace(grill: Grill, flame_at: fn(Int) -> Flame) -> Int {
  var total = 0
  for index, tier in grill.tiers {
    meat = tier.layers.last()?.meat else continue
    grams = layer_grams(tier.layers.size - 1)
    total += grams * (100 - meat.fat) * heat_a_tick(flame_at(index), meat, index)
  }

  total * ticks_an_hour / (100 * cooked_heat * kebab_grams)
}

// The kebabs an hour that the owner can shave.
pub fn knife_pace(knife: Knife) -> Int {
  knife.stroke_grams * ticks_an_hour / (ticks_a_stroke * kebab_grams)
}
