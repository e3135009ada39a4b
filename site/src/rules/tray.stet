// Shaved meat, which keeps its kind, and how a kebab is made up from it.
import json { Json }

import ./meat { Meat }
import ./units { kebab_grams }

pub const tray_grams = 5 * kebab_grams

pub type Grams = Int where 0 <= it <= tray_grams

// What's in the tray, or in a kebab.
pub data Mix { chicken: Grams = 0, beef: Grams = 0, lamb: Grams = 0 }
pub Mix is Json

pub fn Mix.grams(self) -> Int { @chicken + @beef + @lamb }

pub fn Mix.grams_of(self, meat: Meat) -> Int {
  match meat {
    :chicken => @chicken
    :beef => @beef
    :lamb => @lamb
  }
}

pub fn Mix.add(edit self, meat: Meat, grams: Int) {
  match meat {
    :chicken => @chicken += grams
    :beef => @beef += grams
    :lamb => @lamb += grams
  }
}

// Given what's `left` in the tray, a kebab took its buyer's favorite first, and then used up the
// beef before the chicken, and both before the lamb.
pub spec fn is_filled_in_order(kebab: Mix, favorite: Meat, left: Mix) -> Bool {
  kebab.grams() == kebab_grams
    and (kebab.grams_of(favorite) == kebab_grams or left.grams_of(favorite) == 0)
    and (favorite == :chicken or kebab.chicken == 0 or left.beef == 0)
    and (favorite == :lamb or kebab.lamb == 0 or left.beef + left.chicken == 0)
}

// Takes out the meat for a kebab, or returns none if there isn't enough.
pub fn Mix.take_kebab(edit self, favorite: Meat) -> Mix? {
  claim (result is none) == (old @grams() < kebab_grams)
  claim every meat: Meat {
    @grams_of(meat) + (result?.grams_of(meat) else 0) == old @grams_of(meat)
  }

  claim if result is some(kebab) { is_filled_in_order(kebab, favorite, self) }

  if @grams() < kebab_grams { return none }
  var kebab = Mix {}
  for meat in [favorite, :beef, :chicken, :lamb] {
    grams = min(@grams_of(meat), kebab_grams - kebab.grams())
    @add(meat, -grams)
    kebab.add(meat, grams)
  }

  kebab
}
