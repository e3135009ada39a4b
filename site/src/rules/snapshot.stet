// All that's saved of a game.
import json { Json }

import ./career { Career }
import ./flame { burners_a_spit }
import ./night { Night }
import ./price { Price, usual_price }
import ./stack { Stack, tiers_a_spit }
import ./units { closing_tick }

pub data Snapshot {
  career: Career,
  stack: Stack,
  opening_price: Price,
  night: Night? = none,
  // These two tell one tab's game from another's, as ../sharing.stet explains.
  origin: Text = "",
  is_stand_in: Bool = false,
} where stack.tiers.size == career.spits() * tiers_a_spit and fits(night, career)

pub Snapshot is Json { is_saved = true }

pub fn Snapshot.first_morning(seed: Int) -> Snapshot {
  career = Career(seed)
  Snapshot { career, stack: career.suggested_stack(), opening_price: usual_price }
}

// A night is on this stand's grill, and is either the last in the books or today's.
fn fits(saved: Night?, career: Career) -> Bool {
  night = saved else return true
  night.grill.tiers.size == career.spits() * tiers_a_spit
    and night.grill.flames.size == career.spits() * burners_a_spit
    and if night.is_closed {
      night.street.day == career.books.size
    } else {
      night.street.day == career.day() and 0 <= night.tick < closing_tick
    }
}
