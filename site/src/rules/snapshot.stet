// All that's saved of a game.
import json { Json }

import ./career { Career }
import ./night { Night, Price }
import ./stack { Stack, tiers_a_spit }

pub data Snapshot { career: Career, stack: Stack, opening_price: Price, night: Night? = none }
  where stack.tiers.size == career.spits() * tiers_a_spit

pub Snapshot is Json
