// How each of the player's three tools answers the pointer and the keys.
import ./rules/stack { Stack, max_layers, tiers_a_spit }
import ./scene/layout { Layout, Spot, spots_between }

pub type Tool =
  // Builds out or trims a tier, until the spot is its outer layer.
  | shape
  // Turns the layer at the spot into the chosen meat.
  | swap
  // Makes a stroke of the knife on the spot's tier.
  | shave

// Where the cursor goes, and the spots that the tool is used on, in order.
pub data Gesture { cursor: Spot?, worked: List<Spot> = [] }

fn aim_at(spot: Spot) -> Gesture { Gesture { cursor: spot } }

fn work_at(spot: Spot) -> Gesture { Gesture { cursor: spot, worked: [spot] } }

pub fn Tool.spot_at(self, layout: Layout, x: F64, y: F64) -> Spot? {
  match self {
    :shape | :shave => layout.nearest_spot(try layout.spit_at(x, y), x, y)
    :swap => layout.layer_at(x, y)
  }
}

// One move of a drag that began on `spit`, or none if it changes nothing. Only a swap can stray to
// the other spit.
pub fn Tool.drag(self, layout: Layout, spit: Int, from: (F64, F64), to: (F64, F64)) -> Gesture? {
  (last, spot) = (layout.nearest_spot(spit, from.0, from.1), layout.nearest_spot(spit, to.0, to.1))
  match self {
    :swap => Gesture {
      cursor: layout.layer_at(to.0, to.1),
      worked: layout.layers_between(from, to),
    }
    :shape | :shave if spot == last => none
    // A knife only cuts as it moves up or down.
    :shave if spot.tier == last.tier => aim_at(spot)
    :shape | :shave => Gesture { cursor: spot, worked: spots_between(last, spot) }
  }
}

// `rise` is in tiers, and `outward` is in layers.
pub table Key | rise: Int | outward: Int {
  up          | 1         | 0
  down        | -1        | 0
  left        | 0         | -1
  right       | 0         | 1
  enter       | 0         | 0
}

// Returns none if this tool has no use for the key. With no cursor yet, it begins at the top tier.
pub fn Tool.press(self, key: Key, cursor: Spot?, stack: Stack) -> Gesture? {
  tier = if cursor is some(spot) {
    (spot.tier + key.rise).floor_mod(stack.tiers.size)
  } else {
    tiers_a_spit - 1
  }

  width = stack.tiers[tier].size
  match self {
    :shape | :shave => press_at_outside(key, tier, width)
    :swap => press_among_layers(key, tier, width, cursor?.layer else width)
  }
}

// Up and Down choose a tier, and Left and Right work on it.
fn press_at_outside(key: Key, tier: Int, width: Int) -> Gesture? {
  spot = Spot { tier, layer: (width + key.outward).clamp(0, max_layers) }
  match key {
    :up | :down => aim_at(spot)
    :left | :right => work_at(spot)
    :enter => none
  }
}

// The arrows choose one of the layers that are there, and Enter works on it. A bare tier has only
// its spit.
fn press_among_layers(key: Key, tier: Int, width: Int, layer: Int) -> Gesture {
  spot = Spot { tier, layer: min(max(layer + key.outward, 1), width) }
  if key == :enter { work_at(spot) } else { aim_at(spot) }
}
