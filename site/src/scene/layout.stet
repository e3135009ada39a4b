// Where things are in the scene. It's always 560 units high, with the stand at the left, and a
// wider canvas shows more of the street.
import ../rules/grill { Grill }
import ../rules/stack { max_layers, tiers_a_spit }

pub const scene_height = 560.0
pub const pavement_y = 470.0
pub const counter_y = 416.0
pub const hatch_x = 522.0
pub const tray_x = 248.0

pub const cone_foot = 382.0
pub const tier_height = 31.0
pub const cone_top = cone_foot - F64(tiers_a_spit) * tier_height
pub const spit_radius = 4.0

// Two cones have to share the room that one has to itself.
pub data Layout { spits: Int }

// A place on a cone, where there may be no meat yet. The spit is layer 0, and the innermost meat is
// layer 1.
pub data Spot { tier: Int, layer: Int }

pub fn Layout.of(grill: Grill) -> Layout { Layout { spits: grill.tiers.size / tiers_a_spit } }

pub fn Layout.layer_width(self) -> F64 {
  if @spits == 1 { 12.0 } else { 7.0 }
}

pub fn Layout.spit_x(self, spit: Int) -> F64 {
  if @spits == 1 { 248.0 } else { 140.0 + 218.0 * F64(spit) }
}

pub fn Layout.tier_x(self, tier: Int) -> F64 { @spit_x(tier / tiers_a_spit) }

// The middle of a tier.
pub fn tier_y(tier: Int) -> F64 { cone_foot - (F64(tier % tiers_a_spit) + 0.5) * tier_height }

pub fn Layout.radius(self, layers: F64) -> F64 { spit_radius + layers * @layer_width() }

// How far the burners reach on each side of a spit.
pub fn Layout.reach(self) -> F64 { @radius(F64(max_layers)) + 19.0 }

// The spit whose burners are behind a point.
pub fn Layout.spit_at(self, x: F64, y: F64) -> Int? {
  if not (cone_top - tier_height <= y <= cone_foot + tier_height) { return none }
  for spit in 0..@spits {
    if (x - @spit_x(spit)).abs() <= @reach() { return spit }
  }

  none
}

// The place on a spit's cone whose outer edge is nearest to a point.
pub fn Layout.nearest_spot(self, spit: Int, x: F64, y: F64) -> Spot {
  level = ((cone_foot - y) / tier_height).floor().to_int_clamped(0, tiers_a_spit - 1)
  layers = ((x - @spit_x(spit)).abs() - spit_radius) / @layer_width()
  Spot { tier: spit * tiers_a_spit + level, layer: layers.round().to_int_clamped(0, max_layers) }
}

// A quick drag can skip tiers, so this fills in a spot for each one after `from`, as far as `to`.
pub fn spots_between(from: Spot, to: Spot) -> List<Spot> {
  steps = max((to.tier - from.tier).abs(), 1)
  List.filled_by(steps, step => Spot {
    tier: from.tier + (to.tier - from.tier) * (step + 1) / steps,
    layer: from.layer + (to.layer - from.layer) * (step + 1) / steps,
  })
}

// The layer that a point is on, or would be if its tier were that wide. A layer goes right round
// the spit, so it's on both sides.
pub fn Layout.layer_at(self, x: F64, y: F64) -> Spot? {
  spit = try @spit_at(x, y)
  layers = ((x - @spit_x(spit)).abs() - spit_radius) / @layer_width()
  if layers <= 0.0 or not (cone_top <= y <= cone_foot) { return none }
  Spot { ..@nearest_spot(spit, x, y), layer: layers.ceil().to_int_clamped() }
}

// Each layer under a straight drag, which is followed one unit at a time.
pub fn Layout.layers_between(self, from: (F64, F64), to: (F64, F64)) -> List<Spot> {
  (across, down) = (to.0 - from.0, to.1 - from.1)
  steps = max(max(across.abs(), down.abs()).ceil().to_int_clamped(), 1)
  var spots = List<Spot>()
  for step in 1..=steps {
    part = F64(step) / F64(steps)
    spot = @layer_at(from.0 + across * part, from.1 + down * part) else continue
    if spots.last() != spot { spots.push(spot) }
  }

  spots
}
