// What the pointer and the arrow keys do to the cone: they shape it by day and shave it by night.
import ./game
import ./motion
import ./rules/stack { max_layers, tiers_a_spit }
import ./scene/layout { Layout, Spot, scene_height, spots_between }

data Drag { pointer_id: Int, spit: Int, last: Spot, has_changed: Bool = false }

var drag: Drag? = none

// The place that the player is pointing at.
pub var cursor: Spot? = none

live layout = Layout { spits: game.stack.spits() }

fn scene_point(event: PointerEvent) -> (F64, F64) {
  scale = scene_height / event.height
  (event.x * scale, event.y * scale)
}

pub fn press(event: PointerEvent) {
  if event.button != 0 or @drag is not none { return }
  follow(event)
  spot = @cursor else return
  @drag = Drag { pointer_id: event.id, spit: spot.tier / tiers_a_spit, last: spot }
  work_on(spot)
}

pub fn follow(event: PointerEvent) {
  (x, y) = scene_point(event)
  held = @drag else {
    @cursor = @layout.spit_at(x, y).map(spit => @layout.nearest_spot(spit, x, y))
    return
  }

  spot = @layout.nearest_spot(held.spit, x, y)
  if event.id != held.pointer_id or spot == held.last { return }
  @cursor = spot
  @drag = Drag { ..held, last: spot }

  // A knife only cuts as it moves up or down.
  if game.night is not none and spot.tier == held.last.tier { return }
  for passed in spots_between(held.last, spot) { work_on(passed) }
}

pub fn release(event: PointerEvent) {
  if @drag?.pointer_id == event.id { @drag = none }
}

pub fn leave() { @cursor = none }

pub fn let_go() {
  @drag = none
  @cursor = none
}

fn work_on(spot: Spot) {
  if game.night is none {
    shape(spot)
  } else if game.shave(spot.tier) {
    motion.show_cut(spot.tier, is_by_hand: true)
  }
}

fn shape(spot: Spot) {
  var next = copy game.stack
  next.shape(spot.tier, spot.layers, game.meat)
  if next == game.stack { return }
  game.restack(next, joins_last: @drag?.has_changed else false)
  if edit @drag is some(held) { held.has_changed = true }
}

// Up and Down choose a tier, and Left and Right work on it.
pub fn press_key(event: KeyEvent) {
  if event.alt or event.ctrl or event.meta { return }
  (rise, growth) = match event.key {
    "ArrowUp" => (1, 0)
    "ArrowDown" => (-1, 0)
    "ArrowRight" => (0, 1)
    "ArrowLeft" => (0, -1)
    else => return
  }

  event.prevent_default()
  from = @cursor?.tier else (tiers_a_spit - 1 - rise)
  tier = (from + rise).floor_mod(game.stack.tiers.size)
  spot = Spot { tier, layers: (game.stack.tiers[tier].size + growth).clamp(0, max_layers) }
  @cursor = spot
  if growth != 0 { work_on(spot) }
}
