// What the pointer and the arrow keys do to the cone: they shape it or swap its meat by day, and
// shave it by night.
import ./game
import ./motion
import ./rules/stack { max_layers, tiers_a_spit }
import ./scene/layout { Layout, Spot, scene_height, spots_between }

// `last` is the point in the scene that the drag has got to.
data Drag { pointer_id: Int, spit: Int, last: (F64, F64), has_changed: Bool = false }

var drag: Drag? = none

// The place that the player is pointing at.
pub var cursor: Spot? = none

live layout = Layout { spits: game.stack.spits() }

fn scene_point(event: PointerEvent) -> (F64, F64) {
  scale = scene_height / event.height
  (event.x * scale, event.y * scale)
}

pub fn press(event: PointerEvent) {
  if event.button != 0 or @drag is not none { return }
  follow(event)
  (x, y) = scene_point(event)
  spit = @layout.spit_at(x, y) else return
  @drag = Drag { pointer_id: event.id, spit, last: (x, y) }
  work_on(@cursor else return)
}

pub fn follow(event: PointerEvent) {
  (x, y) = scene_point(event)
  held = @drag else {
    @cursor = if game.is_swapping {
      @layout.layer_at(x, y)
    } else {
      @layout.spit_at(x, y).map(spit => @layout.nearest_spot(spit, x, y))
    }

    return
  }

  if event.id != held.pointer_id { return }
  @drag = Drag { ..held, last: (x, y) }
  if game.is_swapping {
    @cursor = @layout.layer_at(x, y)
    for passed in @layout.layers_between(held.last, (x, y)) { work_on(passed) }
    return
  }

  last = @layout.nearest_spot(held.spit, held.last.0, held.last.1)
  spot = @layout.nearest_spot(held.spit, x, y)
  if spot == last { return }
  @cursor = spot

  // A knife only cuts as it moves up or down.
  if game.night is not none and spot.tier == last.tier { return }
  for passed in spots_between(last, spot) { work_on(passed) }
}

pub fn release(event: PointerEvent) {
  if @drag?.pointer_id == event.id { @drag = none }
}

pub fn leave() { @cursor = none }

pub fn let_go() {
  @drag = none
  @cursor = none
}

fn work_on(spot: Spot) {
  if game.night is none {
    restack(spot)
  } else if game.shave(spot.tier) {
    motion.show_cut(spot.tier, is_by_hand: true)
  }
}

fn restack(spot: Spot) {
  var next = copy game.stack
  if game.is_swapping {
    next.swap(spot.tier, spot.layers - 1, game.meat)
  } else {
    next.shape(spot.tier, spot.layers, game.meat)
  }

  if next == game.stack { return }
  game.restack(next, joins_last: @drag?.has_changed else false)
  if edit @drag is some(held) { held.has_changed = true }
}

// Up and Down choose a tier, and Left and Right work on it. For a swap they choose a layer,
// and Enter or Space swaps it.
pub fn press_key(event: KeyEvent) {
  if event.alt or event.ctrl or event.meta { return }
  (rise, growth) = match event.key {
    "ArrowUp" => (1, 0)
    "ArrowDown" => (-1, 0)
    "ArrowRight" => (0, 1)
    "ArrowLeft" => (0, -1)
    "Enter" | " " if game.is_swapping => (0, 0)
    else => return
  }

  event.prevent_default()
  from = @cursor?.tier else (tiers_a_spit - 1 - rise)
  tier = (from + rise).floor_mod(game.stack.tiers.size)
  size = game.stack.tiers[tier].size
  layers = if game.is_swapping {
    min(max((@cursor?.layers else size) + growth, 1), size)
  } else {
    (size + growth).clamp(0, max_layers)
  }

  spot = Spot { tier, layers }
  @cursor = spot
  is_at_work = if game.is_swapping { (rise, growth) == (0, 0) } else { growth != 0 }
  if is_at_work { work_on(spot) }
}
