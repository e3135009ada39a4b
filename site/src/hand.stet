// Follows the pointer and the keys on the cone, and uses the tool that's in the player's hand.
import ./game
import ./motion
import ./rules/stack { Stack }
import ./scene/layout { Layout, Spot, scene_height }
import ./tool { Gesture, Key, Tool }

// `last` is the point in the scene that the drag has got to.
data Drag { pointer_id: Int, spit: Int, last: (F64, F64), has_changed: Bool = false }

var drag: Drag? = none

// The place that the player is pointing at. It stays there when the tool changes.
pub var cursor: Spot? = none

live tool: Tool = if game.night is not none {
  :shave
} else if game.is_swapping {
  :swap
} else {
  :shape
}

live layout = Layout { spits: game.stack.spits() }

fn scene_point(event: PointerEvent) -> (F64, F64) {
  scale = scene_height / event.height
  (event.x * scale, event.y * scale)
}

pub fn press(event: PointerEvent) {
  if event.button != 0 or @drag is not none { return }
  follow(event)
  (x, y) = scene_point(event)
  spit = @layout.spit_at(x, y) else return
  @drag = Drag { pointer_id: event.id, spit, last: (x, y) }
  work_on(@cursor else return)
}

pub fn follow(event: PointerEvent) {
  (x, y) = scene_point(event)
  held = @drag else {
    @cursor = @tool.spot_at(@layout, x, y)
    return
  }

  if event.id != held.pointer_id { return }
  @drag = Drag { ..held, last: (x, y) }
  if @tool.drag(@layout, held.spit, held.last, (x, y)) is some(gesture) { make(gesture) }
}

pub fn release(event: PointerEvent) {
  if @drag?.pointer_id == event.id { @drag = none }
}

pub fn leave() { @cursor = none }

pub fn let_go() {
  @drag = none
  @cursor = none
}

table key_named(name: Str) -> Key? {
  "ArrowUp"      => :up
  "ArrowDown"    => :down
  "ArrowLeft"    => :left
  "ArrowRight"   => :right
  "Enter" or " " => :enter
  else           => none
}

pub fn press_key(event: KeyEvent) {
  if event.alt or event.ctrl or event.meta { return }
  key = key_named(event.key) else return
  gesture = @tool.press(key, @cursor, game.stack) else return
  event.prevent_default()
  make(gesture)
}

fn make(gesture: Gesture) {
  @cursor = gesture.cursor
  for spot in gesture.worked { work_on(spot) }
}

fn work_on(spot: Spot) {
  match @tool {
    :shape => restack(stack => stack.shape(spot.tier, spot.layer, game.meat))
    :swap => restack(stack => stack.swap(spot.tier, spot.layer - 1, game.meat))
    :shave => if game.shave(spot.tier) { motion.show_cut(spot.tier, is_by_hand: true) }
  }
}

fn restack(change: fn(edit Stack)) {
  var next = copy game.stack
  change(edit next)
  if next == game.stack { return }
  game.restack(next, joins_last: @drag?.has_changed else false)
  if edit @drag is some(held) { held.has_changed = true }
}
