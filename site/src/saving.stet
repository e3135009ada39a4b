// Keeps the game in the browser. A night is saved as it goes, so a reload can't take back a bet.
import storage

import ./game
import ./hand
import ./motion
import ./notice
import ./rules/snapshot { Snapshot }
import ./sharing

// That's once a second at normal speed.
const ticks_a_save = 12

pub live slot = storage.slot<Snapshot?>(
  "game",
  none,
  shows_notice: false,
  on.outside_change: sharing.hear_other_tab(),
)

pub live has_failed = @slot.has_failed

// Each coupon is saved as it's used, so that a reload can't bring it back.
live checkpoint = game.night.map(
  night => (
    night.tick / ticks_a_save,
    night.grill.flames,
    night.offers_coupons,
    night.coupons_left(),
  )
)

var has_loaded = false

task autosave {
  restart on game.career, game.stack, game.price, game.is_paused, @checkpoint

  if not @has_loaded { load() }
  save()
}

pub fn save() {
  // Writing back what another tab has just saved would interrupt that tab.
  current = sharing.marked_game()
  if @slot.value != current { @slot.set(current) }
}

fn load() {
  @has_loaded = true
  if @slot.value is some(snapshot) {
    switch_to(snapshot)
  } else if Storage.get(:local, "game") is not none {
    // The slot's `is_unreadable` would miss the text "null", which it reads as no game at all.
    notice.show(:refused)
  }
}

pub fn start_over() {
  notice.dismiss()
  switch_to(sharing.as_successor(game.new_game()))
}

pub fn switch_to(snapshot: Snapshot) {
  motion.reset()
  hand.let_go()
  sharing.adopt_marks(snapshot)
  game.restore(snapshot)
}
