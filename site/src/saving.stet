// Keeps the game in the browser. A night is saved as it goes, so a reload can't take back a bet.
import storage

import ./game
import ./hand
import ./motion
import ./rules/snapshot { Snapshot }

// That's once a second at normal speed.
const ticks_a_save = 12

live saved = storage.slot<Snapshot?>("game", none, shows_notice: false, on.outside_change: load())
pub live has_failed = @saved.has_failed

// Each coupon is saved as it's used, so that a reload can't bring it back.
live checkpoint = game.night.map(
  night => (
    night.tick / ticks_a_save,
    night.grill.flames,
    night.offers_coupons,
    night.coupons_left(),
  )
)

var has_loaded = false

// The page opened on a save that it couldn't use, and the player has yet to acknowledge that.
pub var has_refusal = false

task autosave {
  restart on game.career, game.stack, game.price, game.is_paused, @checkpoint

  if not @has_loaded { load() }

  // Writing back what another tab has just saved would interrupt that tab.
  current = game.snapshot()
  if @saved.value != current { @saved.set(current) }
}

// A tab that resumes the night has nothing new to save yet, so it stops the others by this.
live takeovers = storage.slot("takeovers", 0, shows_notice: false, on.outside_change: load())

task take_over {
  run while game.is_open and not game.is_paused

  @takeovers.change(it => it += 1)
}

fn load() {
  // The slot's `is_unreadable` would miss the text "null", which it reads as no game at all.
  if not @has_loaded {
    @has_refusal = @saved.value is none and Storage.get(:local, "game") is not none
  }

  @has_loaded = true
  switch_to(@saved.value else return)
}

pub fn dismiss_refusal() { @has_refusal = false }

pub fn start_over() {
  dismiss_refusal()
  switch_to(game.fresh_start())
}

fn switch_to(snapshot: Snapshot) {
  motion.reset()
  hand.let_go()
  game.restore(snapshot)
}
