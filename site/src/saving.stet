// Keeps the game in the browser. A night is saved as it goes, so a reload can't take back a bet.
import storage

import ./game
import ./hand
import ./motion
import ./notice
import ./rules/sharing { respond }
import ./rules/snapshot { Snapshot }

// That's once a second at normal speed.
const ticks_a_save = 12

live saved =
  storage.slot<Snapshot?>("game", none, shows_notice: false, on.outside_change: hear_other_tab())

pub live has_failed = @saved.has_failed

// Each coupon is saved as it's used, so that a reload can't bring it back.
live checkpoint = game.night.map(
  night => (
    night.tick / ticks_a_save,
    night.grill.flames,
    night.offers_coupons,
    night.coupons_left(),
  )
)

var has_loaded = false

task autosave {
  restart on game.career, game.stack, game.price, game.is_paused, @checkpoint

  if not @has_loaded { load() }

  // Writing back what another tab has just saved would interrupt that tab.
  current = game.snapshot()
  if @saved.value != current { @saved.set(current) }
}

// A tab that resumes the night has nothing new to save yet, so it stops the others by this.
live takeovers =
  storage.slot("takeovers", 0, shows_notice: false, on.outside_change: hear_other_tab())

task take_over {
  run while game.is_open and not game.is_paused

  @takeovers.change(it => it += 1)
}

// A tab that was asleep may not have heard what the others saved.
task catch_up {
  loop {
    await Window.wait_for(["visibilitychange", "pageshow"])
    @saved.read_again()
  }
}

fn load() {
  @has_loaded = true
  if @saved.value is some(snapshot) {
    switch_to(snapshot)
  } else if Storage.get(:local, "game") is not none {
    // The slot's `is_unreadable` would miss the text "null", which it reads as no game at all.
    notice.show(:refused)
  }
}

fn hear_other_tab() {
  theirs = @saved.value else return
  match respond(game.snapshot(), theirs) {
    :follow => {}
    :give_way => notice.dismiss()
    :announce => notice.show(:replaced)
    :keep => {
      // If both were stand-ins, the two tabs would save over each other for ever.
      game.stop_standing_in()
      @saved.set(game.snapshot())
      return
    }
  }

  switch_to(theirs)
}

pub fn start_over() {
  notice.dismiss()
  switch_to(game.fresh_start())
}

fn switch_to(snapshot: Snapshot) {
  motion.reset()
  hand.let_go()
  game.restore(snapshot)
}
