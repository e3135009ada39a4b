// Keeps every tab on one game. Each hears what the others save, and switches to it, paused.
//
// But a tab that finds no save to read has to make up a game, though the real one may be open in
// another tab. So a save carries two marks, by which rules/sharing.stet chooses between two games:
// - Its origin says which game it is. A tab that makes up a game makes up an origin too.
// - A made-up game is a stand-in, which gives way to any that's open elsewhere. Stacking, pricing
//   and shopping don't change that. It's settled once a night is opened in it, or it's started
//   over, or it has won against another stand-in.
import page
import storage

import ./game
import ./notice
import ./rules/sharing { respond }
import ./rules/snapshot { Snapshot }
import ./saving

// Until a save is restored, this tab's game is a made-up one.
var origin = page.uuid()
var may_stand_in = true

live is_stand_in = @may_stand_in and game.career.day() == 1 and not game.is_open
tested claim if @is_stand_in { game.night is none and game.career.books.is_empty() }

// This tab's game, as it's saved.
pub fn marked_game() -> Snapshot {
  Snapshot { ..game.snapshot(), origin: @origin, is_stand_in: @is_stand_in }
}

// A game that starts over keeps its origin, so that the other tabs follow it.
pub fn as_successor(take new_game: Snapshot) -> Snapshot {
  Snapshot { ..new_game, origin: @origin, is_stand_in: false }
}

pub fn adopt_marks(saved: Snapshot) {
  @origin = saved.origin
  @may_stand_in = saved.is_stand_in
}

pub fn hear_other_tab() {
  theirs = saving.slot.value else return
  match respond(marked_game(), theirs) {
    :follow => saving.switch_to(theirs)
    :keep => overrule_other_tab()
    :give_way => {
      notice.dismiss()
      saving.switch_to(theirs)
    }
    :announce => {
      notice.show(:replaced)
      saving.switch_to(theirs)
    }
  }
}

// This settles the game, since two stand-ins would save over each other for ever.
fn overrule_other_tab() {
  @may_stand_in = false
  saving.save()
}

// A tab that resumes the night has nothing new to save yet, so it stops the others by this.
live takeovers =
  storage.slot("takeovers", 0, shows_notice: false, on.outside_change: hear_other_tab())

task take_over {
  run while game.is_open and not game.is_paused

  // The others switch to whatever is saved when they hear of this, so the game has to go first.
  saving.save()
  @takeovers.change(it => it += 1)
}

// A tab that was asleep may not have heard what the others saved.
task catch_up {
  loop {
    await Window.wait_for(["visibilitychange", "pageshow"])
    saving.slot.read_again()
  }
}
