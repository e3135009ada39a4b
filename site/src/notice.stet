// What the player is told when their game has been lost.

pub table Notice | text: Str {
  refused        | "Your saved game couldn't be read, so a new one has started."
  replaced       | "The game that was open here has been replaced by another tab's."
}

// It stays until the player acknowledges it.
pub var shown: Notice? = none

pub fn show(notice: Notice) { @shown = notice }

pub fn dismiss() { @shown = none }
