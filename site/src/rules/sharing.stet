// What a tab does with its open game when another tab has saved one. ../sharing.stet explains
// origins and stand-ins, and carries out the response.
import ./snapshot { Snapshot }

pub type Response =
  // It's the same game, further on or started over.
  | follow
  // The other tab found no save that it could read, so this one saves its game again.
  | keep
  // It's another game, and this tab's was a new one with nothing in it to lose.
  | give_way
  // It's another game, and the player has to be told that this tab's is gone.
  | announce

pub fn respond(open: Snapshot, saved: Snapshot) -> Response {
  // A game that another tab has only just made never takes this one's place.
  claim if saved.is_stand_in and saved.origin != open.origin { result == :keep }

  // Nor does any other game without a word, once money has changed hands in this one.
  spec is_begun =
    open.night is not none or not open.career.books.is_empty() or not open.career.owned.is_empty()
  claim if is_begun and saved.origin != open.origin { result is :keep | :announce }

  // Tabs that share a game never quarrel over it, and only a stand-in is ever saved over.
  claim (result == :follow) == (saved.origin == open.origin)
  claim if result == :keep { saved.is_stand_in }

  if saved.origin == open.origin { return :follow }
  if saved.is_stand_in { return :keep }
  if is_just_as_made_up(open) { :give_way } else { :announce }
}

// A stand-in that nobody has changed, so the player loses nothing when it goes.
fn is_just_as_made_up(game: Snapshot) -> Bool {
  game == Snapshot {
    ..Snapshot.first_morning(game.career.seed),
    origin: game.origin,
    is_stand_in: true,
  }
}
