// The game's state, and everything that changes it.
import extra/undo

import ./rules/career { Career }
import ./rules/meat { Meat }
import ./rules/stack { Stack }

pub var career = new_career()
pub var stack = @career.suggested_stack()

pub live street = @career.street()

// New layers are made of this.
pub var meat = Meat.chicken

var history = undo.History<Stack>.new(max_steps: 100)
pub live can_undo = @history.can_undo()

fn new_career() -> Career { Career(Random.below(1_000_000)) }

pub fn choose_meat(choice: Meat) { @meat = choice }

// One Undo takes back a whole drag, so its later changes say `joins_last`.
pub fn restack(next: Stack, joins_last: Bool = false) {
  if next == @stack { return }
  if not joins_last { @history.record(@stack) }
  @stack = next
}

pub fn wrap(spit: Int) { @history.change(edit @stack, it => it.wrap(spit, @meat)) }

pub fn peel(spit: Int) { @history.change(edit @stack, it => it.peel(spit)) }

pub fn undo_stacking() { @history.undo(edit @stack) }
