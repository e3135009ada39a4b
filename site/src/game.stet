// The game's state, and everything that changes it.
import ./rules/career { Career }

pub var career = new_career()
pub var stack = @career.suggested_stack()

fn new_career() -> Career { Career(Random.below(1_000_000)) }
