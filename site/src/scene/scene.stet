// Puts the parts of the picture together, from back to front.
import browser

import ../rules/flame { Flame, burners_a_spit }
import ../rules/stack { Stack }
import ../rules/street { Street }
import ./backdrop { Backdrop }
import ./cone
import ./layout { Layout, Spot }
import ./pen { Pen }
import ./stand

// `width` is in the scene's units, and `seconds` drives whatever moves by itself.
pub data Frame { pen: Pen, width: F64, seconds: F64 }

pub fn Frame.draw_morning(self, street: Street, stack: Stack, cursor: Spot?) {
  layout = Layout { spits: stack.spits() }
  Backdrop { street, tick: none, width: @width, seconds: @seconds }.draw(@pen)
  stand.draw_kitchen(@pen)
  stand.draw_machines(@pen, layout, List.filled(layout.spits * burners_a_spit, Flame.off), 0.0)
  cone.draw_stack(@pen, stack)
  if cursor is some(spot) { cone.draw_outline(@pen, layout, spot) }
  stand.draw_board(@pen, "Closed", "Open at 6")
  stand.draw_front(@pen)
}
