// Puts the parts of the picture together, from back to front.
import browser

import ../rules/ending { ending }
import ../rules/flame { Flame, burners_a_spit }
import ../rules/night { Night }
import ../rules/stack { Stack }
import ../rules/street { Street }
import ../rules/units { dollars, wait_text }
import ./backdrop { Backdrop }
import ./cone
import ./effects { Cut }
import ./layout { Layout, Spot }
import ./pen { Pen, box, cream, ink, label }
import ./people
import ./restaurant
import ./stand
import ./walkers { Walker }

// `width` is in the scene's units, and `seconds` drives whatever moves by itself.
pub data Frame { pen: Pen, width: F64, seconds: F64, has_restaurant: Bool }

fn Frame.draw_street(self, street: Street, tick: Int?) {
  Backdrop { street, tick, width: @width, seconds: @seconds }.draw(@pen)
  if @has_restaurant { restaurant.draw(@pen) }
}

pub fn Frame.draw_morning(self, street: Street, stack: Stack, cursor: Spot?, is_swapping: Bool) {
  layout = Layout { spits: stack.spits() }
  @draw_street(street, none)
  stand.draw_kitchen(@pen)
  stand.draw_machines(@pen, layout, List.filled(layout.spits * burners_a_spit, Flame.off), 0.0)
  cone.draw_stack(@pen, stack)
  if cursor is some(spot) {
    if not is_swapping {
      cone.draw_outline(@pen, layout, spot)
    } else if spot.layer <= stack.tiers[spot.tier].size {
      cone.draw_layer_outline(@pen, layout, spot)
    }
  }

  stand.draw_board(@pen, "Closed", "Open at 6")
  people.draw_owner(@pen, none)
  stand.draw_front(@pen)
}

pub fn Frame.draw_night(
  self,
  night: Night,
  wait: Int?,
  walkers: [Walker],
  cuts: [Cut],
  cursor: Spot?,
) {
  layout = Layout.of(night.grill)
  @draw_street(night.street, night.tick)
  stand.draw_kitchen(@pen)
  flames = night.grill.flames.map(flame => if night.is_closed { Flame.off } else { flame })
  stand.draw_machines(@pen, layout, flames, @seconds)
  cone.draw_roast(@pen, night.grill, @seconds)
  if night.is_closed {
    stand.draw_board(@pen, "Closed", ending(night).sign)
  } else {
    stand.draw_board(@pen, dollars(night.price), wait_text(wait))
    effects.draw_drips_and_smoke(@pen, night.grill, @seconds)
    effects.draw_cuts(@pen, night.grill, cuts, @seconds)
    if cursor is some(spot) { effects.draw_knife(@pen, night.grill, spot.tier, 0.5) }
  }

  people.draw_owner(@pen, if night.line.is_empty() { none } else { (@seconds * 11.0).sin() })
  stand.draw_front(@pen)
  stand.draw_tray(@pen, night.grill.tray)
  for walker in walkers { people.draw_walker(@pen, walker) }
  people.draw_remarks(@pen, walkers)
  stand.draw_tray_label(@pen, night.grill.tray.grams())
}

pub fn Frame.draw_pause(self) {
  box(@pen, cream, @width - 136.0, 14.0, 122.0, 38.0, radius: 19.0)
  label(@pen, ink, "Paused", @width - 75.0, 34.0, 22)
}
