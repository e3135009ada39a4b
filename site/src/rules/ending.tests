import ./career { Career }
import ./flame { Flame }
import ./helpers { open_night, play, set_burners }
import ./meat { Meat }
import ./stack { Stack }
import ./units { closing_tick }

test "the sign's words follow what became of a cone of one layer" {
  (meat, tiers, price, flame, ticks, sign) = each(
    (Meat.chicken, 9, 1600, Flame.high, closing_tick, "No meat"),
    (Meat.lamb, 4, 1600, Flame.medium, closing_tick, "No meat"),
    (Meat.chicken, 9, 300, Flame.low, closing_tick, "Sold out"),
    (Meat.chicken, 9, 300, Flame.low, 0, "Good night"),
  )
  var stack = Stack.bare(1)
  for tier in 0..tiers { stack.shape(tier, 1, meat) }
  var night = open_night(Career(1), stack, price)
  set_burners(edit night, flame)
  play(edit night, ticks)
  night.close()
  expect ending(night).sign == sign
}
