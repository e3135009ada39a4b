import ../helpers { first_street, play, roast_for }
import ../tray { Mix }

// Shaves just these grams into the tray, and leaves the rest of the cone raw.
fn night_with_tray(beef: Int, chicken: Int, lamb: Int) -> Night {
  stack = Stack { tiers: [Meat.beef, :chicken, :lamb].map(meat => List.filled(12, meat)) }
  var night = Night(first_street(), :old, stack, 800)
  roast_for(edit night.grill, 180)
  for tier, grams in [beef, chicken, lamb] { expect night.grill.shave(tier, grams) == grams }
  night
}

test "someone tips on top of the price for 60 g of their favorite, and not for 59" {
  (beef, chicken, lamb, crowd, tip, left) = each(
    (200, 60, 70, Crowd.concert, 300, Mix { beef: 150, chicken: 60 }),
    (30, 100, 59, Crowd.concert, 0, Mix { chicken: 69 }),
    (30, 60, 100, Crowd.office, 100, Mix { lamb: 70 }),
    (60, 0, 60, Crowd.regulars, 50, Mix {}),
    (0, 200, 0, Crowd.regulars, 0, Mix { chicken: 80 }),
  )
  var night = night_with_tray(beef, chicken, lamb)
  night.greet(person(crowd, 800, 99))
  play(edit night, 2)
  expect (night.takings(), night.tips(), night.grill.tray) == (800, tip, left)
  play(edit night, 8)
  night.close()
  expect night.tips() == tip
}

test "a sale is charted in the half hour when its buyer came" {
  var night = Night { ..ready(:beef, 1600), tick: ticks_a_slot - 1 }
  night.greet(Customer { ..person(:office, 1600, 99), arrival: night.tick })
  play(edit night, 8)
  expect (night.served_in(0), night.served_in(1)) == (1, 0)
}

test "gas is charged by the burner and the hour" {
  var night = plain_night(:beef, 10, 800)
  night.set_flame(0, :low)
  night.set_flame(2, :high)
  play(edit night, 120)
  expect night.gas_bill() == (40 + 100 + 200) / 2
}
