import ../helpers { play, roast_for, set_burners }

test "shaving by hand tires the arm, unless nothing comes off" {
  var raw = plain_night(:beef, 10, 1600)
  expect raw.shave_by_hand(8) == 0 and raw.arm == rested_arm
  play(edit raw, 6)
  expect raw.arm == rested_arm
  var night = ready(:beef, 1600)
  for tier in 0..9 { expect night.shave_by_hand(tier) == 60 }
  expect night.shave_by_hand(0) == 0
  play(edit night, 6)
  expect night.shave_by_hand(0) == 60
}

test "each knife cuts its own stroke, in the owner's hand and in the player's" {
  (knife, grams) = each((Knife.old, 60), (Knife.sharp, 110), (Knife.electric, 200))
  var night = Night { ..plain_night(:beef, 12, 1600), knife }
  roast_for(edit night.grill, 180)
  night.greet(person(:regulars, 1600, 99))
  play(edit night, 3)
  expect night.grill.tray.grams() == 0
  expect night.advance() == 8 and night.grill.tray.grams() + night.grill.sold == grams
  expect night.shave_by_hand(0) == grams
}

test "the owner's stroke goes on to the next tier, and he cuts no more once the line is fed" {
  var night = plain_night(:beef, 1, 1600)
  set_burners(edit night, :low)
  roast_for(edit night.grill, 400)
  night.greet(person(:regulars, 1600, 99))
  play(edit night, 4)
  expect night.grill.tiers[..3].map(tier => tier.grams()) == [0, 12, 36]
  play(edit night, 40)
  expect (night.served(), night.grill.tray.grams()) == (1, 0)
}
