import ./helpers { grill_on, plain_cone, roast_for }

test "the top of the cone cooks first" {
  var grill = grill_on(plain_cone(:beef, 1), :medium)

  // The top tier takes 96 of its 10,000 in a tick.
  roast_for(edit grill, 104)
  expect grill.most_done() is none and grill.shave(8, 60) == 0
  roast_for(edit grill, 1)
  expect grill.most_done() == 8
  expect grill.shave(7, 60) == 0 and grill.shave(8, 60) == 36
}

test "a tier cooks at the speed of its outer meat, and alike on both spits" {
  (meat, heats) = each((Meat.chicken, [119, 179]), (Meat.beef, [104, 156]), (Meat.lamb, [93, 140]))
  var grill = grill_on(Stack { tiers: List.filled_by(18, _ => [:beef, meat]) }, :high)
  grill.roast()
  for foot in [0, 9] {
    expect [grill.tiers[foot].heat, grill.tiers[foot + 8].heat] == heats
  }
}

test "a burner heats only the three tiers that it faces" {
  var grill = grill_on(plain_cone(:beef, 1), :off)
  grill.set_flame(1, :medium)
  grill.roast()
  expect grill.tiers.map(tier => tier.heat) == [0, 0, 0, 76, 80, 84, 0, 0, 0]
}

test "a low flame never burns a cone, and a high one burns all of it" {
  var low = grill_on(plain_cone(:beef, 2), :low), high = grill_on(plain_cone(:beef, 2), :high)
  roast_for(edit low, 1000)
  roast_for(edit high, 1000)
  expect (low.dripped, low.burnt, low.unsold()) == (9 * 7, 0, 900 - 9 * 7)
  expect (high.dripped, high.burnt, high.unsold()) == (9 * (17 + 11), 9 * (43 + 29), 0)
}

test "the knife stops when the tray is full, and what's in the tray is lost at closing" {
  var grill = grill_on(plain_cone(:beef, 4), :low)
  roast_for(edit grill, 400)
  for index in 0..9 { _ = grill.shave(index, 500) }
  expect grill.tray.grams() == 600 and grill.fill_kebab(:beef) is not none
  grill.discard_leftovers()
  expect (grill.stacked, grill.sold, grill.dripped, grill.left_over) == (2520, 120, 108, 2292)
  expect grill.fill_kebab(:beef) is none
}

test "customers see only the meat on the outside" {
  var stack = plain_cone(:lamb, 1)
  stack.wrap(0, :beef)
  var grill = grill_on(stack, :low)
  expect (grill.showing(:beef), grill.showing(:lamb)) == (100, 0)
  roast_for(edit grill, 400)
  for index in 0..3 { _ = grill.shave(index, 500) }

  // There's 120 g of lamb beside 318 g of beef.
  expect (grill.showing(:beef), grill.showing(:lamb)) == (72, 27)
}

test "a stroke that crosses tiers puts each one's own meat in the tray" {
  var grill = Grill(Stack { tiers: [[:beef], [:lamb], [:beef, :chicken]] })
  grill.set_flame(0, :low)
  roast_for(edit grill, 400)
  _ = grill.carve(200)
  expect grill.tray == Mix { beef: 36, lamb: 34, chicken: 56 }
}
