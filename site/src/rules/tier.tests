test "meat can't be shaved until the moment that it's cooked" {
  var tier = Tier([:beef, :lamb])
  _ = tier.roast(cooked_heat - 1)
  expect tier.doneness() == :raw and tier.shave(20) == 0
  _ = tier.roast(1)
  expect tier.doneness() == :cooked and tier.shave(20) == 20
}

test "a deep cut stops at the raw layer underneath" {
  var tier = Tier([:beef, :lamb])
  expect tier.roast(cooked_heat) == 9  // That's 15% of 60 g.
  expect tier.shave(500) == 51
  expect tier.shave(500) == 0
  expect tier.layers == [Layer { meat: :beef, grams: 40 }]
}

test "meat that's left on the heat keeps dripping, smokes, and is scraped off" {
  var tier = Tier([:lamb])
  expect tier.roast(20_000) == 12
  expect tier.doneness() == :smoking and tier.scrape() == 0
  expect tier.roast(20_000) == 2
  expect tier.scrape() == 26
  expect tier.doneness() == :bare
}

test "a bare spit gives nothing" {
  var tier = Tier([])
  expect (tier.roast(cooked_heat), tier.shave(50), tier.scrape()) == (0, 0, 0)
}
