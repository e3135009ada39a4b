import ./stack { Stack, house_cone }

fn beef_cone(layers: Int) -> Grill {
  var stack = Stack.bare(1)
  for _ in 0..layers { stack.wrap(0, :beef) }
  Grill(stack)
}

test "a fat cone serves a rush quickly, while a thin one keeps people waiting" {
  (fat, thin) = (beef_cone(12), beef_cone(3))

  // On high, nine tiers take 1,167 heat a tick between them, which is 28 layers an hour.
  expect (top_pace(fat), top_pace(thin)) == (53, 16)
  expect (cooking_pace(fat), cooking_pace(thin)) == (32, 10)
  expect expected_wait(fat, :electric, 9) is some(quick) and quick < 135
  expect expected_wait(thin, :electric, 9) is some(slow) and slow > 300
}

test "the first kebab waits for the top tier to cook, and then for two strokes of the knife" {
  expect expected_wait(beef_cone(12), :old, 0) == 105 + 8
}

test "once there's plenty cooked, the knife sets the wait" {
  var grill = beef_cone(12)
  for _ in 0..160 { grill.roast() }
  expect Knife.all.map(knife => expected_wait(grill, knife, 9) else -1) == [80, 44, 24]
  expect Knife.all.map(knife_pace) == [30, 55, 100]
}

test "the sharp knife's wait isn't rounded down, though it cuts 27.5 g a tick" {
  var grill = Grill(house_cone(2, 99_999, 5))
  grill.set_flame(1, :high)
  expect expected_wait(grill, :sharp, 0) == 95
}

test "there's no end to the wait if the burners are off, or the line will eat it all" {
  var grill = beef_cone(1)
  expect expected_wait(grill, :old, 1) is not none and expected_wait(grill, :old, 2) is none
  for burner in 0..3 { grill.set_flame(burner, :off) }
  expect expected_wait(grill, :old, 0) is none
}

// Works out the wait slowly, by playing it a tick at a time. Each layer is set aside as soon as
// it's cooked, and the knife works steadily through that pile. It counts in quarters of a gram.
fn played_wait(grill: Grill, knife: Knife, ahead: Int) -> Int? {
  var tiers = copy grill.tiers, pile = 0, ticks = 0
  var missing = 4 * (120 * (ahead + 1) - grill.tray)
  while missing > 0 {
    var is_cooking = false
    for index in 0..tiers.size {
      edit tier = tiers[index]
      pile += 4 * tier.shave(999)
      meat = tier.layers.last()?.meat else continue
      gain = grill.flames[index / 3].power * meat.speed * (80 + 5 * (index % 9)) / 10_000
      _ = tier.roast(min(gain, 10_000 - tier.heat))
      if gain > 0 { is_cooking = true }
    }

    if pile == 0 and not is_cooking { return none }
    cut = min(pile, knife.stroke_grams)
    pile -= cut
    missing -= cut
    ticks += 1
  }

  max(ticks, 2 * (ahead + 1))
}

type Chore = flame(u8, Flame) | roast(u8) | shave(u8) | sell

test "the expected wait is how long it takes when it's played out" (
  kebabs: u8,
  knife: Knife,
  chores: List<Chore>,
) {
  var grill = Grill(house_cone(2, 99_999, 5 + kebabs % 40))
  for chore in chores {
    match chore {
      :flame(burner, flame) => grill.set_flame(burner % 6, flame)
      :roast(ticks) => for _ in 0..ticks { grill.roast() }
      :shave(grams) => _ = grill.shave(grill.most_done() else 0, grams)
      :sell => _ = grill.fill_kebab()
    }

    for ahead in [0, 3, 12] {
      expect expected_wait(grill, knife, ahead) == played_wait(grill, knife, ahead)
    }
  }
}
