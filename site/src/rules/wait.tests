import ./stack { Stack }

fn beef_cone(layers: Int) -> Grill {
  var stack = Stack.bare(1)
  for _ in 0..layers { stack.wrap(0, :beef) }
  Grill(stack)
}

test "a fat cone serves a rush quickly, while a thin one keeps people waiting" {
  (fat, thin) = (beef_cone(12), beef_cone(3))

  // On high, nine tiers take 1,167 heat a tick between them, which is 28 layers an hour.
  expect (top_pace(fat), top_pace(thin)) == (53, 16)
  expect (cooking_pace(fat), cooking_pace(thin)) == (32, 10)
  expect expected_wait(fat, :electric, 9) is some(quick) and quick < 135
  expect expected_wait(thin, :electric, 9) is some(slow) and slow > 300
}

test "the first kebab waits for the top tier to cook, and then for two strokes of the knife" {
  expect expected_wait(beef_cone(12), :old, 0) == 105 + 8
}

test "once there's plenty cooked, the knife sets the wait" {
  var grill = beef_cone(12)
  for _ in 0..160 { grill.roast() }
  expect Knife.all.map(knife => expected_wait(grill, knife, 9) else -1) == [80, 44, 24]
  expect Knife.all.map(knife_pace) == [30, 55, 100]
}

test "there's no end to the wait if the burners are off, or the line will eat it all" {
  var grill = beef_cone(1)
  expect expected_wait(grill, :old, 1) is not none and expected_wait(grill, :old, 2) is none
  for burner in 0..3 { grill.set_flame(burner, :off) }
  expect expected_wait(grill, :old, 0) is none
}
