test "a stack is weighed and priced layer by layer" {
  var stack = Stack.bare(1)
  stack.wrap(0, :beef)
  stack.wrap(0, :lamb)

  // That's 360 g of beef at $17 a kilo and 540 g of lamb at $28, of which 783 g is left to sell.
  expect (stack.grams(), stack.cost(), stack.kebabs()) == (900, 612 + 1512, 6)
}

test "shaping a tier keeps its inner layers, and stops at the spit and at the widest" {
  var stack = Stack.bare(1)
  stack.shape(4, 2, :beef)
  stack.shape(4, 4, :lamb)
  stack.shape(4, 3, :chicken)
  expect stack.tiers[4] == [:beef, :beef, :lamb]
  stack.shape(4, 99, :chicken)
  expect stack.tiers.map(wraps => wraps.size) == [0, 0, 0, 0, 12, 0, 0, 0, 0]
  stack.shape(4, -1, :chicken)
  expect stack == Stack.bare(1)
}

test "wrapping and peeling leave the other spit alone" {
  var stack = Stack.bare(2)
  stack.wrap(0, :beef)
  stack.wrap(1, :lamb)
  stack.wrap(1, :chicken)
  stack.peel(1)
  expect stack.tiers[8] == [:beef] and stack.tiers[9] == [:lamb]
}

test "the house cone keeps to its budget and its size" (budget: u16, kebabs: u8) {
  stack = house_cone(each(1, 2), budget, kebabs)
  expect stack.cost() <= budget and stack.kebabs() <= kebabs
}

test "the house cone is widest at the top" {
  stack = house_cone(1, 15_000, 99)
  expect stack.tiers.map(wraps => wraps.size) == [4, 5, 5, 6, 6, 7, 7, 8, 8]
  expect stack.tiers[0] == [:beef, :lamb, :lamb, :chicken]
}
