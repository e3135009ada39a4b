import ./flame { Flame }
import ./tier { cooked_heat }

fn career_with(cash: Int) -> Career {
  windfall = Entry { day: 1, stacked: 0, served: 0, wasted: 0, profit: cash - starting_cash }
  Career { seed: 1, cash, books: [windfall] }
}

test "a night can't open on a bare spit, or on a cone that the cash box won't cover" {
  var stack = Stack.bare(1)
  expect Career(1).open(stack, 800) is none
  for _ in 0..2 { stack.wrap(0, :lamb) }
  expect career_with(2519).open(stack, 800) is none
  expect career_with(2520).open(stack, 800) is not none
}

test "a night is entered once, after it closes, and a lost bet can end the game" {
  var career = career_with(5000), stack = Stack.bare(1)
  for _ in 0..2 { stack.wrap(0, :lamb) }
  var night = career.open(stack, 800) else panic("the stand didn't open")
  career.settle(night)
  expect career.day() == 2 and not career.is_bust()
  night.close()
  career.settle(night)
  career.settle(night)
  expect (career.day(), career.cash) == (3, 5000 - 2520 - 2000) and career.is_bust()
}

test "upgrades are bought once, in order, and leave something for meat" {
  var career = career_with(41_000)
  expect not career.buy(:carver)
  expect career.buy(:sharp_knife) and not career.buy(:sharp_knife)
  expect not career.buy(:second_spit)
  expect career.buy(:carver)
  expect (career.cash, career.knife()) == (10_000, :electric)
}

// Plays as an attentive owner would, who turns a burner down when its meat is waiting.
fn play(career: Career, stack: Stack, price: Price, minds_burners: Bool = true) -> Night {
  var night = career.open(stack, price) else panic("the stand didn't open")
  while not night.is_closed {
    _ = night.advance()
    if not minds_burners or night.tick % 40 != 0 { continue }
    for burner in 0..night.grill.flames.size {
      is_waiting =
        night.grill.tiers[burner * 3..burner * 3 + 3].any(tier => tier.heat >= cooked_heat)
      night.set_flame(
        burner,
        if is_waiting and night.line.size < 3 { Flame.low } else { Flame.high },
      )
    }
  }

  night
}

test "the game rewards a fair price and minded burners" {
  careers = List.filled_by(4, seed => Career(seed))
  [cheap, fair, dear] = [500, 850, 1300].map(price => {
    careers.sum(career => play(career, career.suggested_stack(), price).profit())
  }) else panic("there are three prices")

  careless = careers.sum(
    career => play(career, career.suggested_stack(), 850, minds_burners: false).profit()
  )
  expect dear < 0 < careless < fair and cheap < careless
}

test "an attentive owner has a restaurant in about two weeks" {
  var career = Career(each(1, 2))
  while not career.owned.has(:restaurant) {
    expect career.day() <= 18
    price = 850 + career.street().corner.premium
    career.settle(play(career, career.suggested_stack(), price))
    next = Upgrade.all[career.owned.size]
    if career.cash >= next.cost + 25_000 { expect career.buy(next) }
  }

  expect career.day() >= 10
}
