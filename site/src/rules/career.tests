import ./flame { Flame }
import ./helpers {
  house_night, open_house_cone, open_night, plain_cone, play, play_out, set_burners, turnouts,
}
import ./tier { cooked_heat }
import ./units { closing_tick }
import ./wait { knife_pace }

fn career_with(cash: Int) -> Career {
  windfall = Entry { day: 1, stacked: 0, served: 0, wasted: 0, profit: cash - starting_cash }
  Career { seed: 1, cash, books: [windfall] }
}

test "a night can't open on a bare spit, or on a cone that the cash box won't cover" {
  expect Career(1).open(Stack.bare(1), 800) is none
  stack = plain_cone(:lamb, 2)
  expect career_with(2519).open(stack, 800) is none
  expect career_with(2520).open(stack, 800) is not none
}

test "a night is entered once, after it closes, and a lost bet can end the game" {
  var career = career_with(5000)
  var night = open_night(career, plain_cone(:lamb, 2), 800)
  career.settle(night)
  expect career.day() == 2 and not career.is_bust()
  night.close()
  career.settle(night)
  career.settle(night)
  expect (career.day(), career.cash) == (3, 5000 - 2520 - 2000) and career.is_bust()
}

test "the books count burnt meat and leftovers as discarded, but not drips" {
  var career = Career(1)
  var night = open_night(career, plain_cone(:chicken, 2), 1600)
  for burner, flame in [Flame.low, :low, :high] { night.set_flame(burner, flame) }
  play_out(edit night)
  career.settle(night)
  expect career.books
    == [Entry { day: 1, stacked: 900, served: 0, wasted: 246 + 576, profit: -6040 }]
}

test "a cash box of $20 is still in business, and has a cone that it can afford" {
  (poor, bust) = (career_with(2000), career_with(1999))
  stack = poor.suggested_stack()
  expect not poor.is_bust() and poor.open(stack, 800) is not none
  expect stack.cost() < 1999 and bust.is_bust() and bust.open(stack, 800) is none
}

test "each upgrade gives the next night what the shop promises" {
  var career = career_with(999_999)
  expect not career.buy(:arena)
  var nights = [open_house_cone(career, 800)].list()
  for upgrade in [Upgrade.sharp_knife, :carver, :station, :arena, :second_spit] {
    expect career.buy(upgrade)
    nights.push(open_house_cone(career, 800))
  }

  expect nights.map(night => knife_pace(night.knife)) == [30, 55, 100, 100, 100, 100]
  expect nights.map(night => night.street.corner.premium) == [0, 0, 0, 75, 175, 175]
  expect nights.map(night => night.street.corner.rent / 100) == [20, 20, 20, 60, 140, 140]
  expect nights.map(night => night.street.expected(:office)) == [40, 40, 40, 91, 83, 83]
  expect nights.map(night => night.street.expected(:concert)) == [19, 19, 19, 29, 63, 63]
  expect nights.map(night => night.grill.tiers.size) == [9, 9, 9, 9, 9, 18]
}

test "upgrades are bought once, in order, and leave something for meat" {
  var career = career_with(41_000)
  expect not career.buy(:carver)
  expect career.buy(:sharp_knife) and not career.buy(:sharp_knife)
  expect not career.buy(:second_spit)
  expect career.buy(:carver)
  expect (career.cash, career.knife()) == (10_000, :electric)
}

// Plays a night on Low, and tries to enter it in the books after every tick, as the page does.
fn trade_on_low(edit career: Career, stack: Stack, price: Price) -> Night {
  var night = open_night(career, stack, price)
  set_burners(edit night, :low)
  while not night.is_closed {
    expect career.stars == night.stars
    play(edit night, 1)
    career.settle(night)
  }

  night
}

test "the house cone earns tips, which are profit, and each crowd rates the night once" {
  var career = Career(1)
  night = trade_on_low(edit career, career.suggested_stack(), 850)
  career.settle(night)
  expect (night.takings(), night.tips(), career.books[0].profit) == (31_450, 6000, 18_722)
  expect turnouts(night) == [(21, 21, 7, 22, 0), (16, 13, 0, 27, 0), (0, 0, 42, 0, 0)]
  expect career.cash == 38_722 and career.stars == Stars { concert: 2 }
}

test "plain beef wins over the regulars and puts the others off, which tells on the next night" {
  var career = Career(1)
  stack = plain_cone(:beef, 8)
  first = trade_on_low(edit career, stack, 700)
  expect (first.takings(), first.tips(), first.profit()) == (36_400, 1200, 21_176)
  expect first.turnout(:regulars).tipped == 24
  expect career.stars == Stars { office: 2, concert: 2, regulars: 4 }

  second = trade_on_low(edit career, stack, 700)
  expect (second.takings(), second.tips(), second.profit()) == (37_800, 1700, 23_076)
  expect turnouts(second) == [(12, 0, 14, 21, 0), (8, 0, 2, 11, 0), (34, 34, 3, 15, 0)]
  expect career.stars == Stars { office: 1, concert: 1, regulars: 4 }
}

test "stars follow the stand to a new corner, and don't change who comes by" {
  var usual = career_with(99_999)
  var rated = Career { ..usual, stars: Stars { office: 5, regulars: 1 } }
  expect usual.buy(:station) and rated.buy(:station)
  expect open_house_cone(rated, 800).stars == Stars { office: 5, regulars: 1 }
  expect open_house_cone(rated, 800).street == open_house_cone(usual, 800).street
}

// Plays the house cone as an attentive owner would, who turns a burner down when its meat is
// waiting.
fn attentive_night(career: Career, price: Price) -> Night {
  var night = open_house_cone(career, price)
  while not night.is_closed {
    play(edit night, 40)
    for burner in 0..night.grill.flames.size {
      is_waiting =
        night.grill.tiers[burner * 3..burner * 3 + 3].any(tier => tier.heat >= cooked_heat)
      night.set_flame(
        burner,
        if is_waiting and night.line.size < 3 { Flame.low } else { Flame.high },
      )
    }
  }

  night
}

test "the game rewards a fair price and minded burners" {
  careers = List.filled_by(4, seed => Career(seed))
  [cheap, fair, dear] = [500, 850, 1300].map(price => {
    careers.sum(career => attentive_night(career, price).profit())
  }) else panic("there are three prices")

  careless = careers.sum(career => house_night(career, 850, :medium, closing_tick).profit())
  expect dear < 0 < careless < fair and cheap < careless
}

test "an attentive owner has a restaurant in about two weeks" {
  var career = Career(each(1, 2))
  while not career.owned.has(:restaurant) {
    expect career.day() <= 18
    price = 850 + career.street().corner.premium
    career.settle(attentive_night(career, price))
    next = Upgrade.all[career.owned.size]
    if career.cash >= next.cost + 25_000 { expect career.buy(next) }
  }

  expect career.day() >= 10
}
