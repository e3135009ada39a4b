fn everyone(street: Street) -> List<Customer> {
  List.filled_by(closing_tick, tick => tick).filter_map(tick => street.passer_by(tick))
}

test "the forecast follows the day of the week and the corner" {
  monday = Street { seed: 1, day: 1, corner: :alley }
  expect Crowd.all.map(crowd => monday.expected(crowd)) == [33, 30, 37]
  tuesday = Street { seed: 1, day: 2, corner: :arena }
  expect Crowd.all.map(crowd => tuesday.expected(crowd)) == [83, 63, 77]
}

test "over many nights, about as many people come as were forecast" {
  nights = List.filled_by(150, seed => everyone(Street { seed, day: 1, corner: :alley }).size)
  expect 14_250 < nights.sum() < 15_750
  expect Set.of(nights).size > 10
}

test "office workers come early, and concertgoers mostly when the show lets out" {
  street = Street { seed: each(1, 2, 3), day: 1, corner: :arena }
  people = everyone(street)
  expect people.all(person => person.crowd != :office or person.arrival < 6 * ticks_a_slot)
  fans = people.filter(person => person.crowd == :concert)
  expect 3 * fans.count(fan => fan.arrival >= street.concert_end()) > 2 * fans.size
}

test "rain thins the forecast" {
  streets = List.filled_by(40, seed => Street { seed, day: 8, corner: :alley })
  expect streets.any(street => street.is_rainy())
  for street in streets {
    expect street.expected(:office) == if street.is_rainy() { 23 } else { 33 }
  }
}
