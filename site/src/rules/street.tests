import ./helpers { first_street, passers_by }

test "the forecast follows the day of the week and the corner" {
  monday = first_street()
  expect Crowd.all.map(crowd => monday.expected(crowd)) == [33, 30, 37]
  tuesday = Street { seed: 1, day: 2, corner: :arena }
  expect Crowd.all.map(crowd => tuesday.expected(crowd)) == [83, 63, 77]
}

test "over many nights, about as many people come as were forecast" {
  nights = List.filled_by(150, seed => passers_by(first_street(seed: seed)).size)
  expect 14_250 < nights.sum() < 15_750
  expect Set.of(nights).size > 10
}

test "office workers come early, and concertgoers mostly when the show lets out" {
  street = Street { seed: each(1, 2, 3), day: 1, corner: :arena }
  people = passers_by(street)
  expect people.all(person => person.crowd != :office or person.arrival < 6 * ticks_a_slot)
  fans = people.filter(person => person.crowd == :concert)
  expect 3 * fans.count(fan => fan.arrival >= street.concert_end()) > 2 * fans.size
}

test "rain thins the forecast" {
  streets = List.filled_by(40, seed => Street { seed, day: 8, corner: :alley })
  expect streets.any(street => street.is_rainy())
  for street in streets {
    expect street.expected(:office) == if street.is_rainy() { 23 } else { 33 }
  }
}

test "each crowd brings its own range of budgets and patience" {
  people = List.filled_by(30, seed => Street { seed, day: 1, corner: :arena }).flat_map(passers_by)
  ranges = Crowd.all.map(crowd => {
    members = people.filter(person => person.crowd == crowd)
    (cents, ticks) = (members.map(it => it.budget), members.map(it => it.patience))
    (cents.min() else 0, cents.max() else 0, ticks.min() else 0, ticks.max() else 0)
  })

  expect ranges == [(600, 1000, 24, 64), (650, 1100, 40, 96), (450, 850, 60, 140)]
}

test "the week has seven days, and the offices empty at its end" {
  days = List.filled_by(8, before => Street { seed: 1, day: before + 1, corner: :alley })
  expect days.map(street => street.weekday().label[..3]).join(" ")
    == "Mon Tue Wed Thu Fri Sat Sun Mon"
  expect days.filter(street => street.expected(:office) < 10).map(street => street.day) == [6, 7]
}

test "the first two nights are dry, and about one in five after that is wet" {
  wet = [1, 2, 3].map(day => {
    List.filled_by(500, seed => Street { seed, day, corner: :alley }).count(it => it.is_rainy())
  })

  expect wet[..2] == [0, 0] and 80 < wet[2] < 120
}

test "each night has its own luck, and so does each crowd" {
  mondays = List.filled_by(40, week => Street { seed: 1, day: 1 + 7 * week, corner: :arena })
  expect Set.of(mondays.map(passers_by)).size == 40

  // On these nights, the offices are quiet and the concert is busy.
  uneven = List
    .filled_by(400, seed => Street { seed, day: 1, corner: :arena })
    .filter(street => street.turnout(:office) < 0.9 and street.turnout(:concert) > 1.1)
  people = uneven.flat_map(passers_by)
  percents = [Crowd.office, :concert].map(crowd => {
    100 * people.count(person => person.crowd == crowd) / uneven.sum(it => it.expected(crowd))
  })

  expect 80 <= percents[0] <= 90 and 110 <= percents[1] <= 120
}
