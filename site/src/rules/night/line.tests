import ../gear { Corner }
import ../helpers { count_missed, first_street, play, roast_for, set_burners }
import ../stack { house_cone }

test "someone joins the line only if the price and the wait both suit them" {
  var night = ready(:beef, 800)
  expect night.quoted_wait() == 8
  night.greet(person(:office, 799, 99))
  night.greet(person(:office, 999, 7))
  night.greet(person(:office, 800, 8))
  night.greet(person(:office, 800, 8))
  expect night.line.size == 1
  expect night.visits.map(visit => visit.outcome)
    == [:missed(:too_dear), :missed(:too_slow), :missed(:too_slow)]
}

test "a concertgoer pays $3.50 more when lamb is on the outside" {
  fan = person(:concert, 700, 99)
  expect (ready(:lamb, 800).top_price(fan), ready(:beef, 800).top_price(fan)) == (1050, 700)
}

test "everyone pays $0.75 more at the station, and another $1 at the arena" {
  (corner, cents) = each((Corner.alley, 700), (Corner.station, 775), (Corner.arena, 875))
  var night = Night { ..ready(:beef, cents), street: Street { seed: 1, day: 1, corner } }
  night.greet(person(:office, 699, 99))
  night.greet(person(:office, 700, 99))
  expect night.line.map(ticket => ticket.customer.budget) == [700]
}

test "each star is worth $0.50 to its own crowd, on top of the bonus" {
  (stars, price, joins) = each((2, 850, true), (2, 900, false), (5, 1000, true), (5, 1050, false))
  stack = Stack { tiers: [Meat.chicken, :beef].map(meat => List.filled(12, meat)) }
  var night = Night(first_street(), :old, stack, price, stars: Stars { office: stars })
  night.greet(person(:office, 800, 999))
  expect (night.line.size, count_missed(night, :too_dear)) == if joins { (1, 0) } else { (0, 1) }
  expect night.top_price(person(:concert, 800, 999)) == 800
}

test "the last order is one that will be ready at two" {
  var night = Night { ..ready(:beef, 800), tick: closing_tick - 5 }

  // It needs the stroke at 1:59 and the one at two.
  expect night.quoted_wait() == 5
  night.tick += 1
  night.greet(person(:regulars, 1600, 99))
  expect night.quoted_wait() is none and (night.line.size, count_missed(night, :too_slow)) == (0, 1)
}

test "someone is too late if the line will eat all the meat, whatever the price" {
  var night = plain_night(:beef, 1, 800)
  night.grill = Grill(Stack { tiers: [[:beef, :beef, :beef]] })
  night.greet(person(:office, 700, 999))
  night.greet(person(:office, 900, 999))
  night.greet(person(:office, 700, 999))
  expect night.line.size == 1
  expect night.visits.map(visit => visit.outcome) == [:missed(:too_dear), :missed(:too_late)]
}

test "those in line pay the price at which they joined" {
  var night = ready(:beef, 500)
  night.greet(person(:office, 500, 99))
  night.price = 1600
  play(edit night, 8)
  expect (night.served(), night.takings()) == (1, 500)
}

test "someone who is kept waiting gives up, and pays nothing" {
  var night = plain_night(:beef, 10, 1600)
  night.greet(person(:regulars, 1600, 120))
  set_burners(edit night, :off)
  play(edit night, 159)
  expect night.line.size == 1
  play(edit night, 1)
  expect (night.line.size, count_missed(night, :gave_up), night.takings()) == (0, 1, 0)
  expect night.turnout(:regulars).too_slow == 1
}

test "people whose patience ends at the same moment all leave then" {
  var night = plain_night(:beef, 10, 1600)
  for (arrival, patience) in [(-9, 148), (-5, 144), (-1, 140)] {
    night.greet(Customer { arrival, crowd: :regulars, budget: 1600, patience })
  }

  set_burners(edit night, :off)
  play(edit night, 179)
  expect night.line.size == 3
  play(edit night, 1)
  expect (night.line.size, count_missed(night, :gave_up)) == (0, 3)
}

test "on a steady flame, nobody waits two minutes longer than they were told" {
  var night = plain_night(each(Meat.chicken, Meat.lamb), 9, 600, seed: each(1, 2))
  set_burners(edit night, :low)
  while not night.is_closed {
    play(edit night, 1)
    for ticket in night.line {
      expect night.tick < ticket.customer.arrival + ticket.quoted_wait + 8
    }
  }

  expect night.served() > 25
}

test "nobody joins the line for meat that will burn before the owner gets to it" {
  var night = plain_night(:beef, 10, 1600)
  night.grill = Grill(Stack { tiers: [List.filled(10, Meat.beef)] })

  // The only cooked layer is one tick from burnt, and the next takes 39 minutes to cook.
  roast_for(edit night.grill, 374)
  night.greet(person(:office, 1600, 24))
  play(edit night, 80)
  expect night.visits.filter(visit => visit.customer.arrival == -1).map(visit => visit.outcome)
    == [:missed(:too_slow)]
}

// How long someone who joined now would really stand there, if the player touched nothing and
// nobody in line gave up. It's none if the stand would close first.
fn real_wait(take night: Night) -> Int? {
  (start, their_turn) = (night.tick, night.served() + night.line.size + 1)
  patient = Ticket {
    customer: person(:regulars, 300, 9999),
    price: 300,
    top_price: 300,
    quoted_wait: 0,
  }

  night.line = List.filled(night.line.size + 1, patient)
  while night.served() < their_turn {
    if night.is_closed { return none }
    play(edit night, 1)
  }

  night.tick - start
}

type Spell = List<Move> where it.size <= 16

test "the wait on the board is the wait that someone really has" (
  seed: u8,
  kebabs: u8,
  knife: Knife,
  moves: Spell,
) {
  stack = house_cone(2, 99_999, 1 + Int(kebabs))
  opened = Night(Street { seed, day: 5, corner: :arena }, knife, stack, 700)
  var night = Night { ..opened, tick: each(0, closing_tick - 301) }
  for move in moves {
    make(edit night, move)
    if night.is_closed { break }
    expect night.quoted_wait() == real_wait(night)
  }
}
