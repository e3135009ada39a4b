import ../rules/career { Career }
import ../rules/helpers { open_house_cone, play }
import ../rules/stack { house_cone }
import ../rules/street { Street }

test "everyone in line is shown waiting, and leaves as their visit ended, with their tip" {
  var night = open_house_cone(Career(each(1, 2)), 700)
  var pavement = Pavement(night), shown = Map<Int, (Outcome, Int)>()
  while not night.is_closed or not pavement.walkers.is_empty() {
    play(edit night, 1)
    pavement.advance(night, 1.0, 800.0)
    for ticket in night.line {
      expect pavement.walkers.count(it => it.customer == ticket.customer and it.errand == :waiting)
        == 1
    }

    for walker in pavement.walkers {
      if walker.errand is :leaving(outcome) {
        shown[walker.customer.arrival] = (outcome, walker.tip)
      }
    }
  }

  for visit in night.visits {
    expect visit.customer.arrival >= night.tick
      or shown.get(visit.customer.arrival) == (visit.outcome, visit.tip())
  }

  expect 0 < night.visits.count(visit => visit.tip() > 0) < night.served()
}

test "just those who use a coupon are shown with one, in line and as they leave" {
  var night = open_house_cone(Career(1), 1100)
  night.offers_coupons = true
  var pavement = Pavement(night), shown = Set<Int>()
  while not night.is_closed {
    play(edit night, 1)
    pavement.advance(night, 1.0, 800.0)
    for walker in pavement.walkers {
      ticket = night.line.first_where(it => it.customer == walker.customer)
      visit = night.visits.first_where(it => it.customer == walker.customer)
      expect (walker.coupon is not none) == (ticket?.price == 1000 or visit?.outcome == :paid(1000))
      if walker.coupon is some(number) { shown.add(number) }
    }
  }

  expect shown.size == 10
}

test "on a Saturday at the arena, nobody who walks on is ever in front of someone in line" {
  // The people decide sooner on a wide screen, and move further in a frame at 4×.
  (board_x, ticks_a_frame) = (each(697.0, 820.0), each(1, 4))
  street = Street { seed: 1, day: 6, corner: :arena }
  var night = Night(street, :old, house_cone(2, 100_000, 999), 1000)
  var pavement = Pavement(night), longest = 0
  while not night.is_closed {
    play(edit night, ticks_a_frame)
    pavement.advance(night, F64(ticks_a_frame), board_x)
    longest = max(longest, night.line.size)
    for depth, walker in pavement.walkers {
      if walker.errand != :waiting { continue }
      in_front = pavement.walkers[depth..].filter(it => (it.x - walker.x).abs() < 50.0)
      expect in_front.all(it => it.errand == :waiting)
    }
  }

  expect longest >= 4
}
