import ../rules/career { Career }

test "everyone in line is shown waiting, and leaves as their visit ended" {
  career = Career(each(1, 2))
  var night = career.open(career.suggested_stack(), 700) else panic("the stand didn't open")
  var pavement = Pavement(night), shown = Map<Int, Outcome>()
  while not night.is_closed or not pavement.walkers.is_empty() {
    _ = night.advance()
    pavement.advance(night, 1.0, 800.0)
    for ticket in night.line {
      expect pavement.walkers.count(it => it.customer == ticket.customer and it.errand == :waiting)
        == 1
    }

    for walker in pavement.walkers {
      if walker.errand is :leaving(outcome) { shown[walker.customer.arrival] = outcome }
    }
  }

  for visit in night.visits {
    expect visit.customer.arrival >= night.tick
      or shown.get(visit.customer.arrival) == visit.outcome
  }
}
