import ./career { Career }
import ./flame { Flame }
import ./price { Price }
import ./stack { house_cone }

fn played(price: Price, flame: Flame, ticks: Int) -> Night {
  career = Career(1)
  var night = career.open(career.suggested_stack(), price) else panic("the stand didn't open")
  for burner in 0..3 { night.set_flame(burner, flame) }
  for _ in 0..ticks { _ = night.advance() }
  night
}

test "the tip is about what is going wrong now" {
  expect tip(played(800, :medium, 1)) == :warming
  expect tip(played(800, :off, 1)) == :cold
  expect tip(played(1600, :high, 110)) == :smoking
  expect tip(played(1600, :low, 360)) == :dear
  expect tip(played(300, :low, 420)) == :slow_cone
  expect tip(played(1600, :low, Career(1).street().concert_end() - 10)) == :rush_soon
  expect tip(played(1600, :low, 1800)) == :last_orders
}

test "the lesson is about the night's largest loss" {
  expect lesson(played(1600, :high, closing_tick)) == :burnt
  expect lesson(played(1600, :low, closing_tick)) == :left_over
  expect lesson(played(300, :high, closing_tick)) == :ran_out
}

test "a small cone that's all thrown away wasn't well judged" {
  var night = Career(1).open(house_cone(1, 9999, 4), 1600) else panic("the stand didn't open")
  for _ in 0..each(0, closing_tick) { _ = night.advance() }
  night.close()
  expect night.served() == 0 and lesson(night) != :well_judged
}

test "closing early is blamed on the leftovers, unless there was hardly any meat left" {
  (grams_left, expected) = each((6000, Lesson.left_over), (400, Lesson.ran_out))
  var night = played(300, :high, 0)
  while night.grill.unsold() > grams_left { _ = night.advance() }
  night.close()
  expect night.served() > 0 and not night.is_out_of_meat() and lesson(night) == expected
}
