import ./career { Career }
import ./helpers { house_night, open_night, play }
import ./stack { house_cone }

test "the advice is about what is going wrong now" {
  expect advice(house_night(Career(1), 800, :medium, 1)) == :warming
  expect advice(house_night(Career(1), 800, :off, 1)) == :cold
  expect advice(house_night(Career(1), 1600, :high, 110)) == :smoking
  expect advice(house_night(Career(1), 1600, :low, 360)) == :dear
  expect advice(house_night(Career(1), 300, :low, 420)) == :slow_cone
  expect advice(house_night(Career(1), 1600, :low, Career(1).street().concert_end() - 10))
    == :rush_soon
  expect advice(house_night(Career(1), 1600, :low, 1800)) == :last_orders
}

test "the lesson is about the night's largest loss" {
  expect lesson(house_night(Career(1), 1600, :high, closing_tick)) == :burnt
  expect lesson(house_night(Career(1), 1600, :low, closing_tick)) == :left_over
  expect lesson(house_night(Career(1), 300, :high, closing_tick)) == :ran_out
}

test "a small cone that's all thrown away wasn't well judged" {
  var night = open_night(Career(1), house_cone(1, 9999, 4), 1600)
  play(edit night, each(0, closing_tick))
  night.close()
  expect night.served() == 0 and lesson(night) != :well_judged
}

test "closing early is blamed on the leftovers, unless there was hardly any meat left" {
  (grams_left, expected) = each((6000, Lesson.left_over), (400, Lesson.ran_out))
  var night = house_night(Career(1), 300, :high, 0)
  while night.grill.unsold() > grams_left { play(edit night, 1) }
  night.close()
  expect night.served() > 0 and not night.is_out_of_meat() and lesson(night) == expected
}
