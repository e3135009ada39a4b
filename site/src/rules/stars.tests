test "stars move one step toward the rating, if five or more were counted" {
  (before, tipped, counted, after) = each(
    (3, 6, 10, 4),
    (3, 5, 10, 3),
    (3, 4, 10, 3),
    (3, 3, 10, 2),
    (4, 4, 5, 5),
    (5, 7, 9, 4),
    (3, 4, 4, 3),
    (1, 10, 10, 2),
    (5, 10, 10, 5),
    (1, 0, 10, 1),
    (2, 2, 10, 2),
    (2, 19, 100, 1),
    (3, 0, 0, 3),
  )
  expect next_stars(before, tipped, counted) == after
}

test "a crowd's range counts in the corner and its own stars" {
  stars = Stars { office: 5, regulars: 1 }
  expect Crowd.all.map(crowd => stars.price_range(crowd, :arena))
    == [(875, 1275), (825, 1275), (525, 925)]
}
