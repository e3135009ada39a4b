fn mix(beef: Grams, chicken: Grams, lamb: Grams) -> Mix { Mix { beef, chicken, lamb } }

test "a kebab takes the favorite first, and then beef, chicken and lamb" {
  (before, favorite, kebab, after) = each(
    (mix(200, 60, 70), Meat.lamb, mix(50, 0, 70), mix(150, 60, 0)),
    (mix(30, 100, 59), Meat.lamb, mix(30, 31, 59), mix(0, 69, 0)),
    (mix(30, 60, 100), Meat.chicken, mix(30, 60, 30), mix(0, 0, 70)),
    (mix(0, 100, 100), Meat.beef, mix(0, 100, 20), mix(0, 0, 80)),
    (mix(200, 200, 200), Meat.lamb, mix(0, 0, 120), mix(200, 200, 80)),
  )
  var tray = copy before
  expect tray.take_kebab(favorite) == kebab and tray == after
}

test "nothing leaves a tray that's a gram short" {
  var tray = mix(40, 40, 39)
  expect tray.take_kebab(:beef) is none and tray == mix(40, 40, 39)
}
